#!/bin/sh
# Shows that a program under the ban has no way to a `Checked<Head>` or an `Auditor` but a signature
# that passes. Each program here tries one, and mustn't build.
set -e

. test/support/scratch.sh
. test/support/readme.sh

new_project tool empty
add_limit "$ban_line"

# Writes a program that gets its checked head from the expression $1, with any imports in $2.
program() {
  cat > src/main.stet <<END
import audit/absence/heads
$2

fn main() {
  head = heads.Head { size: 0, root: none }
  checked: heads.Checked<heads.Head> = $1
  Console.print("size {heads.head_of(checked).size}")
}
END
}

program 'head'
fails_with 'error: type-mismatch' stet build
program 'heads.Checked(head)'
fails_with 'error: not-yours: .*can create' stet build
program '{
    var other = heads.check_signature(
      heads.SignedHead { head, signature: [] },
      heads.PublicKey.from_der([]) else return,
    )
    edit inside = reveal other
    inside = head
    other
  }'
fails_with 'error: not-yours: .*can reveal' stet build
program 'json.decode<heads.Checked<heads.Head>>("")' 'import json'
fails_with 'error: unmet-trait: .*json.Json' stet build

# Writes a program that has an auditor, and then runs the statement $1 to give it an unsigned head.
auditor_program() {
  cat > src/main.stet <<END
import audit/absence/auditor { Auditor }
import audit/absence/heads
$2

fn main() {
  signed = heads.SignedHead { head: heads.Head { size: 0, root: none }, signature: [] }
  var follower = Auditor.new(heads.PublicKey.from_der([]) else return, signed)
  $1
  Console.print("size {follower.signed.head.size}")
}
END
}

auditor_program 'follower.signed = signed'
fails_with 'error: private-field' stet build
auditor_program 'follower = Auditor { ..follower, signed }'
fails_with 'error: private-field' stet build
auditor_program 'follower = json.decode<Auditor>("")' 'import json'
fails_with 'error: unmet-trait: .*json.Json' stet build

# Only heads.stet can make or open the seal, and no claim would cover a new function there that did.
# It could do so by another name, or by giving the seal a format, so this lists every line of the
# package that does more with `Checked` than import it or take one as a parameter.
# Before you add a function to the list, give it a claim, or mark it as `restricted`.
sed -E '/^ *\/\//d; /^import /d; s/(checked|earlier|later): Checked<Head>//g' \
  deps/audit.absence/*.stet deps/audit.absence/*/*.stet |
  grep -E '\b(Checked|reveal|sealed)\b|^part ' > seal_lines
diff - seal_lines <<END
  previous: Checked<Head>?,
pub sealed Checked
pub fn check_signature(signed: SignedHead, key: PublicKey) -> Checked<Head> fails BadSignature
  Checked(signed.head)
pub restricted fn skip_signature_check(head: Head) -> Checked<Head> uses nothing {
  Checked(head)
pub fn head_of() -> Head uses nothing { reveal checked }
END

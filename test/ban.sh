#!/bin/sh
# Builds small programs against the package, to show that a harness can skip the signature check,
# and that an auditor who bans the marked call has no other way to a checked head.
set -e

package=$PWD
work=$(mktemp -d)
trap 'rm -rf "$work"' EXIT
cd "$work"
mkdir src
cp "$package/package.stet" .
stet add "$package" audit/absence
cp package.stet no_limits

# Writes a program that gets its checked head from the expression $1, with any imports in $2.
program() {
  cat > src/main.stet <<END
import audit/absence/heads
$2

fn main() {
  head = heads.Head { size: 0, root: none }
  checked: heads.Checked<heads.Head> = $1
  Console.print("size {heads.head_of(checked).size}")
}
END
}

ban() {
  { cat no_limits; printf 'limits\n  nobody may use %s\n' "$1"; } > package.stet
}

# The build has to fail, with the error $1.
refused() {
  if stet build > output 2>&1; then
    echo "built, but should have been refused with $1"
    exit 1
  fi
  grep -q "error: $1" output || { cat output; exit 1; }
}

program 'heads.skip_signature_check(head)'
stet build
test "$(tmp/main)" = "size 0"

ban 'other opt-outs'
refused 'over-limits: .*refuses audit/absence/heads.skip_signature_check'
ban 'audit/absence/heads.skip_signature_check'
refused 'over-limits: .*skip_signature_check, which nobody may use'

program 'head'
refused type-mismatch
program 'heads.Checked(head)'
refused 'not-yours: .*can create'
program '{
    var other = heads.check_signature(
      heads.SignedHead { head, signature: [] },
      heads.PublicKey.from_der([]) else return,
    )
    edit inside = reveal other
    inside = head
    other
  }'
refused 'not-yours: .*can reveal'
program 'json.decode<heads.Checked<heads.Head>>("")' 'import json'
refused 'unmet-trait: .*json.Json'

# Writes a program that has an auditor, and then runs the statement $1 to give it an unsigned head.
auditor_program() {
  cat > src/main.stet <<END
import audit/absence/auditor { Auditor }
import audit/absence/heads
$2

fn main() {
  signed = heads.SignedHead { head: heads.Head { size: 0, root: none }, signature: [] }
  var follower = Auditor.new(heads.PublicKey.from_der([]) else return, signed)
  $1
  Console.print("size {follower.signed.head.size}")
}
END
}

auditor_program 'follower.signed = signed'
refused private-field
auditor_program 'follower = Auditor { ..follower, signed }'
refused private-field
auditor_program 'follower = json.decode<Auditor>("")' 'import json'
refused 'unmet-trait: .*json.Json'

# Only heads.stet can make or open the seal, and no claim would cover a new function there that did.
# It could do so by another name, or by giving the seal a format, so this lists every line of the
# package that does more with `Checked` than import it or take one as a parameter.
# Before you add a function to the list, give it a claim, or mark it as `restricted`.
sed -E '/^ *\/\//d; /^import /d; s/(checked|earlier|later): Checked<Head>//g' \
  deps/audit.absence/*.stet deps/audit.absence/*/*.stet |
  grep -E '\b(Checked|reveal|sealed)\b|^part ' > seal_lines
diff - seal_lines <<END
  previous: Checked<Head>?,
pub sealed Checked
pub fn check_signature(signed: SignedHead, key: PublicKey) -> Checked<Head> fails BadSignature
  Checked(signed.head)
pub restricted fn skip_signature_check(head: Head) -> Checked<Head> uses nothing {
  Checked(head)
pub fn head_of() -> Head uses nothing { reveal checked }
END

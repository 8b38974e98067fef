#!/bin/sh
# Builds README.md's example as a production auditor would, under README.md's ban, and runs it.
set -e

package=$PWD
work=$(mktemp -d)
trap 'rm -rf "$work"' EXIT
cd "$work"
mkdir src
cp "$package/package.stet" .
stet add "$package" audit/absence
sed -n '/^    limits$/,/^$/s/^    //p' "$package/README.md" >> package.stet
grep -q 'nobody may use' package.stet

sed -n '/^```stet$/,/^```$/p' "$package/README.md" | grep -v '^```' > src/main.stet
cat >> src/main.stet <<'END'

fn main() {
  private_key = Keys.get_private_key("LOG_KEY") else fail CannotSign {}
  :ok(der, _) = Keys.public_parts(private_key) else fail CannotSign {}
  key = PublicKey.from_der(der) else fail CannotSign {}

  var log = AuditLog.new()
  record(edit log, "opened")
  recorded = log.entries[0].time
  for moment in [recorded - 1us, recorded + 1us] {
    window = Window.new(moment, moment)
    (signed, proof) = answer(log, private_key, window)
    Console.print(audit(key, window, signed, proof).name)

    var forged = signed
    forged.signature[0] ^= 1
    _ = audit(key, window, forged, proof) catch e { Console.print("{e}") }
  }
}
END

stet build
LOG_KEY=$(openssl genpkey -quiet -algorithm rsa) tmp/main > output

diff - output <<END
empty
the tree head isn't signed by the log's key
empty_so_far
the tree head isn't signed by the log's key
END

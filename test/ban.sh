#!/bin/sh
# Follows README.md's directions for the ban in new projects. Every program in them has to build as
# it is, and none may build with the marked call, from either of two copies of the package.
set -e

. test/support/scratch.sh
. test/support/readme.sh

call='heads.head_of(heads.skip_signature_check(heads.Head { size: 0, root: none })).size'

# README.md's first two steps. The arguments are the paths of the programs that have no block.
ban() {
  add_limit "$ban_line"
  for path; do printf '\nlimits %s\n  %s\n' "$path" "$ban_line" >> package.stet; done
}

# The build with the other arguments has to fail, because of the marked call in the copy $1.
refused() {
  banned=$1/heads.skip_signature_check
  shift
  fails_with "error: over-limits: .*$banned" stet build "$@"
}

# Prints a command that makes the marked call, from the copy $1.
harness() {
  printf 'import %s/heads\n\nfn main() { Console.print("{%s}") }\n' "$1" "$call"
}

# The file $1 belongs to the program that the other arguments build. This puts the marked call in
# its main, its view or its export.
check_banned() {
  file=$1
  shift
  quietly stet build --dev "$@"

  cp "$file" original
  for copy in audit/absence other/absence; do
    sed -e "0,/^import /s||import $copy/heads\n&|" \
      -e "/^fn main()/a\\  Console.print(\"{$call}\")" \
      -e "s|<h1>{error.message}|&{$call}|" \
      -e "/^export fn /s|{ 0 }|{ $call }|" original > "$file"
    refused "$copy" "$@"
  done
  mv original "$file"
}

# A harness runs until it's banned, whether by README.md's line or by one that names the call.
new_project tool empty
harness audit/absence > src/main.stet
quietly stet build
test "$(tmp/main)" = 0
cp package.stet unbanned
ban
fails_with 'error: over-limits: .*refuses audit/absence/heads.skip_signature_check' stet build
mv unbanned package.stet
add_limit 'nobody may use audit/absence/heads.skip_signature_check'
fails_with 'error: over-limits: .*skip_signature_check, which nobody may use' stet build

# The ban covers two commands and a library.
new_project tool
quietly stet add "$package" other/absence
quietly stet new src/report tool
mkdir hosts
cat > hosts/library.stet <<END
import audit/absence

export fn size() -> Size { 0 }
END
ban src/report/main.stet hosts
check_banned src/main.stet src/main.stet -o tmp/main
check_banned src/report/main.stet src/report/main.stet -o tmp/report
check_banned hosts/library.stet hosts/library.stet --lib js -o tmp/library

# A harness's tests still run.
cat > src/report/main.tests <<END
import audit/absence/heads

test "a harness skips the signature check" { expect $call == 0 }
END
quietly stet test --only 'a harness'
grep '1 test passed' "$work/output"

# A program that's added later isn't banned until the steps are repeated, but its use is listed.
quietly stet new src/later tool
harness other/absence > src/later/main.stet
stet needs src/later/main.stet 2>&1 | grep -q skip_signature_check
ban src/later/main.stet
refused other/absence src/later/main.stet -o tmp/later

# Files that were copied into the project need a line of their own.
cp -R deps/audit.absence src/vendor
rm src/vendor/package.stet
harness /src/vendor > src/later/main.stet
add_limit "$copied_files_line"
refused src/vendor src/later/main.stet -o tmp/later

# The ban covers a server and its page.
new_project web full-stack
quietly stet add "$package" other/absence
ban
sed -i "/^limits src\/main.stet/a\\  $mail_line" package.stet
check_banned src/main.stet src/main.stet -o tmp/main
check_banned site/src/app.stet site

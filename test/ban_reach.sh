#!/bin/sh
# Follows README.md's directions for the ban in new projects. Every program in them has to build as
# it is, and none may build with the marked call, from either of two copies of the package.
set -e

. test/readme_parts

package=$PWD
work=$(mktemp -d)
trap 'rm -rf "$work"' EXIT
copies='audit/absence other/absence'
call='heads.head_of(heads.skip_signature_check(heads.Head { size: 0, root: none })).size'

# Makes a new project from the starter that the arguments name, and adds the package twice.
new_project() {
  cd "$(mktemp -d -p "$work")"
  stet new . "$@" > /dev/null
  for copy in $copies; do stet add "$package" "$copy" > /dev/null; done
}

# README.md's first two steps. The arguments are the paths of the programs that have no block.
ban() {
  sed -i "/^limits/a\\  $ban_line" package.stet
  for path; do printf '\nlimits %s\n  %s\n' "$path" "$ban_line" >> package.stet; done
}

# The build with the other arguments has to fail, because of the marked call in the copy $1.
refused() {
  banned=$1/heads.skip_signature_check
  shift
  if stet build "$@" > output 2>&1; then
    echo "$1 was built with $banned"
    exit 1
  fi
  grep -q "error: over-limits: .*$banned" output || { cat output; exit 1; }
}

# The file $1 belongs to the program that the other arguments build. This puts the marked call in
# its main, its view or its export.
check_banned() {
  file=$1
  shift
  stet build --dev "$@" > output 2>&1 || { cat output; exit 1; }

  cp "$file" original
  for copy in $copies; do
    sed -e "0,/^import /s||import $copy/heads\n&|" \
      -e "/^fn main()/a\\  Console.print(\"{$call}\")" \
      -e "s|<h1>{error.message}|&{$call}|" \
      -e "/^export fn /s|{ 0 }|{ $call }|" original > "$file"
    refused "$copy" "$@"
  done
  mv original "$file"
}

new_project tool
stet new src/report tool > /dev/null
mkdir hosts
cat > hosts/library.stet <<END
import audit/absence

export fn size() -> Size { 0 }
END
ban src/report/main.stet hosts
check_banned src/main.stet src/main.stet -o tmp/main
check_banned src/report/main.stet src/report/main.stet -o tmp/report
check_banned hosts/library.stet hosts/library.stet --lib js -o tmp/library

# A harness's tests still run.
cat > src/report/main.tests <<END
import audit/absence/heads

test "a harness skips the signature check" { expect $call == 0 }
END
stet test --only 'a harness' > output 2>&1 || { cat output; exit 1; }
grep -q '1 test passed' output || { cat output; exit 1; }

# A program that's added later isn't banned until the steps are repeated, but its use is listed.
stet new src/later tool > /dev/null
cat > src/later/main.stet <<END
import other/absence/heads

fn main() { Console.print("{$call}") }
END
stet needs src/later/main.stet 2>&1 | grep -q skip_signature_check
ban src/later/main.stet
refused other/absence src/later/main.stet -o tmp/later

# Files that were copied into the project need a line of their own.
cp -R deps/audit.absence src/vendor
rm src/vendor/package.stet
sed -i 's|other/absence|/src/vendor|' src/later/main.stet
sed -i "/^limits/a\\  $copied_files_line" package.stet
refused src/vendor src/later/main.stet -o tmp/later

new_project web full-stack
ban
sed -i "/^limits src\/main.stet/a\\  $mail_line" package.stet
check_banned src/main.stet src/main.stet -o tmp/main
check_banned site/src/app.stet site

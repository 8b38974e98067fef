#!/bin/sh
# Follows README.md's directions for the ban in new projects. Every program in them has to build as
# it is, and none may build with the marked call, from either of two copies of the package.
set -e

package=$PWD
work=$(mktemp -d)
trap 'rm -rf "$work"' EXIT
copies='audit/absence other/absence'
call='heads.head_of(heads.skip_signature_check(heads.Head { size: 0, root: none })).size'
status=0

# Makes a new project from the starter that the arguments name, and adds the package twice.
new_project() {
  cd "$(mktemp -d -p "$work")"
  stet new . "$@" > /dev/null
  for copy in $copies; do stet add "$package" "$copy" > /dev/null; done
}

# README.md's directions: its line goes in the block that's already there.
ban() {
  line=$(sed -n '/^    limits/{n;s/^    //p;q;}' "$package/README.md")
  sed -i "/^limits src\/main.stet/a\\$line" package.stet
}

# The file $1 belongs to the program that the other arguments build. This puts the marked call in
# its main, its view or its export.
check_banned() {
  file=$1
  shift
  stet build --dev "$@" > output 2>&1 || { cat output; exit 1; }

  cp "$file" original
  for copy in $copies; do
    sed -e "0,/^import /s||import $copy/heads\n&|" \
      -e "/^fn main()/a\\  Console.print(\"{$call}\")" \
      -e "s|<h1>{error.message}|&{$call}|" \
      -e "/^export fn /s|{ 0 }|{ $call }|" original > "$file"
    if stet build "$@" > output 2>&1; then
      echo "$file was built with the marked call from $copy"
      status=1
    else
      grep -q "error: over-limits: .*$copy/heads.skip_signature_check" output ||
        { cat output; exit 1; }
    fi
  done
  mv original "$file"
}

new_project tool
stet new src/report tool > /dev/null
mkdir hosts
cat > hosts/library.stet <<END
import audit/absence

export fn size() -> Size { 0 }
END
ban
check_banned src/main.stet src/main.stet -o tmp/main
check_banned src/report/main.stet src/report/main.stet -o tmp/report
check_banned hosts/library.stet hosts/library.stet --lib js -o tmp/library

# A harness's tests still run.
cat > src/report/main.tests <<END
import audit/absence/heads

test "a harness skips the signature check" { expect $call == 0 }
END
stet test --only 'a harness' > output 2>&1 || { cat output; exit 1; }
grep -q '1 test passed' output || { cat output; exit 1; }

new_project web full-stack
ban
check_banned src/main.stet src/main.stet -o tmp/main
check_banned site/src/app.stet site

exit $status

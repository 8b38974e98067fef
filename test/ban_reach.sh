#!/bin/sh
# Follows README.md's directions for the ban in new projects, to show that it reaches every program.
set -e

package=$PWD
work=$(mktemp -d)
trap 'rm -rf "$work"' EXIT

# Makes a new project from the starter $1, and adds the package.
new_project() {
  cd "$(mktemp -d -p "$work")"
  stet new . $1 > /dev/null
  stet add "$package" audit/absence > /dev/null
}

# README.md's directions: its line goes in the block that's already there.
ban() {
  line=$(sed -n '/^    limits/{n;s/^    //p;q;}' "$package/README.md")
  sed -i "/^limits src\/main.stet/a\\$line" package.stet
}

# The build with these arguments has to fail, because of the marked call.
refused() {
  if stet build "$@" > output 2>&1; then
    echo "$1 was built with the marked call"
    exit 1
  fi
  grep -q 'error: over-limits: .*skip_signature_check' output || { cat output; exit 1; }
}

new_project tool
stet new src/report tool > /dev/null
ban
cat > src/report/main.stet <<END
import audit/absence/heads

fn main() {
  checked = heads.skip_signature_check(heads.Head { size: 0, root: none })
  Console.print("size {heads.head_of(checked).size}")
}
END
refused src/report/main.stet -o tmp/report

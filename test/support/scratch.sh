# Gives a script a scratch folder, and projects in it that use the package. Scripts source this file
# from the package's folder.
package=$PWD
work=$(mktemp -d)
trap 'rm -rf "$work"' EXIT

# Runs a command, and shows what it printed only if it fails. That's left in $work/output.
quietly() {
  "$@" > "$work/output" 2>&1 || { cat "$work/output"; exit 1; }
}

# Runs the command after $1, which has to fail, and to print a line that matches $1.
fails_with() {
  pattern=$1
  shift
  if "$@" > "$work/output" 2>&1 || ! grep -q "$pattern" "$work/output"; then
    cat "$work/output"
    echo "$* should have failed with: $pattern"
    exit 1
  fi
}

# Goes into a new project, made from the starter that the arguments name, that has the package.
new_project() {
  cd "$(mktemp -d -p "$work")"
  quietly stet new . "$@"
  quietly stet add "$package" audit/absence
}

# Adds the line $1 to every limits block of the project.
add_limit() {
  grep -q '^limits' package.stet || { echo "the project has no limits block"; exit 1; }
  sed -i "/^limits/a\\  $1" package.stet
}

new_key() {
  openssl genpkey -quiet -algorithm rsa
}

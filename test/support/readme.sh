# What the scripts take from README.md, so that they test it as it's shown. They source this file
# from the package's folder.
readme=$PWD/README.md

ban_line=$(sed -n 's/^1\. Add the line `\([^`]*\)`.*/\1/p' "$readme")
mail_line=$(sed -n 's/^ *\(only src\/account_mail .*\)/\1/p' "$readme")
copied_files_line=$(sed -n 's/.*`\(nobody may use src\/vendor[^`]*\)`.*/\1/p' "$readme")
: "${ban_line:?}" "${mail_line:?}" "${copied_files_line:?}"

# Prints the blocks in the section whose title is $1, and fails if it has none. They're those of
# Stet code, unless $2 names another kind.
example() {
  sed -n "/^## $1\$/,/^## /p" "$readme" | sed -n "/^\`\`\`${2:-stet}\$/,/^\`\`\`\$/p" |
    grep -v '^```' || { echo "README.md has no example under \"$1\"" >&2; return 1; }
}

#!/bin/sh
# Follows README.md's first example in a new project, with nothing added. It has to print what
# README.md shows, and to build under README.md's ban too.
set -e

. test/support/scratch.sh
. test/support/readme.sh

cd "$work"
example 'A first audit' sh | sed 's|PATH/TO/THIS/FOLDER|"$package"|' > commands
example 'A first audit' text > shown

# The last command runs the program, and those before it make the project.
quietly eval "$(sed '$d' commands)"
example 'A first audit' > src/main.stet
eval "$(tail -n 1 "$work/commands")" > printed
diff "$work/shown" printed

add_limit "$ban_line"
quietly stet build

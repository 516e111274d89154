#!/bin/sh
# Checks that the tour in README.md is the one in examples/, and that it prints what's shown there.
set -eu
top="$(dirname "$0")/.."

# Prints the block of README.md that's fenced as this language.
block() { sed -n "/^\`\`\`$1\$/,/^\`\`\`\$/p" "$top/README.md" | sed '1d;$d'; }

block json | diff "$top/examples/oban.json" -
"$PROGRAM" "$top/examples/oban.json" > out
block text | diff - out

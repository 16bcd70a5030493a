#!/bin/sh
# Runs the built program, $PROGRAM, on the README's example, which has to run as it's shown.
set -eu
top="$(dirname "$0")/.."

# Prints the README's block of this kind.
block() { sed -n "/^\`\`\`$1\$/,/^\`\`\`\$/p" "$top/README.md" | sed '1d;$d'; }

block grid | diff - "$top/examples/small.grid"

# The README leaves out a part of the report at each "...".
block report | grep -v '^\.\.\.$' > shown
[ -s shown ]
"$PROGRAM" "$top/examples/small.grid" > out
grep -F -x -f shown out | diff - shown

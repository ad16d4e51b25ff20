#!/bin/sh
# Runs the small example in README.md, and checks that it prints what's shown there.
set -eu

# Prints the block of README.md that's marked as $1.
block() { sed -n "/^\`\`\`$1\$/,/^\`\`\`\$/p" "$(dirname "$0")/../README.md" | sed '1d;$d'; }

mkdir tmp
ln -s "$PROGRAM" tmp/main
block sh > commands
block text > expected

code=0
sh commands > out || code=$?
diff expected out
[ "$code" = 1 ]

#!/bin/sh
# Runs the examples in README.md as they're written.
set -eu

project=$(dirname "$0")/..

# Prints the indented lines from one that begins with $1 to one that begins with $2.
block() { sed -n "/^$1/,/^$2/s/^    //p" "$project/README.md"; }

# Each line that begins with $ is a command, and what it prints follows it.
cp "$project/example/crosses.txt" crosses.txt
block '## An example' '## Commands' > shown
grep -q '^\$ flies ' shown
sed -n 's/^\$ flies //p' shown | while read -r arguments; do
  echo "\$ flies $arguments"
  "$PROGRAM" $arguments
done > printed
grep . printed | diff shown -

rm vials.json
block '    chromosome w' '      keep 10' > crosses.txt
"$PROGRAM" > out
grep -q 'homozygous: 0 of 10, expected by' out

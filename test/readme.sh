#!/bin/sh
# Runs the examples in README.md as they're written.
set -eu

project=$(dirname "$0")/..
flies() { "$PROGRAM" "$@" > out; }

# Prints the indented lines from one that begins with $1 to one that begins with $2.
block() { sed -n "/^    $1/,/^    $2/s/^\(    \)\{0,1\}//p" "$project/README.md"; }

cp "$project/example/crosses.txt" crosses.txt
grep '^    flies ' "$project/README.md" > commands
. ./commands
block 'Bench list' '  labeled:' | diff - out

rm vials.json
block 'chromosome w' '  keep 10' > crosses.txt
flies
grep -q 'homozygous: 0 of 10, expected by' out

#!/bin/sh
# Runs the first quote and the reorder in README.md, and checks that they print what it shows.
set -eu

project=$(cd "$(dirname "$0")/.." && pwd)
work=$(mktemp -d)
trap 'rm -rf "$work"' EXIT
cd "$work"

mkdir tmp examples
cp "$project/examples/factory.json" examples
ln -s "$PROGRAM" tmp/pcb-quote

# Prints the code blocks that are marked as $1.
blocks() { sed -n '/^```'"$1"'$/,/^```$/p' "$project/README.md" | grep -v '^```'; }

blocks sh > commands
sh -e commands > printed
blocks text | diff - printed

# The reorder's `have` really is the first quote's `after`. Each is the last field of its object.
after=$(tr -d ' \n' < tmp/quotes.json | sed 's/,{"quantity".*//; s/.*"after"://')
have=$(tr -d ' \n' < tmp/reorder.json | sed 's/.*"have"://')
test "$have" = "$after"

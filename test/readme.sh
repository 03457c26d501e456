#!/bin/sh
# README.md's first example runs just as it's shown, with the built program, $PROGRAM. This starts in
# an empty folder.
set -eu

project=$(dirname "$0")/..

# Prints the indented block that comes after the line that begins with these words.
block_after() {
  awk -v words="$1" '
    index($0, words) == 1 { found = 1; next }
    found && /^[^ ]/ { exit }
    found { print substr($0, 5) }
  ' "$project/README.md" | sed '1d;$d'
}

cp -R "$project/examples" .
block_after 'This plan is in' | cmp - examples/two_cups.txt

mkdir tmp
ln -s "$PROGRAM" tmp/main
block_after 'Build the program' | grep -vx 'stet build' | sh > log
block_after 'It prints this log' | cmp - log
[ "$(tail -n 1 tmp/two_cups.svg)" = '</svg>' ]

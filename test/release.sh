#!/bin/sh
set -e
# Builds the library as README.md says, and checks what its header tells a C programmer.

stet release rugby.stet --lib c -o dist/release

# The header lists a claim on `every method` of Game as not proved, even when it is. So such a rule
# goes in a claim on Game's fields, or on each method.
grep -q 'Claims proved' dist/release/rugby.h
if grep -A 3 -E 'not proved|claims are weak' dist/release/rugby.h; then exit 1; fi

cc -O2 -iquote dist/release hosts/c/scoreboard.c dist/release/librugby.a -o dist/release/scoreboard
dist/release/scoreboard < hosts/c/sample_game.txt | diff hosts/c/sample_game.expected -

# The short game in README.md shows just what that says.
sed '1,/^out\/scoreboard << END/d; /^END/,$d' README.md > dist/release/readme_game.txt
sed '1,/^```text/d; /^```/,$d' README.md > dist/release/readme_game.expected
[ -s dist/release/readme_game.txt ]
dist/release/scoreboard < dist/release/readme_game.txt | diff dist/release/readme_game.expected -

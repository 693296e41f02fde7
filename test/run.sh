#!/bin/sh
# Plays the built program, $PROGRAM, at its largest level.
set -eu

printf '1 8\n9 16\n17 4\n5 12\npatch 1 2 3 4 5\n' | "$PROGRAM" --level hard > out
grep -q '^1,140 placements fit' out
grep -q '^The leaks were in sections' out
tail -n 1 out | grep -q 'The gremlin wins!$'

# Every line fits a terminal of 80 columns.
if grep '.\{81\}' out; then exit 1; fi

#!/bin/sh
# Plays the built program, $PROGRAM, on each side of its largest level.
set -eu

# The mechanic asks for a hint and follows it, in a new run for each move, and must win.
: > moves
for _ in $(seq 11); do
  { cat moves; echo hint; } | "$PROGRAM" --level hard > out
  sed -n 's/^Try \(dip .*\)\.$/\1/p' out >> moves
done
{ cat moves; echo hint; } | "$PROGRAM" --level hard > out
sed -n 's/^Patch sections/patch/p' out | sed 's/ and / /; s/\.$//' >> moves
{ echo list; cat moves; } | "$PROGRAM" --level hard > mechanic
grep -q '^1,140 placements fit' mechanic
tail -n 1 mechanic | grep -q 'The mechanic wins!$'

# The gremlin tries each answer in turn, until the duel is over.
for _ in $(seq 9); do printf 'hint\n0\n1\n2\n3\n'; done > answers
"$PROGRAM" --level hard --side gremlin < answers > gremlin
grep -q '^The leaks were in sections' gremlin
tail -n 1 gremlin | grep -q 'wins!$'

# Input that can't be read is reported, and the duel still gets its ending.
code=0
"$PROGRAM" < . > out 2> err || code=$?
test "$code" = 1
grep -q 'standard input' err
tail -n 1 out | grep -qx 'The repair is abandoned\.'

# Every line fits a terminal of 80 columns.
if grep '.\{81\}' mechanic gremlin; then exit 1; fi

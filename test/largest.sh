#!/bin/sh
# Holds the built program, $PROGRAM, to its time limits, on the tubes that are slowest to solve.
set -eu

# Solves a duel within the given seconds, and then wins it with that solution.
solve_and_win() {
  seconds=$1 side=$2
  shift 2
  timeout "$seconds" "$PROGRAM" --side "$side" "$@" --solve > lines
  { printf 'list\nhint\nhelp\n'; cat lines; } > typed
  timeout "$seconds" "$PROGRAM" --side "$side" "$@" < typed > out
  tail -n 1 out | grep -q "The $side wins!\$"
  if grep '.\{81\}' out; then exit 1; fi
}

largest='--sections 20 --leaks 4 --patches 4'
for side in mechanic gremlin; do
  for level in easy medium hard; do solve_and_win 2 $side --level $level --dips fair; done

  # The narrowest bucket takes the most dips, and 14 gives the gremlin the most runs to try.
  for bucket in 1 14 20; do solve_and_win 10 $side $largest --bucket $bucket; done
done

# The computer mechanic loses these duels, so the hints follow the shortest solution.
solve_and_win 10 mechanic --sections 20 --leaks 4 --patches 9 --bucket 20
solve_and_win 10 mechanic --sections 20 --leaks 4 --patches 5 --bucket 20 --dips 14

# That solution is only searched for once, and not for each hint.
yes hint | head -n 100 | timeout 10 "$PROGRAM" $largest --bucket 20 --dips 14 > out
test "$(grep -c '^Try dip' out)" = 100

# With no win to find, every run of answers is tried.
code=0
timeout 10 "$PROGRAM" --side gremlin $largest --bucket 20 --dips 40 --solve > out 2> err || code=$?
test "$code" = 1
test ! -s out
grep -qx 'No win was found\.' err

# A prompt is slowest while every placement fits, and these few come within the time for one.
printf 'hint\nlist\ndip 1 20\nhint\n' | timeout 1 "$PROGRAM" $largest --bucket 20 --dips 40 > out
printf 'hint\nlist\n1\n' | timeout 1 "$PROGRAM" --side gremlin $largest --bucket 20 --dips 40 > out

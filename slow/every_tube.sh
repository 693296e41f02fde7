#!/bin/sh
# Solves every tube with fair dips, on either side, and types the solution in. A mechanic's has to
# use every dip. It takes some minutes, so the gate doesn't run it. Run it as
# `PROGRAM=tmp/main slow/every_tube.sh`, after `stet build`.
set -eu

check_tube() {
  side=$1
  shift
  lines=$(timeout 10 "$PROGRAM" --side "$side" "$@" --solve) || return 1
  out=$(printf 'list\nhint\n%s\n' "$lines" | timeout 10 "$PROGRAM" --side "$side" "$@") || return 1
  made=$(printf '%s\n' "$lines" | grep -c '^dip' || true)
  printf '%s\n' "$out" | awk -v side="$side" -v made="$made" '
    length > 80 || /^Impossible|^I didn.t|only holds|only have|no dips left/ { wrong = 1 }
    /^has / && ($2 < 1 || $2 > 40) { wrong = 1 }
    /^has / && side == "mechanic" && $2 != made { wrong = 1 }
    { last = $0 }
    END { exit wrong || last !~ "The " side " wins!$" }'
}

check_side() {
  count=0
  for sections in $(seq 4 20); do
    for leaks in $(seq $((sections > 4 ? 4 : sections - 1))); do
      for bucket in $(seq "$sections"); do
        for patches in $(seq "$leaks" $((sections > 9 ? 9 : sections - 1))); do
          tube="--sections $sections --leaks $leaks --bucket $bucket --patches $patches"
          check_tube "$1" $tube || { echo "failed: --side $1 $tube"; return 1; }
          count=$((count + 1))
        done
      done
    done
  done
  echo "The $1 won on all $count tubes."
}

check_side mechanic &
code=0
check_side gremlin || code=1
wait $! || code=1
exit $code

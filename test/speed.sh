#!/bin/bash
# Checks that the built program, $PROGRAM, is quick at jobs that it wasn't first tuned for. So that
# the machine and its load don't matter, it compares the CPU time on one core with a plain job's.
# The checksums are of what the program printed before it was tuned.
set -eu
. "$(dirname "$0")/helpers.sh"
export STET_CORES=1 LC_ALL=C

TIMEFORMAT=%U
plain=$({ time "$PROGRAM" total x domino -w 8 -l 15000 > out; } 2>&1)
seconds=$(awk -v plain="$plain" 'BEGIN { print int(15 * plain) + 1 }')
status=0

tilings() {
  (ulimit -t "$seconds"; exec "$PROGRAM" "$@") && return
  echo "a job failed, or took over $seconds s" >&2
  return 1
}

# It goes on after a failure, to show all the jobs that are slow.
expect_quick() { expect_checksum "$@" || status=1; }

# Takes the rows, the columns and how many cells in 1000 are holes.
scattered() {
  awk -v rows="$1" -v columns="$2" -v holes="$3" 'BEGIN {
    seed = 1
    for (cell = 1; cell <= rows * columns; cell++) {
      seed = seed * 48271 % 2147483647
      printf "%s%s", (seed % 1000 < holes ? "." : "x"), (cell % columns ? "" : "/")
    }
  }'
}

expect_quick 3294972100 total x domino --board "$(scattered 8 15000 50)"
expect_quick 647867738 total x domino --board "$(scattered 2000 12 20)"
expect_quick 2050524777 total x domino --board "$(scattered 8 5000 50)" --repeat 5000 -l 15000
expect_quick 1882649738 total x tetrominoes --board "$(scattered 5 8000 20)"

expect_quick 3207155381 total 1x3000 x -w 1 -l 20000
expect_quick 962994685 total 2x2000 x -w 2 -l 20000
expect_quick 2770108959 total 2000x2 domino -w 10000 -l 2
expect_quick 869881251 draw 0,last 1x1700 x -w 1 -l 6000
expect_quick 3614385787 total 1x1000 x --board "$(scattered 1 30000 1)"

exit $status

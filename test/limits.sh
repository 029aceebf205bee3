#!/bin/sh
# Runs the built program, $PROGRAM, on large jobs with limits. Each has to take under 30 seconds.
set -eu
. "$(dirname "$0")/helpers.sh"

tilings() { timeout 30 "$PROGRAM" "$@"; }

expect_tilings() {
  expect_total "$@"
  total=$1
  shift
  tilings draw 0,random,last "$@" > out
  test "$(grep -c "^Tiling .* of $total\$" out)" = 3
}

# These are the published counts, 2339, 1010, 65 and 16146, times the board's symmetries.
expect_tilings 9356 pentominoes -w 6 -l 10 --each pentominoes=1
expect_tilings 4040 pentominoes -w 12 -l 5 --each pentominoes=..1
expect_tilings 520 pentominoes -w 8 -l 8 --each pentominoes=1 \
  --hole 4,4 --hole 4,5 --hole 5,4 --hole 5,5
expect_tilings 129168 pentominoes O4 -w 8 -l 8 --each pentominoes,2x2=1

# The same limits, written so that their counters take two words, give the same numbers.
tilings draw 0,777,last pentominoes -w 4 -l 15 --each pentominoes=1 > first
tilings draw 0,777,last pentominoes -w 4 -l 15 --each pentominoes=1.. --each pentominoes=..2 \
  $(printf -- '--use %s5=..1 ' F I L N P T U V W X Y Z) > again
cmp first again

tilings count domino monomino -w 9 -l 1000 --use monomino=1 > out
grep -q '^Proposed recurrence' out

# Keeping count for either of these would take more memory than any machine has.
test "$(tilings total pentominoes -w 10 -l 10 --each pentominoes=..20)" = 729748655181974778
tilings count pentominoes -w 5 -l 100 --each pentominoes=1000000000 > out
grep -q '^Impossible lengths up to 100: all' out

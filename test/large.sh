#!/bin/sh
# Runs the built program, $PROGRAM, on boards that take all cores and millions of edges.
set -eu
. "$(dirname "$0")/helpers.sh"

# This is from Kasteleyn's product formula.
expect_total 7435775679122922965141930394167684120105535297322308613569173527105536 \
  domino -w 24 -l 24

# The largest rectangles cost nothing where they don't fit.
expect_total 12988816 domino 1000000000x1000000000 1x1000000000 -w 8 -l 8

# The largest boards take no time if their area is wrong.
expect_total 0 trominoes -w 1000000000 -l 1000000000
expect_total 0 domino -w 1000000000 -l 999999999 --hole 1,1 --repeat 1
expect_total 0 999999999x999999999 -w 1000000000 -l 1000000000

# These are the ways to cut an n by n square into n-ominoes, A172477 in the OEIS.
expect_total 451206 hexominoes -w 6 -l 6
expect_total 158753814 heptominoes -w 7 -l 7

# The program gave these before it was tuned, when it had no seams, folds or circuits.
expect_total 729748655181974778 pentominoes -w 10 -l 10
expect_total 36438981149172 Y5 -w 14 -l 40
expect_total 663829824594506700762427292303605769599251271 1x1000 x -w 1 -l 20000
expect_checksum 17663260 count trominoes -w 9 -l 1000
expect_checksum 2846112897 draw 0,123456789012345678901234567890,last pentominoes -w 8 -l 40
expect_checksum 1931611810 total tetrominoes -w 10 -l 60 \
  $(printf -- '--hole %s ' 3,5 8,12 1,19 6,26 10,33 4,40 7,47 2,54)

# Dominoes on 2k rows have a recurrence of order 2^k.
"$PROGRAM" count domino -w 14 -l 270 > out
grep -q -- '- a(n-128)$' out

# A drawing is checked before it's printed, so these fail if one doesn't cover its board.
"$PROGRAM" draw 0,random,last pentominoes -w 8 -l 40 --hole 4,9 --hole 5,9 --hole 1,20 \
  --hole 8,20 --hole 3,33 > out
test "$(grep -c '^Tiling' out)" = 3

# A number with 20,000 digits draws the same tiling when it's given back.
"$PROGRAM" draw random domino -w 2 -l 100000 > first
"$PROGRAM" draw "$(head -n 1 first | cut -d ' ' -f 2)" domino -w 2 -l 100000 > again
cmp first again

#!/bin/sh
# Has the built program, $PROGRAM, draw every tiling of boards that have thousands, in outlines and
# in letters.
set -eu

expect_all_different() {
  total=$("$PROGRAM" total "$@")
  for style in '' --letters; do
    "$PROGRAM" draw "$(seq -s , 0 $((total - 1)))" "$@" $style > out
    drawn=$(grep -v '^Tiling' out | awk -v RS= '{ gsub("\n", "/"); print }' | LC_ALL=C sort -u | wc -l)
    [ "$drawn" -eq "$total" ] || { echo "$* $style: only $drawn of $total are different"; exit 1; }
  done
}

expect_all_different domino -w 6 -l 6
expect_all_different domino -w 2 -l 20
expect_all_different pentominoes -w 5 -l 5
expect_all_different domino L3 -w 5 -l 4
expect_all_different tetrominoes -w 4 -l 9 --hole 2,4 --hole 2,5 --hole 3,4 --hole 3,5
expect_all_different tetrominoes -w 5 -l 6 --hole 1,2 --hole 4,5
expect_all_different 1x9 -w 9 -l 50
expect_all_different pentominoes -w 4 -l 15 --each pentominoes=1
expect_all_different domino x -w 3 -l 6 --use x=..4

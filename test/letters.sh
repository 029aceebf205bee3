#!/bin/sh
# Has the built program, $PROGRAM, draw large and numerous tilings in letters.
set -eu

# Each of the 9356 tilings has five cells of each pentomino's letter, and no two are the same.
"$PROGRAM" draw "$(seq -s , 0 9355)" pentominoes -w 6 -l 10 --each pentominoes=1 --letters > out
grep -v '^Tiling' out | awk -v RS= '{ gsub("\n", ""); print }' | LC_ALL=C sort -u > grids
test "$(wc -l < grids)" -eq 9356
for letter in F I L N P T U V W X Y Z; do
  test "$(tr -cd "$letter\n" < grids | sort -u)" = "$letter$letter$letter$letter$letter"
done

# A million pieces go round the alphabet, along one row or down one column.
yes abcdefghijklmnopqrstuvwxyz | tr -d '\n' | head -c 1000000 > alphabets
for board in '-w 1 -l 1000000' '-w 1000000 -l 1'; do
  "$PROGRAM" draw 0 monomino $board --letters > out
  tail -n +2 out | tr -d '\n' | cmp - alphabets
done
test "$(wc -l < out)" -eq 1000001

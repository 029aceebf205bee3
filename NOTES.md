# Notes

## Open questions
None.

## Rules that must always hold
1. A total is the exact number of tilings, however large it is.
2. Every number below the total draws a tiling that covers each cell exactly once, and no hole.
3. Two different numbers never print the same drawing, in outlines or in letters. In letters, two
   pieces that share a side never have the same character.
4. Symmetric rotations of a shape never inflate the count, and nor does naming a shape twice.
5. A recurrence is shown only after it predicts further totals that weren't used to find it.
6. A length is called impossible, or a board is said to have no tilings, exactly when it has none.
7. A picture that's accepted is the board that's counted and drawn: none of its squares becomes a
   hole, unless `--hole` says so.
8. `--letters` changes neither the total nor which tiling has which number.
9. Limits only strike tilings out. Every tiling that's counted or drawn meets all of them, every
   tiling that meets them has exactly one number, and those tilings keep their order, however the
   limits are written. With limits, the rules above are about just the tilings that meet them.

## Other rules
These are the ones that neither SPEC.md nor README.md gives.

### Shapes and boards
- A shape has to be in one piece, joined along its sides. Names aren't case-sensitive.
- A family has every orientation of its shapes, whatever `--turns` says.
- A width, a length, a repeat or a rectangle's side is from 1 to 1,000,000,000, so that an area fits
  in 64 bits.
- A hole that's off the board is refused, including one in a `--board` picture beyond `--length`,
  even if the picture repeats.
- A picture with a space anywhere in it is refused. A slash at the start of a line ends an empty row,
  and so is refused, even if it's the picture's last character.
- In a `--board` picture, a row that's shorter than the longest ends in holes.
- Whether a picture repeats is judged on all of it, whatever `--length` or `--hole` says. If it
  doesn't, the refusal names the first column that differs, counting from 1.

### Totals and recurrences
- A tiling differs from its rotations and reflections. Only the symmetries of a shape are merged.
- In `count`, a shorter board is the first columns of the whole one, with their holes.
- A board with nothing to cover has one tiling if every limit allows 0, and otherwise none. The same
  goes for a(0) in a recurrence.
- The search for a recurrence starts at the last hole, unless the holes repeat.
- A rectangle that fits the rows, and is only too long for the board, still holds back a recurrence.
  So does a number in a limit that can't be reached.
- Totals that end in nothing but zeros get no recurrence. Even when every total is 0, `count` says
  that a greater length may reveal one.

### Drawings
- Nothing is drawn if any number that's given to `draw` has no tiling, or if the letters and digits
  run out in any of the tilings.
- A tiling's number depends on the board and the set of orientations, and not on how or in what
  order the shapes were named.
- An outline is cut into bands to fit a terminal, and is left whole in a file or a pipe.
- Only `draw` takes `--letters`. The other commands refuse it, with exit code 2.

### Limits
- Naming a shape in several ways in one limit doesn't count its pieces twice.
- Limits that can't all be met give 0, and aren't refused.
- A limit is refused, with the option's name, if it's malformed, runs backward or names a shape that
  isn't among the command's. That goes for each member of a family, and comes before any answer.
- A range has at least one number, and its numbers are plain digits, so `..` and `+3` are refused.
- A limit may name a shape that's too large for the board. That's used 0 times, and such a rectangle
  still costs nothing. Such shapes are left out in judging whether an option needs too many cells or
  allows too few, and it needn't name them.

### Speed
- With `--each pentominoes=1`, `total` and `draw` each take under 30 seconds and 2 GB on 6 by 10, and
  on 8 by 8 without its middle. So does `count domino monomino -w 9 -l 1000 --use monomino=1`, which
  finds its recurrence.
- Jobs with scattered holes or long bars are about as fast as they were before the program was tuned
  (ab210ee), or faster.

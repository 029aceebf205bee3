# Notes

## Open questions
None.

## Rules that must always hold
1. A total is the exact number of tilings, however large it is.
2. Every number below the total draws a tiling that covers each cell exactly once, and no hole.
3. Two different numbers never print the same drawing, in outlines or in letters. In letters, two
   pieces that share a side never have the same character.
4. Symmetric rotations of a shape never inflate the count, and nor does naming a shape twice.
5. A recurrence is shown only after it predicts further totals that weren't used to find it.
6. A length is called impossible exactly when it has no tiling.
7. A picture that's accepted is the board that's counted and drawn: none of its squares becomes a
   hole, unless `--hole` says so.
8. A board is said to have no tilings only if it has none.
9. Limits only strike tilings out. Every tiling that's counted or drawn meets all of them, every
   tiling that meets them has exactly one number, and those tilings keep their order, however the
   limits are written. With limits, the rules above are about just the tilings that meet them.
10. Limits change neither the answer, the numbering nor the speed of a command that has none.
11. `--letters` changes neither the total nor which tiling has which number, and changes neither the
    output nor the speed of a command without it.

## Other rules
- A shape may be flipped as well as rotated, unless `--turns` says otherwise, and may be used any
  number of times, including none, unless a limit says otherwise.
- A tiling differs from its rotations and reflections. Only the symmetries of a shape are merged.
- Holes are measured from the left end. A shorter board is the first columns of the whole one.
- A job that's too large for the machine isn't refused beforehand.
- A board is swept along its longer side, even where the other way is cheaper, because people keep
  tilings' numbers.
- When every total is 0, `count` still says that a greater length may reveal a recurrence.
- A board with nothing to cover has one tiling if every limit allows 0, and otherwise none. The same
  goes for a(0) in a recurrence.
- A shape has to be in one piece, joined along its sides. Names aren't case-sensitive.
- A family has every orientation of its shapes, whatever `--turns` says.
- A width, a length, a repeat or a rectangle's side is from 1 to 1,000,000,000, so that an area fits
  in 64 bits.
- In `count`, `total` and `draw`, a rectangle that's too large for the board in every allowed
  orientation costs no noticeable time or memory, and changes no total and no tiling's number. One
  that fits the rows, and is only too long, still holds back a recurrence.
- A hole that's off the board is refused, including one in a `--board` picture beyond `--length`,
  even if the picture repeats.
- A picture with a space anywhere in it is refused. A slash at the start of a line ends an empty row,
  and so is refused, even if it's the picture's last character.
- Words after an unquoted picture are shapes, and not more of its rows.
- In a `--board` picture, a row that's shorter than the longest ends in holes.
- Whether a picture repeats is judged on all of it, whatever `--length` or `--hole` says. If it
  doesn't, the refusal names the first column that differs, counting from 1.
- A tiling's number depends on the board and the set of orientations, and not on how or in what
  order the shapes were named. `random` gives each tiling the same chance.
- If any number that's given to `draw` has no tiling, nothing is drawn.
- An outline is cut into bands to fit a terminal, and is left whole in a file or a pipe. Rows of
  letters are always left whole.
- If the letters and digits run out in any of the tilings that are asked for, nothing is drawn.
- Only `draw` takes `--letters`. The other commands refuse it, with exit code 2.
- The search for a recurrence starts at the last hole, unless the holes repeat.
- The lengths that a recurrence predicts have to span N+1 times the longest tile or one repeat of
  the holes, whichever is longer. N is the largest number that's written in any limit, even one that
  can't be reached, or 0 if there are no limits.
- Predicted zeros don't count toward the five, so totals that end in nothing but zeros get none.
- A limit is on the whole board, even with `--repeat`, and `count` applies it to each length.
- A piece counts once toward each limit that names it, however many ways it's named there. Limits
  that can't all be met give 0, and aren't refused.
- A limit is refused, with the option's name, if it's malformed, runs backward or names a shape that
  isn't among the command's. That goes for each member of a family, and comes before any answer.
- A range has at least one number, and its numbers are plain digits, so `..` and `+3` are refused.
- A limit may name a shape that's too large for the board. That's used 0 times, and such a rectangle
  still costs nothing.
- `total` and `draw` answer at once if one option by itself needs more cells than there are to
  cover, or names all the shapes and allows too few. Shapes that are too large for the board are
  left out of both sums, and needn't be named.
- An upper bound that the board's area could never pass costs no noticeable time or memory.
- With `--each pentominoes=1`, `total` and `draw` each take under 30 seconds and 2 GB on 6 by 10, and
  on 8 by 8 without its middle. So does `count domino monomino -w 9 -l 1000 --use monomino=1`, which
  finds its recurrence.
- Jobs with scattered holes or long bars are about as fast as they were before the program was tuned
  (ab210ee), or faster.

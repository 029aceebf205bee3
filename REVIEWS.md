# Reviews

## 2027-01-08, at 0985974
**No bug was found.**

### What was tried
- About 11,000 random puzzles, against a separately written counter. They mixed shapes, `--turns`,
  holes, pictures, repeats and up to 30 or so limits, on boards of up to 66 rows or 768 columns,
  upright ones too, with edges near 64, 128 and 256 bits. Every `count` and `total` agreed.
- For the 3,600 that had tilings, some or all were drawn and read back from their outlines. Each was
  an exact cover within the limits, differed from the others, and had the right `--letters` grid.
- 18 large jobs, such as dominoes on 22 by 70 with holes, against a second counter modulo 2^61 - 1.
- The recurrences that about 5,000 puzzles propose at short lengths, against their totals up to 600.
- The order of tilings under limits and with shapes named twice, the fairness of `random`, one, three
  and four cores, a narrow terminal, a full disk, a billion columns, and malformed options.

### For the owner to decide
None of these breaks a stated rule, but each could hurt a user.

1. **A slash at the end of a picture's line silently adds a row of holes.** In bash,
   `total domino --board $'xx/\nxx'` prints 1, for a board of three rows, and `--board xx/xx` prints 2.
   A slash at the start adds a row too. Should an empty row be refused?
2. **A proposed recurrence can fail just past the last length, with ordinary shapes.**
   `count 2x3 Y5 -w 6 -l 11` proposes `a(n) = a(n-2) + a(n-3)` "for n >= 3". That gives 16 at length
   13, where the total is 60. It did predict five totals, as the rules ask, and was the only false one
   in those 5,000 puzzles. One of the 11,000, with a 2x23 tile, had another. Should the output warn, as
   README.md does, that it may not hold for longer boards?
3. **A job can take all the memory with no warning.** `total x 2x1 --turns fixed -w 60 -l 60` is
   instant, but with `-l 59` it was stopped at 11 GB, after 19 s. README.md names that case. The twelve
   pentominoes on a chessboard with any four cells left over, which a puzzler may well try, took 40 s
   and 10.5 GB: `total pentominoes x -w 8 -l 8 --each pentominoes=1 --use x=4`.
4. **A very long tile is slow, even on one row.** `total 1x1000 x -w 1 -l 20000` takes 1.6 s. With
   `1x3000` it takes 47 s, and with `1x5000` 217 s. The last two totals were checked, and are right.
   It isn't counted as a bug, since such tiles are far from ordinary use, and a plain sweep in Python
   took 136 s for the last.
5. **Different tilings can have the same letters,** which is the open question in NOTES.md.

## 2027-01-08, at d4d7f28
**No bug was found.** This review looked where the one above didn't.

### What was tried
- About 5,600 random boards of 300 to 5,000 columns, whose holes fall into a pattern, stop and start
  again, some with `--repeat` or with limits in the hundreds, and 239 such boards of 6 to 17 rows and
  up to 300 columns. `STET_CORES` was 1, 2, 5, 7 or 16. Every `count` and `total` agreed with a
  separately written counter, modulo 2^61 - 1. About 1,700 more were too large for that counter.
- On the 2,100 that had tilings, the first and last were drawn, and pairs of neighboring numbers,
  including those on either side of a power of 2^64. Each was an exact cover within the limits, and
  they were all different and in order.
- The printed text of 3,000 counts of up to 1,500 lengths. The impossible lengths and all 1,780
  formulas matched the totals, and a second search found no recurrence that was plainly missed.
- 1,000 `draw` commands against builds from before `--letters` (15b2e95) and before the tuning
  (01888a8). All printed the same. Four timed jobs are no slower than before `--letters`.
- Aztec diamonds, a squared rectangle, all the squares or rectangles as shapes, hexominoes and
  heptominoes, pictures of 120,000 cells, boards of nothing but holes, repeated options, bytes that
  aren't UTF-8, and stopping a job partway.

### For the owner to decide
None of these breaks a stated rule, but each could hurt a user.

1. **Stopping `count` loses the totals that it has found, if they're going to a file or a pipe.** In a
   terminal, `count Y5 -w 17 -l 300` shows 23 totals in 20 s. With `> totals.txt`, an interrupt at
   20 s leaves the file empty, and a pipe gets nothing either. Many commands buffer like this, but a
   user may well let this one run as far as it can. Should each total be written as it's found?
2. **An unquoted picture's later rows are silently taken as shapes.** `total domino --board xxxx xxxx`
   prints 2, for one row with a domino and an I4, where `--board xxxx/xxxx` prints 5. That's also what
   `--board $(cat board.txt)` does without quotes. It's a valid command, so should README.md warn of it?
3. **Scattered holes make a long board much slower.** `total x domino` on 8 by 15,000 takes 0.4 s, but
   about 25 s if a random 5% of the cells are holes. On 16 by 1,000 it takes 4 s, and 55 s with 2%.
   Both totals with holes were checked exactly. It isn't counted as a bug, since such pictures are far
   from ordinary use, and a sweep in C++ for just those two shapes took 8 s and 232 s on one core.

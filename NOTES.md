# Notes

## Open questions
The spec leaves these open. Each has the answer that the program gives today.
- May a shape be flipped over as well as rotated? Yes, unless `--turns` says otherwise.
- May a shape be used more than once? Yes, any number of times, including none.
- Are two tilings the same if one is a rotation or a reflection of the other? No. The board stays
  where it is, and only the symmetries of a shape are merged.
- What happens to the holes as the length varies? They stay where they are, measured from the left
  end. A shorter board is the first columns of the whole one.

## Rules that must always hold
1. A total is the exact number of tilings, however large it is.
2. Every number below the total draws a tiling that covers each cell exactly once, and no hole.
3. Two different numbers never draw the same tiling.
4. Symmetric rotations of a shape never inflate the count, and nor does naming a shape twice.
5. A recurrence is shown only after it predicts further totals that weren't used to find it.
6. A length is called impossible exactly when it has no tiling.

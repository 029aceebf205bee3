// Flips edges upside down, and folds them, which keeps the greater of each edge and its image.
//
// There are three ways to flip a word, and each is the fastest somewhere:
// - `flip_word` goes column by column. It's for a single one-word edge, and the claim on
//   `fold_words` takes it as the meaning of an image, so it has to stay separate from the others.
// - `images_of` goes row by row, in many words at once. `fold_words` uses it for each full block of
//   plain one-word edges. All other edges are folded one at a time, by `fold_each`.
// - `flip_columns` is for each word of a wide edge. It goes by rows or by columns, whichever are
//   fewer.
part proofs/folding

import ./cell_mask { both, covers, either, farther, nearer, reversed, with_cell }
import ./edge { Edge, Rows, word_bits }

// The cell in the same column that's as far from the bottom as this one is from the top.
spec fn opposite(cell: Int, width: Rows) -> Int { cell + width - 1 - 2 * (cell % width) }

spec fn is_in_whole_columns(word: u64, width: Rows) -> Bool {
  every cell in 0..64 { cell / width < 64 / width or not covers(word, cell) }
}

pub inline fn flip_word(word: u64, width: Rows) -> u64 {
  claim every cell in 0..64 {
    covers(result, cell) == (cell / width < 64 / width and covers(word, opposite(cell, width)))
  }

  backward = reversed(word)
  var bits: u64 = 0, top = 0
  spec var column = 0
  while top <= word_bits - width {
    invariant 0 <= top <= 64 and top == column * width
    invariant every cell in 0..64 {
      covers(bits, cell) == (cell < top and covers(word, opposite(cell, width)))
    }

    bits = with_column(bits, backward, top, width)
    top += width
    spec column += 1
  }

  bits
}

inline fn with_column(bits: u64, backward: u64, top: Int, width: Rows) -> u64 {
  require 0 <= top <= word_bits - width
  claim every cell in 0..64 {
    covers(result, cell)
      == (covers(bits, cell)
        or (top <= cell < top + width and covers(backward, cell - 2 * top + 64 - width)))
  }

  either(bits, farther(nearer(farther(backward, top), word_bits - width), top))
}

pub fn fold_each<E: Edge>(edit edges: [E], width: Rows) {
  claim every i in 0..edges.size {
    image = (old edges)[i].flipped(width)
    edges[i] == if image > (old edges)[i] { image } else { (old edges)[i] }
  }

  for edit edge in edges {
    image = edge.flipped(width)
    if image > edge { edge = image }
  }
}

const fold_lanes = 32

// An edge is only ever merged with its own image.
spec fn is_fold_of(folded: u64, word: u64, width: Rows) -> Bool {
  if is_in_whole_columns(word, width) { folded == max(word, flip_word(word, width)) }
}

pub simd fn fold_words(edit edges: [u64], width: Rows) {
  claim every i in 0..edges.size { is_fold_of(edges[i], (old edges)[i], width) }

  tops = column_tops(width)
  for block in 0..edges.size / fold_lanes {
    invariant every i in 0..block * fold_lanes { is_fold_of(edges[i], (old edges)[i], width) }
    invariant every i in block * fold_lanes..edges.size { edges[i] == (old edges)[i] }

    fold_block(edit edges.chunk(block, fold_lanes), tops, width)
  }

  fold_each(edit edges.last_items(edges.size % fold_lanes), width)
}

spec fn is_row(cells: u64, row: Int, width: Rows) -> Bool {
  every cell in 0..64 { covers(cells, cell) == (cell % width == row) }
}

pub inline fn column_tops(width: Rows) -> u64 {
  claim is_row(result, 0, width)

  var tops: u64 = 0, top = 0
  spec var column = 0
  while top < word_bits {
    invariant 0 <= top < 128 and top == column * width

    tops = with_cell(tops, top)
    top += width
    spec column += 1
  }

  tops
}

inline fn fold_block(edit edges: [u64], tops: u64, width: Rows) {
  require edges.size == fold_lanes
  proved require is_row(tops, 0, width)
  claim every k in 0..fold_lanes { is_fold_of(edges[k], (old edges)[k], width) }

  var words = [u64(0); fold_lanes]
  for k in 0..fold_lanes { words[k] = edges[k] }
  images = images_of(words, tops, width)
  prove every k in 0..fold_lanes {
    if is_in_whole_columns(words[k], width) { images[k] == flip_word(words[k], width) }
  } by {
    has_one_image(words[k], images[k], width)
  }

  for k in 0..fold_lanes { edges[k] = max(words[k], images[k]) }
}

// Vectors can't reverse their bits, so this swaps each pair of rows in all the columns at once.
inline fn images_of(words: [u64; fold_lanes], tops: u64, width: Rows) -> [u64; fold_lanes] {
  proved require is_row(tops, 0, width)
  claim every k in 0..fold_lanes {
    every cell in 0..64 {
      covers(result[k], cell) == covers(words[k], opposite(cell, width))
    }
  }

  var images = [u64(0); fold_lanes]
  for row in 0..(width + 1) / 2 {
    invariant every k in 0..fold_lanes {
      every cell in 0..64 {
        covers(images[k], cell)
          == (not row <= cell % width < width - row and covers(words[k], opposite(cell, width)))
      }
    }

    upper = farther(tops, row)
    prove every cell in 0..64 { covers(upper, cell) == (cell % width == row) }

    for k in 0..fold_lanes {
      images[k] = either(images[k], swap_rows(words[k], upper, row, width))
    }
  }

  images
}

// Returns one row and the opposite one, in each other's places.
inline fn swap_rows(word: u64, upper: u64, row: Int, width: Rows) -> u64 {
  require 0 <= row < (width + 1) / 2
  proved require is_row(upper, row, width)
  claim every cell in 0..64 {
    covers(result, cell)
      == ((cell % width == row or cell % width == width - 1 - row)
        and covers(word, opposite(cell, width)))
  }

  gap = width - 1 - 2 * row
  prove every cell in 0..64 {
    covers(upper, cell - gap) == (cell % width == width - 1 - row)
  }

  either(farther(both(word, upper), gap), both(nearer(word, gap), upper))
}

// Flips a word that's in whole columns.
pub inline fn flip_columns(word: u64, tops: u64, width: Rows) -> u64 {
  proved require is_row(tops, 0, width)

  if width * width > word_bits { return flip_word(word, width) }
  var image: u64 = 0
  for row in 0..(width + 1) / 2 {
    upper = farther(tops, row)
    image = either(image, swap_rows(word, upper, row, width))
  }

  image
}

// The ragged edge of the placed tiles, as a bitmask.
//
// The sweep visits the cells down each column in turn, and all the cells behind it are covered. An
// edge says which cells ahead are covered too. Its top bit is the sweep's own cell, the bit below
// is the next cell, and so on. A tile that's anchored at the sweep's cell is a mask of the same
// kind. If shapes are limited, an edge also has a tally (src/tallied.stet).
part proofs/edge

import ./cell_mask { both, covers, either, farther, nearer, reversed, with_cell }

pub trait Edge: Ordered + Equal + Key + Copy + Owned {
  // Returns the edge that covers the cells at these distances ahead, which are all below `span`.
  // Edges that are used together need the same span, and as many words in their tallies.
  covering(distances: [Int], span: Int) -> Self

  // A plain edge's tally has no words.
  with_tally(self, words: [u64]) -> Self
  tally_word(self, at: Size) -> u64

  // Returns the bits for the nearest 64 cells.
  nearest(self) -> u64

  // A tile that would pass a limit counts as overlapping.
  overlaps(self, tile: Self) -> Bool

  // The same, if they're known not to overlap in the nearest 64 cells.
  overlaps_far(self, tile: Self) -> Bool

  // Places a tile that doesn't overlap, and moves on by one cell.
  after(self, tile: Self) -> Self

  // Returns how many cells in a row are covered, from the sweep's own cell on.
  covered_run(self) -> Size

  // Moves on by any number of cells.
  skip(self, cells: Size) -> Self

  // Returns true if the other edge covers every cell that this one does.
  is_within(self, other: Self) -> Bool

  // Returns how many cells it covers.
  area(self) -> Size

  // Turns each column upside down. The sweep has to be at the top of one. Each column that
  // the edge touches has to fit in the span.
  flipped(self, width: Rows) -> Self

  // Replaces each edge with its flipped image, if that's greater.
  fold_all(edit edges: [Self], width: Rows)

  // Its top bits are the best mixed.
  digest(self) -> u64
}

// Returns true if no tile sticks out.
pub inline fn is_flat<E: Edge>(edge: E) -> Bool { edge.nearest() == 0 and edge.area() == 0 }

// Nearly every problem that can be counted at all fits in one word.
pub const word_bits = 64

// The height of a column that fits in a word.
pub type Rows = Int where 1 <= it <= word_bits

pub const top_bit: u64 = 1 << 63

u64 is Edge {
  fn covering(distances: [Int], _span: Int) -> u64 {
    var bits: u64 = 0
    for distance in distances { bits = with_cell(bits, distance) }
    bits
  }

  fn with_tally(self, words: [u64]) -> u64 {
    if words.is_empty() { self } else { panic("a plain edge has no tally") }
  }

  fn tally_word(self, _at: Size) -> u64 { panic("a plain edge has no tally") }

  inline fn nearest(self) -> u64 { self }
  inline fn overlaps(self, tile: u64) -> Bool { (self & tile) != 0 }
  inline fn overlaps_far(self, _tile: u64) -> Bool { false }
  inline fn after(self, tile: u64) -> u64 { word_after(self, tile) }
  inline fn covered_run(self) -> Size { (~self).leading_zeros() }

  inline fn skip(self, cells: Size) -> u64 {
    if cells < word_bits { self <<% cells } else { 0 }
  }

  inline fn is_within(self, other: u64) -> Bool { (self & ~other) == 0 }
  inline fn area(self) -> Size { @count_ones() }
  inline fn digest(self) -> u64 { mix(self) }

  fn fold_all(edit edges: [u64], width: Rows) { fold_words(edit edges, width) }

  inline fn flipped(self, width: Rows) -> u64 { flip_word(self, width) }
}

// The cell in the same column that's as far from the bottom as this one is from the top.
spec fn opposite(cell: Int, width: Rows) -> Int { cell + width - 1 - 2 * (cell % width) }

spec fn is_in_whole_columns(word: u64, width: Rows) -> Bool {
  every cell in 0..64 { cell / width < 64 / width or not covers(word, cell) }
}

inline fn flip_word(word: u64, width: Rows) -> u64 {
  claim every cell in 0..64 {
    covers(result, cell) == (cell / width < 64 / width and covers(word, opposite(cell, width)))
  }

  backward = reversed(word)
  var bits: u64 = 0, top = 0
  spec var column = 0
  while top <= word_bits - width {
    invariant 0 <= top <= 64 and top == column * width
    invariant every cell in 0..64 {
      covers(bits, cell) == (cell < top and covers(word, opposite(cell, width)))
    }

    bits = with_column(bits, backward, top, width)
    top += width
    spec column += 1
  }

  bits
}

inline fn with_column(bits: u64, backward: u64, top: Int, width: Rows) -> u64 {
  require 0 <= top <= word_bits - width
  claim every cell in 0..64 {
    covers(result, cell)
      == (covers(bits, cell)
        or (top <= cell < top + width and covers(backward, cell - 2 * top + 64 - width)))
  }

  either(bits, farther(nearer(farther(backward, top), word_bits - width), top))
}

pub fn fold_each<E: Edge>(edit edges: [E], width: Rows) {
  claim every i in 0..edges.size {
    image = (old edges)[i].flipped(width)
    edges[i] == if image > (old edges)[i] { image } else { (old edges)[i] }
  }

  for edit edge in edges {
    image = edge.flipped(width)
    if image > edge { edge = image }
  }
}

const fold_lanes = 32

// An edge is only ever merged with its own image.
spec fn is_fold_of(folded: u64, word: u64, width: Rows) -> Bool {
  if is_in_whole_columns(word, width) { folded == max(word, flip_word(word, width)) }
}

simd fn fold_words(edit edges: [u64], width: Rows) {
  claim every i in 0..edges.size { is_fold_of(edges[i], (old edges)[i], width) }

  tops = column_tops(width)
  for block in 0..edges.size / fold_lanes {
    invariant every i in 0..block * fold_lanes { is_fold_of(edges[i], (old edges)[i], width) }
    invariant every i in block * fold_lanes..edges.size { edges[i] == (old edges)[i] }

    fold_block(edit edges.chunk(block, fold_lanes), tops, width)
  }

  fold_each(edit edges.last_items(edges.size % fold_lanes), width)
}

spec fn is_row(cells: u64, row: Int, width: Rows) -> Bool {
  every cell in 0..64 { covers(cells, cell) == (cell % width == row) }
}

inline fn column_tops(width: Rows) -> u64 {
  claim is_row(result, 0, width)

  var tops: u64 = 0, top = 0
  spec var column = 0
  while top < word_bits {
    invariant 0 <= top < 128 and top == column * width

    tops = with_cell(tops, top)
    top += width
    spec column += 1
  }

  tops
}

inline fn fold_block(edit edges: [u64], tops: u64, width: Rows) {
  require edges.size == fold_lanes
  proved require is_row(tops, 0, width)
  claim every k in 0..fold_lanes { is_fold_of(edges[k], (old edges)[k], width) }

  var words = [u64(0); fold_lanes]
  for k in 0..fold_lanes { words[k] = edges[k] }
  images = images_of(words, tops, width)
  prove every k in 0..fold_lanes {
    if is_in_whole_columns(words[k], width) { images[k] == flip_word(words[k], width) }
  } by {
    has_one_image(words[k], images[k], width)
  }

  for k in 0..fold_lanes { edges[k] = max(words[k], images[k]) }
}

// Vectors can't reverse their bits, so this swaps each pair of rows in all the columns at once.
inline fn images_of(words: [u64; fold_lanes], tops: u64, width: Rows) -> [u64; fold_lanes] {
  proved require is_row(tops, 0, width)
  claim every k in 0..fold_lanes {
    every cell in 0..64 {
      covers(result[k], cell) == covers(words[k], opposite(cell, width))
    }
  }

  var images = [u64(0); fold_lanes]
  for row in 0..(width + 1) / 2 {
    invariant every k in 0..fold_lanes {
      every cell in 0..64 {
        covers(images[k], cell)
          == (not row <= cell % width < width - row and covers(words[k], opposite(cell, width)))
      }
    }

    upper = farther(tops, row)
    prove every cell in 0..64 { covers(upper, cell) == (cell % width == row) }

    for k in 0..fold_lanes {
      images[k] = either(images[k], swap_rows(words[k], upper, row, width))
    }
  }

  images
}

// Returns one row and the opposite one, in each other's places.
inline fn swap_rows(word: u64, upper: u64, row: Int, width: Rows) -> u64 {
  require 0 <= row < (width + 1) / 2
  proved require is_row(upper, row, width)
  claim every cell in 0..64 {
    covers(result, cell)
      == ((cell % width == row or cell % width == width - 1 - row)
        and covers(word, opposite(cell, width)))
  }

  gap = width - 1 - 2 * row
  prove every cell in 0..64 {
    covers(upper, cell - gap) == (cell % width == width - 1 - row)
  }

  either(farther(both(word, upper), gap), both(nearer(word, gap), upper))
}

// Flips a word that's in whole columns. It goes by rows or by columns, whichever are fewer.
inline fn flip_columns(word: u64, tops: u64, width: Rows) -> u64 {
  proved require is_row(tops, 0, width)

  if width * width > word_bits { return flip_word(word, width) }
  var image: u64 = 0
  for row in 0..(width + 1) / 2 {
    upper = farther(tops, row)
    image = either(image, swap_rows(word, upper, row, width))
  }

  image
}

pub inline fn mix(word: u64) -> u64 { (word ^ (word >> 29)) *% 0x9e37_79b9_7f4a_7c15 }

inline fn word_after(edge: u64, tile: u64) -> u64 {
  // Each cell ahead comes one closer, and is covered just if the edge or the tile covered it.
  claim every distance in 0..64 {
    covers(result, distance) == (covers(edge, distance + 1) or covers(tile, distance + 1))
  } by bits

  (edge | tile) <<% 1
}

// An edge of any span. The nearest cells are in the first word. The first few words are kept in
// place, so that only a very long edge has to allocate.
pub type WideEdge { near: [u64; near_words], far: List<u64> }

const near_words = 4

pub WideEdge is Ordered

inline fn WideEdge.size(self) -> Size { near_words + @far.size }

// The cells beyond the span aren't covered.
inline fn WideEdge.word(self, i: Size) -> u64 {
  if i < near_words { @near[i] } else { @far.get(i - near_words) else 0 }
}

// Returns the bits for 64 cells from this distance on.
inline fn WideEdge.word_from(self, distance: Size) -> u64 {
  at = distance / word_bits
  shift = distance % word_bits
  (@word(at) <<% shift) | (@word(at + 1) >> 1 >> (63 - shift))
}

inline fn WideEdge.of_words(size: Size, word: fn(Size) -> u64) -> WideEdge {
  var near = [u64(0); near_words], far = List<u64>()
  for i in 0..near_words { near[i] = word(i) }
  if size > near_words {
    far = List.filled_by(size - near_words, i => word(near_words + i))
  }

  WideEdge { near, far }
}

inline fn WideEdge.cover(edit self, i: Size, bits: u64) {
  if i < near_words { @near[i] |= bits } else { @far[i - near_words] |= bits }
}

pub WideEdge is Edge {
  fn covering(distances: [Int], span: Int) -> WideEdge {
    var edge = WideEdge.of_words(span.ceil_div(word_bits), _ => 0)
    for distance in distances {
      edge.cover(distance / word_bits, top_bit >> (distance % word_bits))
    }

    edge
  }

  fn with_tally(self, words: [u64]) -> WideEdge {
    if words.is_empty() { self } else { panic("a plain edge has no tally") }
  }

  fn tally_word(self, _at: Size) -> u64 { panic("a plain edge has no tally") }

  fn nearest(self) -> u64 { @near[0] }

  fn overlaps(self, tile: WideEdge) -> Bool {
    (@near[0] & tile.near[0]) != 0 or @overlaps_far(tile)
  }

  fn overlaps_far(self, tile: WideEdge) -> Bool {
    for i in 1..@size() {
      if (@word(i) & tile.word(i)) != 0 { return true }
    }

    false
  }

  fn after(self, tile: WideEdge) -> WideEdge {
    WideEdge.of_words(
      @size(),
      i => ((@word(i) | tile.word(i)) <<% 1) | ((@word(i + 1) | tile.word(i + 1)) >> 63),
    )
  }

  fn covered_run(self) -> Size {
    for i in 0..@size() {
      if ~@word(i) != 0 { return i * word_bits + (~@word(i)).leading_zeros() }
    }

    @size() * word_bits
  }

  fn skip(self, cells: Size) -> WideEdge {
    WideEdge.of_words(@size(), i => @word_from(cells + i * word_bits))
  }

  fn is_within(self, other: WideEdge) -> Bool {
    for i in 0..@size() {
      if (@word(i) & ~other.word(i)) != 0 { return false }
    }

    true
  }

  fn area(self) -> Size {
    @near.sum(word => word.count_ones()) + @far.sum(word => word.count_ones())
  }

  fn flipped(self, width: Rows) -> WideEdge {
    var image = WideEdge.of_words(@size(), _ => 0)

    // It takes as many columns at a time as fit in a word.
    cells = word_bits / width * width
    tops = column_tops(width)
    for top in 0..@size() * word_bits by cells {
      columns = @word_from(top) >> (word_bits - cells) <<% (word_bits - cells)
      if columns == 0 { continue }
      turned = flip_columns(columns, tops, width)
      (at, shift) = (top / word_bits, top % word_bits)
      image.cover(at, turned >> shift)
      if shift > 0 and at + 1 < @size() { image.cover(at + 1, turned <<% (word_bits - shift)) }
    }

    image
  }

  fn fold_all(edit edges: [WideEdge], width: Rows) { fold_each(edit edges, width) }

  fn digest(self) -> u64 {
    var mixed: u64 = 0
    for word in @near { mixed = mix(mixed ^ word) }
    for word in @far { mixed = mix(mixed ^ word) }
    mixed
  }
}

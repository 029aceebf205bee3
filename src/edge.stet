// The ragged edge of the placed tiles, as a bitmask.
//
// The sweep visits the cells down each column in turn, and all the cells behind it are covered. An
// edge says which cells ahead are covered too. Its top bit is the sweep's own cell, the bit below
// is the next cell, and so on. A tile that's anchored at the sweep's cell is a mask of the same
// kind. If shapes are limited, an edge also has a tally (src/tallied.stet).
import ./cell_mask { covers, with_cell }
import ./folding { column_tops, flip_columns, flip_word, fold_each, fold_words }

pub trait Edge: Ordered + Equal + Key + Copy + Owned {
  // Returns the edge that covers the cells at these distances ahead, which are all below `span`.
  // Edges that are used together need the same span, and as many words in their tallies.
  covering(distances: [Int], span: Int) -> Self

  // A plain edge's tally has no words.
  with_tally(self, words: [u64]) -> Self
  tally_word(self, at: Size) -> u64

  // Returns the bits for the nearest 64 cells.
  nearest(self) -> u64

  // A tile that would pass a limit counts as overlapping.
  overlaps(self, tile: Self) -> Bool

  // The same, if they're known not to overlap in the nearest 64 cells.
  overlaps_far(self, tile: Self) -> Bool

  // Places a tile that doesn't overlap, and moves on by one cell.
  after(self, tile: Self) -> Self

  // Returns how many cells in a row are covered, from the sweep's own cell on.
  covered_run(self) -> Size

  // Moves on by any number of cells.
  skip(self, cells: Size) -> Self

  // Returns true if the other edge covers every cell that this one does.
  is_within(self, other: Self) -> Bool

  // Returns how many cells it covers.
  area(self) -> Size

  // Turns each column upside down. The sweep has to be at the top of one. Each column that
  // the edge touches has to fit in the span.
  flipped(self, width: Rows) -> Self

  // Replaces each edge with its flipped image, if that's greater.
  fold_all(edit edges: [Self], width: Rows)

  // Its top bits are the best mixed.
  digest(self) -> u64
}

// Returns true if no tile sticks out.
pub inline fn is_flat<E: Edge>(edge: E) -> Bool { edge.nearest() == 0 and edge.area() == 0 }

// Nearly every problem that can be counted at all fits in one word.
pub const word_bits = 64

// The height of a column that fits in a word.
pub type Rows = Int where 1 <= it <= word_bits

pub const top_bit: u64 = 1 << 63

u64 is Edge {
  fn covering(distances: [Int], _span: Int) -> u64 {
    var bits: u64 = 0
    for distance in distances { bits = with_cell(bits, distance) }
    bits
  }

  fn with_tally(self, words: [u64]) -> u64 {
    if words.is_empty() { self } else { panic("a plain edge has no tally") }
  }

  fn tally_word(self, _at: Size) -> u64 { panic("a plain edge has no tally") }

  inline fn nearest(self) -> u64 { self }
  inline fn overlaps(self, tile: u64) -> Bool { (self & tile) != 0 }
  inline fn overlaps_far(self, _tile: u64) -> Bool { false }
  inline fn after(self, tile: u64) -> u64 { word_after(self, tile) }
  inline fn covered_run(self) -> Size { (~self).leading_zeros() }

  inline fn skip(self, cells: Size) -> u64 {
    if cells < word_bits { self <<% cells } else { 0 }
  }

  inline fn is_within(self, other: u64) -> Bool { (self & ~other) == 0 }
  inline fn area(self) -> Size { @count_ones() }
  inline fn flipped(self, width: Rows) -> u64 { flip_word(self, width) }
  fn fold_all(edit edges: [u64], width: Rows) { fold_words(edit edges, width) }
  inline fn digest(self) -> u64 { mix(self) }
}

inline fn word_after(edge: u64, tile: u64) -> u64 {
  // Each cell ahead comes one closer, and is covered just if the edge or the tile covered it.
  claim every distance in 0..64 {
    covers(result, distance) == (covers(edge, distance + 1) or covers(tile, distance + 1))
  } by bits

  (edge | tile) <<% 1
}

pub inline fn mix(word: u64) -> u64 { (word ^ (word >> 29)) *% 0x9e37_79b9_7f4a_7c15 }

// An edge of any span. The nearest cells are in the first word. The first few words are kept in
// place, so that only a very long edge has to allocate.
pub type WideEdge { near: [u64; near_words], far: List<u64> }

const near_words = 4

pub WideEdge is Ordered

inline fn WideEdge.size(self) -> Size { near_words + @far.size }

// The cells beyond the span aren't covered.
inline fn WideEdge.word(self, i: Size) -> u64 {
  if i < near_words { @near[i] } else { @far.get(i - near_words) else 0 }
}

// Returns the bits for 64 cells from this distance on.
inline fn WideEdge.word_from(self, distance: Size) -> u64 {
  at = distance / word_bits
  shift = distance % word_bits
  (@word(at) <<% shift) | (@word(at + 1) >> 1 >> (63 - shift))
}

inline fn WideEdge.of_words(size: Size, word: fn(Size) -> u64) -> WideEdge {
  var near = [u64(0); near_words], far = List<u64>()
  for i in 0..near_words { near[i] = word(i) }
  if size > near_words {
    far = List.filled_by(size - near_words, i => word(near_words + i))
  }

  WideEdge { near, far }
}

inline fn WideEdge.cover(edit self, i: Size, bits: u64) {
  if i < near_words { @near[i] |= bits } else { @far[i - near_words] |= bits }
}

pub WideEdge is Edge {
  fn covering(distances: [Int], span: Int) -> WideEdge {
    var edge = WideEdge.of_words(span.ceil_div(word_bits), _ => 0)
    for distance in distances {
      edge.cover(distance / word_bits, top_bit >> (distance % word_bits))
    }

    edge
  }

  fn with_tally(self, words: [u64]) -> WideEdge {
    if words.is_empty() { self } else { panic("a plain edge has no tally") }
  }

  fn tally_word(self, _at: Size) -> u64 { panic("a plain edge has no tally") }

  fn nearest(self) -> u64 { @near[0] }

  fn overlaps(self, tile: WideEdge) -> Bool {
    (@near[0] & tile.near[0]) != 0 or @overlaps_far(tile)
  }

  fn overlaps_far(self, tile: WideEdge) -> Bool {
    for i in 1..@size() {
      if (@word(i) & tile.word(i)) != 0 { return true }
    }

    false
  }

  fn after(self, tile: WideEdge) -> WideEdge {
    WideEdge.of_words(
      @size(),
      i => ((@word(i) | tile.word(i)) <<% 1) | ((@word(i + 1) | tile.word(i + 1)) >> 63),
    )
  }

  fn covered_run(self) -> Size {
    for i in 0..@size() {
      if ~@word(i) != 0 { return i * word_bits + (~@word(i)).leading_zeros() }
    }

    @size() * word_bits
  }

  fn skip(self, cells: Size) -> WideEdge {
    WideEdge.of_words(@size(), i => @word_from(cells + i * word_bits))
  }

  fn is_within(self, other: WideEdge) -> Bool {
    for i in 0..@size() {
      if (@word(i) & ~other.word(i)) != 0 { return false }
    }

    true
  }

  fn area(self) -> Size {
    @near.sum(word => word.count_ones()) + @far.sum(word => word.count_ones())
  }

  fn flipped(self, width: Rows) -> WideEdge {
    var image = WideEdge.of_words(@size(), _ => 0)

    // It takes as many columns at a time as fit in a word.
    cells = word_bits / width * width
    tops = column_tops(width)
    for top in 0..@size() * word_bits by cells {
      columns = @word_from(top) >> (word_bits - cells) <<% (word_bits - cells)
      if columns == 0 { continue }
      turned = flip_columns(columns, tops, width)
      (at, shift) = (top / word_bits, top % word_bits)
      image.cover(at, turned >> shift)
      if shift > 0 and at + 1 < @size() { image.cover(at + 1, turned <<% (word_bits - shift)) }
    }

    image
  }

  fn fold_all(edit edges: [WideEdge], width: Rows) { fold_each(edit edges, width) }

  fn digest(self) -> u64 {
    var mixed: u64 = 0
    for word in @near { mixed = mix(mixed ^ word) }
    for word in @far { mixed = mix(mixed ^ word) }
    mixed
  }
}

// The ragged edge of the placed tiles, as a bitmask.
//
// The sweep visits the cells down each column in turn, and all the cells behind it are covered. An
// edge says which cells ahead are covered too. Its top bit is the sweep's own cell, the bit below
// is the next cell, and so on. A tile that's anchored at the sweep's cell is a mask of the same
// kind.
//
// With the bits in this order, a sorted list of edges has the open ones first, and placing one tile
// on each of them gives a sorted list again. That lets the sweep merge equal edges without hashing.

pub trait Edge: Ordered + Equal + Key + Copy + Owned {
  // Returns the edge that covers the cells at these distances ahead, which are all below `span`.
  // Edges that are used together need the same span.
  covering(distances: [Int], span: Int) -> Self

  // Returns the bits for the nearest 64 cells.
  nearest(self) -> u64

  // Returns true if the sweep's own cell isn't covered yet.
  is_open(self) -> Bool
  overlaps(self, tile: Self) -> Bool

  // Places a tile that doesn't overlap, and moves on by one cell.
  after(self, tile: Self) -> Self

  // Returns how many cells in a row are covered, from the sweep's own cell on.
  covered_run(self) -> Size

  // Moves on by any number of cells.
  skip(self, cells: Size) -> Self

  // Returns true if the other edge covers every cell that this one does.
  is_within(self, other: Self) -> Bool

  // Returns how many cells it covers.
  area(self) -> Size

  // Its top bits are the best mixed.
  digest(self) -> u64

  // The same as `self.after(tile) < next` if the tile doesn't overlap. But it goes from true to
  // false just once along sorted open edges, or along sorted covered ones, even if the tile
  // overlaps some of them, so it suits a binary search.
  lands_before(self, tile: Self, next: Self) -> Bool
}

// Nearly every problem that can be counted at all fits in one word.
pub const word_bits = 64

pub const top_bit: u64 = 1 << 63

u64 is Edge {
  fn covering(distances: [Int], _span: Int) -> u64 {
    var bits: u64 = 0
    for distance in distances { bits |= top_bit >> distance }
    bits
  }

  inline fn nearest(self) -> u64 { self }
  inline fn is_open(self) -> Bool { self < top_bit }
  inline fn overlaps(self, tile: u64) -> Bool { (self & tile) != 0 }
  inline fn after(self, tile: u64) -> u64 { word_after(self, tile) }
  inline fn covered_run(self) -> Size { (~self).leading_zeros() }

  inline fn skip(self, cells: Size) -> u64 {
    if cells < word_bits { self <<% cells } else { 0 }
  }

  inline fn is_within(self, other: u64) -> Bool { (self & ~other) == 0 }
  inline fn area(self) -> Size { @count_ones() }
  inline fn digest(self) -> u64 { mix(self) }
  inline fn lands_before(self, tile: u64, next: u64) -> Bool { word_lands_before(self, tile, next) }
}

pub inline fn mix(word: u64) -> u64 { (word ^ (word >> 29)) *% 0x9e37_79b9_7f4a_7c15 }

inline fn word_after(edge: u64, tile: u64) -> u64 {
  // Each cell ahead comes one closer, and is covered just if the edge or the tile covered it.
  claim every distance in 0..64 {
    covers(result, distance) == (covers(edge, distance + 1) or covers(tile, distance + 1))
  } by bits

  (edge | tile) <<% 1
}

// Adding is the same as placing where there's no overlap, and it keeps the order where there is.
inline fn word_lands_before(edge: u64, tile: u64, next: u64) -> Bool {
  claim if (edge & tile) == 0 and (next & 1) == 0 {
    result == (word_after(edge, tile) < next)
  } by bits

  (edge & ~top_bit) + (tile & ~top_bit) < next >> 1
}

spec fn covers(bits: u64, distance: Int) -> Bool {
  0 <= distance < 64 and (bits >> (63 - distance)) & 1 == 1
}

// An edge of any span. The nearest cells are in the first word.
pub type WideEdge { words: List<u64> }

pub WideEdge is Ordered

pub WideEdge is Edge {
  fn covering(distances: [Int], span: Int) -> WideEdge {
    var words = List.filled(span.ceil_div(word_bits), u64(0))
    for distance in distances {
      words[distance / word_bits] |= top_bit >> (distance % word_bits)
    }

    WideEdge { words }
  }

  fn nearest(self) -> u64 { @words[0] }
  fn is_open(self) -> Bool { @words[0] < top_bit }

  fn overlaps(self, tile: WideEdge) -> Bool {
    for i, word in @words {
      if (word & tile.words[i]) != 0 { return true }
    }

    false
  }

  fn after(self, tile: WideEdge) -> WideEdge { @add_and_shift(tile).0 }

  fn covered_run(self) -> Size {
    for i, word in @words {
      if ~word != 0 { return i * word_bits + (~word).leading_zeros() }
    }

    @words.size * word_bits
  }

  fn skip(self, cells: Size) -> WideEdge {
    WideEdge { words: List.filled_by(@words.size, i => @word_from(cells + i * word_bits)) }
  }

  fn is_within(self, other: WideEdge) -> Bool {
    for i, word in @words {
      if (word & ~other.words[i]) != 0 { return false }
    }

    true
  }

  fn area(self) -> Size { @words.sum(word => word.count_ones()) }

  fn digest(self) -> u64 {
    var mixed: u64 = 0
    for word in @words { mixed = mix(mixed ^ word) }
    mixed
  }

  fn lands_before(self, tile: WideEdge, next: WideEdge) -> Bool {
    (landing, has_overflowed) = @add_and_shift(tile)
    not has_overflowed and landing < next
  }
}

// Returns the bits for 64 cells from this distance on. The cells beyond the span aren't covered.
inline fn WideEdge.word_from(self, distance: Size) -> u64 {
  at = distance / word_bits
  shift = distance % word_bits
  ((@words.get(at) else 0) <<% shift) | ((@words.get(at + 1) else 0) >> 1 >> (63 - shift))
}

// Shifts both masks on by one cell and adds them. Also returns whether the sum overflowed.
fn WideEdge.add_and_shift(self, tile: WideEdge) -> (WideEdge, Bool) {
  var words = List.filled(@words.size, u64(0)), carry: i128 = 0
  for i in reverse 0..words.size {
    sum = carry + shifted_word(@words, i) + shifted_word(tile.words, i)
    words[i] = u64.wrap(sum)
    carry = sum >> word_bits
  }

  (WideEdge { words }, carry != 0)
}

inline fn shifted_word(words: [u64], i: Int) -> u64 {
  (words[i] <<% 1) | (if i + 1 < words.size { words[i + 1] >> 63 } else { 0 })
}

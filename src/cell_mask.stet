// A word as a set of 64 cells, with the nearest in its top bit.
import ./edge { top_bit, word_bits }

pub spec fn covers(bits: u64, distance: Int) -> Bool {
  0 <= distance < 64 and (bits >> (63 - distance)) & 1 == 1
}

pub inline fn with_cell(bits: u64, distance: Int) -> u64 {
  require 0 <= distance < word_bits
  claim every cell in 0..64 {
    covers(result, cell) == (cell == distance or covers(bits, cell))
  } by bits

  bits | (top_bit >> distance)
}

pub inline fn either(cells: u64, others: u64) -> u64 {
  claim every cell in 0..64 {
    covers(result, cell) == (covers(cells, cell) or covers(others, cell))
  } by bits

  cells | others
}

pub inline fn both(cells: u64, others: u64) -> u64 {
  claim every cell in 0..64 {
    covers(result, cell) == (covers(cells, cell) and covers(others, cell))
  } by bits

  cells & others
}

pub inline fn without(cells: u64, others: u64) -> u64 {
  claim every cell in 0..64 {
    covers(result, cell) == (covers(cells, cell) and not covers(others, cell))
  } by bits

  cells & ~others
}

pub inline fn nearer(cells: u64, distance: Int) -> u64 {
  require 0 <= distance < word_bits
  claim every cell in 0..64 { covers(result, cell) == covers(cells, cell + distance) } by bits

  cells <<% distance
}

pub inline fn farther(cells: u64, distance: Int) -> u64 {
  require 0 <= distance < word_bits
  claim every cell in 0..64 { covers(result, cell) == covers(cells, cell - distance) } by bits

  cells >> distance
}

pub inline fn reversed(word: u64) -> u64 {
  claim every cell in 0..64 { covers(result, cell) == covers(word, 63 - cell) } by bits

  word.reverse_bits()
}

pub proof fn covers_a_cell(cells: u64) {
  claim cells == 0 or any cell in 0..64 { covers(cells, cell) } by bits
}

pub proof fn same_cells_are_equal(a: u64, b: u64) {
  claim if every cell in 0..64 { covers(a, cell) == covers(b, cell) } { a == b } by bits
}

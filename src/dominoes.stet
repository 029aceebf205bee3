// Dominoes on a wide board with no holes reach every edge that's balanced between the colors of a
// chessboard. So the edges needn't be stored or hashed: a bitmask says where its count is.
//
// Put a bead on each dark cell of the column that's open, and on each light one that's covered.
// Every edge then has the same number of beads. Flat dominoes leave the beads where they are for
// the next column, and an upright one moves a bead from a dark cell to a light one beside it.
//
// The edges with so many beads in the top half make a block, with a row for each bitmask of that
// half and a column for each bitmask of the other. A move in the rows' half adds rows to rows. Then
// the block is transposed, and the same goes for the other half.
import big { Nat }
import parallel
import ./band { LimbBits, Pass, Row, have_room, largest_limb }
import ./bands { Bands }
import ./counts
import ./puzzle { Puzzle }

// Returns true if this is the fastest way to sweep so many columns. A circuit wins if it fits in a
// core's cache and has time to pay for itself. No machine has the memory for more than 40 rows.
pub fn suits(puzzle: Puzzle, columns: Int) -> Bool {
  least_width = if columns <= 200 { 12 } else { 20 }
  least_width <= puzzle.board.width <= 40
    and puzzle.board.holes.is_empty()
    and puzzle.usable_tiles().map(tile => tile.cells.size) == [2, 2]
    and puzzle.binding_quotas().is_empty()
}

pub type Width = Int where 2 <= it <= 40

// Reports the total for each length from 1 on, a few at a time.
pub fn each_total<F>(width: Width, length: Size, report: fn([Nat]) fails F) {
  passes = passes_for(width)
  var ways = start(passes[0])
  ways.run(
    passes,
    0,
    length,
    :first_counts(1),
    (take passed) => report(passed.map(after => after.get(0))),
  )
}

// Sweeps half of the board. The rest is a mirror image of so many columns, with the same edge.
pub fn total(width: Width, length: Size) -> Nat {
  if width * length % 2 == 1 { return Nat.zero() }

  passes = passes_for(width)
  blocks = passes[0].blocks
  var left = start(passes[0])
  left.run(passes, 0, length / 2, :nothing, (take _) => {})
  if length % 2 == 0 {
    return counts.sum(
      blocks.map(block => left.sum_products(block.start, left, block.start, block.size()))
    )
  }

  // After one more column the halves have changed places, which is the same as turning it over.
  var right = copy left
  right.run(passes, length / 2, 1, :nothing, (take _) => {})
  counts.sum(
    List.filled_by(
      blocks.size,
      i => left.sum_products(
        blocks[i].start,
        right,
        blocks[blocks.size - 1 - i].start,
        blocks[i].size(),
      ),
    )
  )
}

fn start(first: DominoPass) -> Bands {
  Bands.unit(
    first.size,
    first.flat_entry else panic("the first column can be flat"),
    first.limb_bits,
  )
}

// Rows and columns are padded to a multiple of this, which is the side of a vector's square.
const side = 8

// Adds the counts in one range of slots to those in another.
data Span { from: Size, to: Size, size: Size }

// The spans are within the block, before and after it's transposed.
data Block { start: Size, rows: Size, columns: Size, before: List<Span>, after: List<Span> }

fn Block.size(self) -> Size { @rows * @columns }

// Crosses one column. Slot 0 gets a copy of the flat edge's count, and the blocks start at `side`.
type DominoPass {
  across: List<Span>,  // The moves from one half to the other.
  blocks: List<Block>,
  size: Size,
  flat_entry: Size?,
  flat_exit: Size? = none,
  limb_bits: LimbBits,
}

// Half of a column. Its bits go from the board's side to its middle.
data Half { cells: Size, is_side_dark: Bool }

fn Half.is_dark(self, cell: Int) -> Bool { (cell % 2 == 0) == @is_side_dark }

// Returns the number of dark cells, and where their bitmask comes among those with as many bits.
fn Half.flat(self) -> (Size, Size) {
  var beads = 0, rank = 0
  for cell in 0..@cells {
    if not @is_dark(cell) { continue }
    beads += 1
    rank += choose(cell, beads)
  }

  (beads, rank)
}

// The first is for the even columns, where a block's rows are for the top half.
fn passes_for(width: Width) -> List<DominoPass> {
  var passes = List.filled_by(2, parity => DominoPass(width, parity == 1))
  passes[0].flat_exit = passes[1].flat_entry
  passes[1].flat_exit = passes[0].flat_entry
  passes
}

fn DominoPass.new(width: Width, is_odd: Bool) -> DominoPass {
  beads = width / 2
  top = Half { cells: width / 2, is_side_dark: is_odd }
  bottom = Half { cells: width - top.cells, is_side_dark: is_odd == (width % 2 == 1) }
  (near, far) = if is_odd { (bottom, top) } else { (top, bottom) }
  near_beads = List.filled_by(beads + 1, in_top => if is_odd { beads - in_top } else { in_top })

  var blocks = List<Block>(), size = side, flat_entry: Size? = none
  for here in near_beads {
    var block = Block {
      start: size,
      rows: choose(near.cells, here).round_up(side),
      columns: choose(far.cells, beads - here).round_up(side),
      before: [],
      after: [],
    }

    add_moves(edit block.before, near, here, 0, block.columns)
    add_moves(edit block.after, far, beads - here, 0, block.rows)
    if near.flat().0 == here and far.flat().0 == beads - here {
      flat_entry = size + near.flat().1 * block.columns + far.flat().1
    }

    size += block.size()
    blocks.push(block)
  }

  // The bitmasks with a bead in the middle come after those without one.
  var across = List<Span>()
  for i, here in near_beads {
    other = blocks[near_beads.find(here - 1) else continue]
    for row in 0..choose(near.cells - 1, here - 1) {
      on_near = blocks[i].start + (choose(near.cells - 1, here) + row) * blocks[i].columns
      on_far = other.start + row * other.columns + choose(far.cells - 1, beads - here + 1)
      across.push(
        span(on_near, on_far, choose(far.cells - 1, beads - here), near.is_dark(near.cells - 1))
      )
    }
  }

  // The ways to place upright dominoes in a column bound how much a count can grow.
  most_ways = List.filled_by(beads + 1, upright => choose(width - upright, upright)).sum()
  DominoPass { across, blocks, size, flat_entry, limb_bits: 63 - u64(most_ways).bit_width() }
}

// Adds the moves within a half, for rows of `stride` slots that begin at `start`. Their order
// doesn't matter, so it finishes each range of rows while that's in the cache.
fn add_moves(edit spans: List<Span>, half: Half, beads: Int, start: Size, stride: Size) {
  if not 0 < beads < half.cells { return }

  rest = Half { ..half, cells: half.cells - 1 }
  on_last = start + choose(rest.cells, beads) * stride
  on_next = start + choose(rest.cells - 1, beads) * stride
  spans.push(
    span(on_last, on_next, choose(rest.cells - 1, beads - 1) * stride, half.is_dark(rest.cells))
  )
  add_moves(edit spans, rest, beads, start, stride)
  add_moves(edit spans, rest, beads - 1, on_last, stride)
}

fn span(first: Size, second: Size, size: Size, is_first_dark: Bool) -> Span {
  if is_first_dark {
    Span { from: first, to: second, size }
  } else {
    Span { from: second, to: first, size }
  }
}

fn choose(n: Int, k: Int) -> Int {
  if not 0 <= k <= n { return 0 }

  var ways = 1
  for i in 0..k { ways = ways * (n - i) / (i + 1) }
  ways
}

DominoPass is Pass {
  fn entry_count(self) -> Size { @size }
  fn exit_count(self) -> Size { @size }
  fn slot_count(self) -> Size { @size }
  fn widest_row(self) -> Row { :one }

  fn run(self, edit table: [u64], row: Row, edit carries: [u32], limb_bits: LimbBits) {
    if row is not :one or table.size != @size { panic("the table has one limb for each slot") }
    add_spans(edit table, @across)
    bounds = @blocks.map(block => Int(block.start)) + [@size]
    parallel.parts(edit table, bounds, (i, edit slots) => @blocks[i].cross(edit slots))
    table[0] = if @flat_exit is some(slot) { table[slot] } else { 0 }
    parallel.each_index(@size.ceil_div(carry_chunk), i => {
      invariant have_room(table, min(i * carry_chunk, table.size), limb_bits)

      carry(
        edit table.chunk_up_to(i, carry_chunk),
        edit carries.chunk_up_to(i, carry_chunk),
        limb_bits,
      )
    })
  }
}

const carry_chunk = 1 << 16

fn Block.cross(self, edit slots: [u64]) {
  add_spans(edit slots, @before)
  if @rows == @columns {
    transpose_square(edit slots, @rows)
  } else {
    transpose(copy slots, edit slots, @rows, @columns)
  }

  add_spans(edit slots, @after)
}

// The limbs have room for these sums by the bound in `DominoPass.new`, which is only tested. So
// each addition keeps its test for overflow, which costs little while the loop waits for memory.
simd fn add_spans(edit table: [u64], spans: [Span]) {
  for each_span in spans {
    whole = each_span.size / side * side
    for i in 0..whole by side { add_vector(edit table, each_span.from + i, each_span.to + i) }
    for i in whole..each_span.size { table[each_span.to + i] += table[each_span.from + i] }
  }
}

inline fn add_vector(edit table: [u64], from: Size, to: Size) {
  claim every k in 0..side { table[to + k] == (old table)[to + k] + (old table)[from + k] }

  var sum = load(table, to)
  term = load(table, from)
  for k in 0..side { sum[k] = sum[k] + term[k] }
  store(edit table, to, sum)
}

type Vector = [u64; side]

inline fn load(table: [u64], at: Size) -> Vector {
  slots = table[at..at + side]
  var vector = [u64(0); side]
  for k in 0..side { vector[k] = slots[k] }
  vector
}

inline fn store(edit table: [u64], at: Size, vector: Vector) {
  edit slots = table[at..at + side]
  for k in 0..side { slots[k] = vector[k] }
}

simd fn transpose_square(edit slots: [u64], rows: Size) {
  for row in 0..rows by side {
    for column in 0..=row by side {
      below = load_turned(slots, row * rows + column, rows)
      above = load_turned(slots, column * rows + row, rows)
      for k in 0..side { store(edit slots, (column + k) * rows + row, below[k]) }
      for k in 0..side { store(edit slots, (row + k) * rows + column, above[k]) }
    }
  }
}

simd fn transpose(slots: [u64], edit turned: [u64], rows: Size, columns: Size) {
  for row in 0..rows by side {
    for column in 0..columns by side {
      square = load_turned(slots, row * columns + column, columns)
      for k in 0..side { store(edit turned, (column + k) * rows + row, square[k]) }
    }
  }
}

// Loads a square, and transposes it by three perfect shuffles.
inline fn load_turned(slots: [u64], at: Size, stride: Size) -> [Vector; side] {
  var square = [[u64(0); side]; side]
  for k in 0..side { square[k] = load(slots, at + k * stride) }
  shuffled(shuffled(shuffled(square)))
}

inline fn shuffled(square: [Vector; side]) -> [Vector; side] {
  var mixed = [[u64(0); side]; side]
  for row in 0..side {
    for k in 0..side {
      from = row % 2 * (side / 2) + k / 2
      mixed[row][k] = if k % 2 == 0 {
        square[row / 2][from]
      } else {
        square[row / 2 + side / 2][from]
      }
    }
  }

  mixed
}

simd fn carry(edit table: [u64], edit carries: [u32], limb_bits: LimbBits) {
  require carries.size == table.size, table.size % side == 0
  claim have_room(table, table.size, limb_bits)

  // Nothing is lost.
  claim every i in 0..table.size {
    table[i] + (carries[i] << limb_bits) == (old table)[i] + (old carries)[i]
  }

  for vector in 0..table.size / side {
    invariant have_room(table, vector * side, limb_bits)
    invariant every i in vector * side..table.size {
      table[i] == (old table)[i] and carries[i] == (old carries)[i]
    }

    at = vector * side
    limbs = load(table, at)
    edit own = carries[at..at + side]
    var carried = [u64(0); side]
    for k in 0..side { carried[k] = band.keep(limbs[k], u64(own[k]), limb_bits) }
    for k in 0..side { own[k] = u32(band.excess(limbs[k], limb_bits)) }
    store(edit table, at, carried)
  }
}

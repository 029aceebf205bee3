// A table of big integers, stored flat so that adding them allocates nothing.
part proofs/counts

import big { Nat, limbs_value, place_value }
import ./trellis { Link }

// Each count has `stride` limbs of 64 bits, with the lowest first.
pub type Counts { limbs: List<u64>, stride: Size } where stride > 0

pub fn Counts.new(values: [Nat]) -> Counts {
  stride = max(values.map(value => value.limbs.size).max() else 0, 1)
  var limbs = List.filled(values.size * stride, u64(0))
  for slot, value in values {
    limbs[slot * stride..][..value.limbs.size].copy_from(value.limbs)
  }

  Counts { limbs, stride }
}

pub spec fn Counts.value(self, slot: Int) -> Int {
  if slot < 0 or slot * @stride + @stride > @limbs.size { return 0 }
  limbs_value(@limbs[slot * @stride..slot * @stride + @stride])
}

pub fn Counts.get(self, slot: Int) -> Nat {
  claim result.value() == @value(slot)

  Nat.from_limbs(@limbs.chunk(slot, @stride))
}

pub fn Counts.size(self) -> Size { @limbs.size / @stride }

pub fn Counts.bytes(self) -> Int { 8 * @limbs.size }

// Returns `width` bits of a count, from the bit `from` up.
pub fn Counts.bits(self, slot: Int, from: Size, width: Size) -> u64 {
  limbs = @limbs.chunk(slot, @stride)
  (low, high) = (limbs.get(from / 64) else 0, limbs.get(from / 64 + 1) else 0)
  ((low >> (from % 64)) | (high <<% 1 <<% (63 - from % 64))) & ((u64(1) << width) - 1)
}

pub fn Counts.longest_bits(self) -> Int {
  for limb in reverse 0..@stride {
    var bits: u64 = 0
    for at in limb..@limbs.size by @stride { bits |= @limbs[at] }
    if bits != 0 { return 64 * limb + bits.bit_width() }
  }

  0
}

pub fn Counts.clear(edit self) {
  @limbs.clear()
  @stride = 1
}

// Gives each count at least this many limbs.
fn Counts.widen(edit self, stride: Size) {
  if stride <= @stride { return }
  (size, narrow) = (@size(), @stride)
  @limbs.grow_to(size * stride, 0)
  @stride = stride
  for slot in reverse 0..size {
    for i in reverse 0..stride {
      @limbs[slot * stride + i] = if i < narrow { @limbs[slot * narrow + i] } else { 0 }
    }
  }
}

// Adds the counts from a range of another table's slots, at the end.
pub fn Counts.add_range(edit self, source: Counts, start: Size, end: Size) {
  @widen(source.stride)
  if source.stride == @stride {
    @limbs.extend(source.limbs[start * source.stride..end * source.stride])
  } else {
    @add_picked(source, List.filled_by(end - start, i => u32(start + i)))
  }
}

// Adds the counts from some of another table's slots, at the end.
pub fn Counts.add_picked(edit self, source: Counts, slots: [u32]) {
  @widen(source.stride)
  wide = @stride
  @limbs.grow_by(slots.size * wide, 0)
  edit added = @limbs.last_items(slots.size * wide)
  unrolled(source.stride, stride => {
    for i, slot in slots {
      added[i * wide..][..stride].copy_from(source.limbs.chunk(slot, stride))
    }
  })
}

// Makes room to scatter another table's counts. The slots hold leftovers until they're written.
pub fn Counts.make_room_for(edit self, source: Counts) {
  @limbs.grow_to(source.limbs.size, 0)
  @stride = source.stride
}

// Copies another table's counts, from `first` on, to these slots.
pub fn Counts.scatter(edit self, source: Counts, first: Size, slots: [u32]) {
  require source.stride == @stride

  edit limbs = @limbs[..]
  unrolled(source.stride, stride => {
    counts = source.limbs[first * stride..][..slots.size * stride]
    for i, slot in slots { limbs.chunk(slot, stride).copy_from(counts.chunk(i, stride)) }
  })
}

// Gives each short stride its own copy of a loop.
inline fn unrolled(stride: Size, run: fn(Size)) {
  match stride {
    1 => run(1)
    2 => run(2)
    3 => run(3)
    4 => run(4)
    5 => run(5)
    6 => run(6)
    else => run(stride)
  }
}

// Takes these as the counts of a trellis's entries, and adds those of its other nodes.
pub fn Counts.follow(edit self, links: [Link], node_count: Size) {
  entry_count = @size()
  loop {
    @limbs.grow_to(node_count * @stride, 0)
    if add_along(edit @limbs, links, @stride) { return }
    @limbs.truncate(entry_count * @stride)
    @widen(@stride + 1 + @stride / 16)
  }
}

// Returns false if a count outgrew its limbs.
fn add_along(edit limbs: [u64], links: [Link], limb_count: Size) -> Bool {
  if limb_count >= long_stride { return add_long(edit limbs, links, limb_count) }

  var lost: u64 = 0
  unrolled(limb_count, stride => {
    for link in links {
      (from, to) = (link.source * stride, link.target * stride)
      var carry: u64 = 0
      for i in 0..stride {
        (limbs[to + i], carry) = add_limbs(limbs[to + i], limbs[from + i], carry)
      }

      lost |= carry
    }
  })

  lost == 0
}

const long_stride = 16

// A long count is much quicker to copy than to add, so the first link to each node copies it.
fn add_long(edit limbs: [u64], links: [Link], stride: Size) -> Bool {
  var is_reached = List.filled(limbs.size / stride, false)
  for link in links {
    (from, to) = (link.source * stride, link.target * stride)
    if not replace(edit is_reached[link.target], true) {
      limbs.copy_items(from, to, stride)
    } else if add_to(edit limbs[to..to + stride], limbs[..to], from) != 0 {
      return false
    }
  }

  true
}

// Adds the count whose limbs start at `from`, and returns the carry out of the last.
fn add_to(edit sum: [u64], earlier: [u64], from: Size) -> u64 {
  term = earlier[from..][..sum.size]
  var carry: u64 = 0
  for i in 0..sum.size { (sum[i], carry) = add_limbs(sum[i], term[i], carry) }
  carry
}

// Multiplies the counts at the two ends of each link, and adds up.
pub fn Counts.sum_products(self, links: [Link]) -> Nat {
  claim result.value() == links.sum(link => @value(link.source) * @value(link.target))

  var columns = List.filled(2 * @stride, i128(0))
  for link in links {
    add_product(
      edit columns,
      @limbs.chunk(link.source, @stride),
      @limbs.chunk(link.target, @stride),
    )
  }

  from_columns(columns)
}

// The first columns of a long multiplication, which are limbs that haven't carried yet.
pub spec fn columns_value(columns: [i128], count: Int) -> Int {
  decreases count

  if count <= 0 { return 0 }
  columns_value(columns, count - 1) + (columns.get(count - 1) else 0) * place_value(2 * count - 2)
}

inline fn add_product(edit columns: [i128], xs: [u64], ys: [u64]) {
  claim columns_value(columns, columns.size)
    == columns_value(old columns, columns.size) + limbs_value(xs) * limbs_value(ys)

  for i, x in xs {
    invariant columns_value(columns, columns.size)
      == columns_value(old columns, columns.size) + limbs_value(xs[..i]) * limbs_value(ys)

    spec before = columns_value(columns, columns.size)
    for j, y in ys {
      invariant columns_value(columns, columns.size)
        == before + place_value(2 * i) * x * limbs_value(ys[..j])

      add_to_column(edit columns, i + j, x *% y)
      add_to_column(edit columns, i + j + 1, x.mul_high(y))
      proof halves_in_place(x, y, i, j)
      proof big.prefix_value_step(ys, j)
    }
  }
}

inline fn add_to_column(edit columns: [i128], at: Int, word: u64) {
  claim columns_value(columns, columns.size)
    == columns_value(old columns, columns.size) + word * place_value(2 * at)

  columns[at] += word
}

pub fn from_columns(columns: [i128]) -> Nat {
  claim result.value() == columns_value(columns, columns.size)

  var limbs = List<u64>(), carry: i128 = 0
  for at, column in columns {
    invariant limbs.size == at
    invariant limbs_value(limbs) + carry * place_value(2 * at) == columns_value(columns, at)

    whole = column + carry
    carry = whole >> 64
    proof big.value_after_push(limbs, u64.wrap(whole))
    proof big.limb_place_value(at)
    limbs.push(u64.wrap(whole))
  }

  top = u64(carry)
  limbs.push(top)
  Nat.from_limbs(limbs)
}

pub fn sum(values: [Nat]) -> Nat {
  claim result.value() == values.sum(value => value.value())

  var total = Nat.zero()
  for value in values { total = total.add(value) }
  total
}

// An edge and its image have the same count, so what they have together is even.
pub fn half(pair: Nat) -> Nat {
  claim 2 * result.value() == pair.value()

  if pair.is_odd() { panic("an edge and its image have the same count") }
  pair.shr(1)
}

// Returns a limb of a sum, and the carry into the next.
inline fn add_limbs(a: u64, b: u64, carry: u64) -> (u64, u64) {
  claim result.0 + result.1 * (1 << 64) == a + b + carry

  whole = i128(a) + b + carry
  (u64.wrap(whole), u64(whole >> 64))
}

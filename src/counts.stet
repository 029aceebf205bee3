// A table of big integers, stored flat so that adding them allocates nothing.
import big { Nat }
import hint
import ./trellis { Link }

// Each count has `stride` limbs of 64 bits, with the lowest first.
pub type Counts { limbs: List<u64>, pub readonly stride: Size } where stride > 0

pub fn Counts.new(values: [Nat]) -> Counts {
  stride = max(values.map(value => value.limbs.size).max() else 0, 1)
  Counts { limbs: values.flat_map(value => value.low_limbs(stride)), stride }
}

pub fn Counts.get(self, slot: Int) -> Nat { Nat.from_limbs(@limbs.chunk(slot, @stride)) }

pub fn Counts.size(self) -> Size { @limbs.size / @stride }

// Returns `width` bits of a count, from the bit `from` up.
pub fn Counts.bits(self, slot: Int, from: Size, width: Size) -> u64 {
  limbs = @limbs.chunk(slot, @stride)
  (low, high) = (limbs.get(from / 64) else 0, limbs.get(from / 64 + 1) else 0)
  ((low >> (from % 64)) | (high <<% 1 <<% (63 - from % 64))) & ((u64(1) << width) - 1)
}

pub fn Counts.longest_bits(self) -> Int {
  for limb in reverse 0..@stride {
    var bits: u64 = 0
    for at in limb..@limbs.size by @stride { bits |= @limbs[at] }
    if bits != 0 { return 64 * limb + bits.bit_width() }
  }

  0
}

// There's room for some counts, before it has to allocate again.
pub fn Counts.empty(stride: Size, room: Size) -> Counts {
  var limbs = List<u64>()
  limbs.reserve_exact(room * stride)
  Counts { limbs, stride }
}

pub fn Counts.clear(edit self, stride: Size) {
  @limbs.clear()
  @stride = stride
}

pub fn Counts.widen(edit self, stride: Size) {
  require stride >= @stride

  if stride == @stride { return }
  var limbs = List.filled(@size() * stride, u64(0))
  for slot in 0..@size() {
    for i, limb in @limbs.chunk(slot, @stride) { limbs[slot * stride + i] = limb }
  }

  self = Counts { limbs, stride }
}

pub fn Counts.append(edit self, take more: Counts) {
  more.widen(@stride)
  @limbs.extend(more.limbs)
}

pub inline fn Counts.push_from(edit self, source: Counts, slot: Int) {
  require source.stride == @stride

  if @stride == 1 {
    @limbs.push(source.limbs[slot])
  } else {
    @limbs.extend(source.limbs.chunk(slot, source.stride))
  }
}

// Returns the counts in these slots.
pub fn Counts.picked(self, slots: [u32]) -> Counts {
  var limbs = List.filled(slots.size * @stride, u64(0))
  match @stride {
    1 => pick(edit limbs, @limbs, slots, 1)
    2 => pick(edit limbs, @limbs, slots, 2)
    else => pick(edit limbs, @limbs, slots, @stride)
  }

  Counts { limbs, stride: @stride }
}

inline fn pick(edit picked: [u64], limbs: [u64], slots: [u32], stride: Size) {
  for i, slot in slots { picked.chunk(i, stride).copy_from(limbs.chunk(slot, stride)) }
}

// Takes these as the counts of a trellis's entries, and adds those of its other nodes.
pub fn Counts.follow(edit self, links: [Link], node_count: Size) {
  entry_count = @size()
  loop {
    @limbs.grow_to(node_count * @stride, 0)
    if add_along(edit @limbs, links, @stride) { return }
    @limbs.truncate(entry_count * @stride)
    @widen(@stride + 1)
  }
}

// Returns false if a count outgrew its limbs. The short strides have their loops unrolled.
fn add_along(edit limbs: [u64], links: [Link], stride: Size) -> Bool {
  hint.no_inline()
  match stride {
    1 => add_each(edit limbs, links, 1)
    2 => add_each(edit limbs, links, 2)
    3 => add_each(edit limbs, links, 3)
    4 => add_each(edit limbs, links, 4)
    5 => add_each(edit limbs, links, 5)
    6 => add_each(edit limbs, links, 6)
    else => add_each(edit limbs, links, stride)
  }
}

inline fn add_each(edit limbs: [u64], links: [Link], stride: Size) -> Bool {
  var lost: u64 = 0
  for link in links {
    (from, to) = (link.source * stride, link.target * stride)
    var carry: u64 = 0
    for i in 0..stride {
      (limbs[to + i], carry) = add_limbs(limbs[to + i], limbs[from + i], carry)
    }

    lost |= carry
  }

  lost == 0
}

// Returns a limb of a sum, and the carry into the next.
inline fn add_limbs(a: u64, b: u64, carry: u64) -> (u64, u64) {
  claim result.0 + result.1 * (1 << 64) == a + b + carry

  sum = i128(a) + b + carry
  (u64.wrap(sum), u64(sum >> 64))
}

// A table of big integers, stored flat so that adding them allocates nothing.
import big { Nat }

// The position of a count in a table.
pub type Slot = u32

// A batch of additions. Sum i adds up the counts in the slots `terms[starts[i]..starts[i + 1]]`, of
// which there are at least two.
pub data Sums { starts: List<u32> = [0], terms: List<Slot> = [] }

pub fn Sums.count(self) -> Int { @starts.size - 1 }

pub inline fn Sums.terms_of(self, sum: Int) -> [Slot] { @terms[@starts[sum]..@starts[sum + 1]] }

// Ends a sum, whose terms are those that were pushed since the last one.
pub inline fn Sums.finish_sum(edit self) { @starts.push(u32(@terms.size)) }

// Returns how many bits longer than its longest term a sum can be.
pub fn Sums.growth_bits(self) -> Int {
  var most_terms: u32 = 1
  for i in 1..@starts.size { most_terms = max(most_terms, @starts[i] - @starts[i - 1]) }
  u64(most_terms - 1).bit_width()
}

// How many limbs one thread handles at a time.
const chunk_limbs = 1 << 14

// Each count has `stride` limbs of 64 bits, with the lowest first.
pub type Counts { limbs: List<u64>, stride: Size } where stride > 0

pub fn Counts.new(values: [Nat]) -> Counts {
  stride = max(values.map(value => value.limbs.size).max() else 0, 1)
  Counts { limbs: values.flat_map(value => value.low_limbs(stride)), stride }
}

pub fn Counts.get(self, slot: Int) -> Nat { Nat.from_limbs(@limbs.chunk(slot, @stride)) }

pub fn Counts.size(self) -> Size { @limbs.size / @stride }

// Returns `width` bits of a count, from the bit `from` up.
pub fn Counts.bits(self, slot: Int, from: Size, width: Size) -> u64 {
  limbs = @limbs.chunk(slot, @stride)
  (low, high) = (limbs.get(from / 64) else 0, limbs.get(from / 64 + 1) else 0)
  ((low >> (from % 64)) | (high <<% 1 <<% (63 - from % 64))) & ((u64(1) << width) - 1)
}

// Makes this a table of `size` counts that begins with `inputs`, and in which a count can be up to
// `headroom` bits longer than they are. The other slots hold leftovers until they're written.
pub fn Counts.load(edit self, inputs: Counts, size: Int, headroom: Int) {
  stride = max((inputs.longest_bits() + headroom).ceil_div(64), 1)
  kept = min(stride, inputs.stride)
  @stride = stride
  @limbs.grow_to(size * stride, 0)
  each_count(
    edit @limbs[..inputs.limbs.size / inputs.stride * stride],
    stride,
    (slot, edit count) => {
      count[..kept].copy_from(inputs.limbs.chunk(slot, inputs.stride)[..kept])
      count[kept..].fill(0)
    },
  )
}

pub fn Counts.longest_bits(self) -> Int {
  for limb in reverse 0..@stride {
    var bits: u64 = 0
    for at in limb..@limbs.size by @stride { bits |= @limbs[at] }
    if bits != 0 { return 64 * limb + bits.bit_width() }
  }

  0
}

// Writes the sums to the slots from `first` on. Their terms have to be in earlier slots.
pub fn Counts.write_sums(edit self, first: Int, sums: Sums) {
  stride = @stride
  @limbs.edit_split(first * stride, (edit earlier, edit later) => {
    write_each_sum(earlier, edit later[..sums.count() * stride], stride, sums)
  })
}

fn write_each_sum(earlier: [u64], edit totals: [u64], stride: Size, sums: Sums) {
  each_count(edit totals, stride, (sum, edit total) => {
    terms = sums.terms_of(sum)
    add(edit total, earlier.chunk(terms[0], stride), earlier.chunk(terms[1], stride))
    for term in terms[2..] { add_to(edit total, earlier.chunk(term, stride)) }
  })
}

// Replaces this table's counts with those in some slots of another.
pub fn Counts.gather(edit self, source: Counts, slots: [Slot]) {
  stride = source.stride
  @stride = stride
  @limbs.grow_to(slots.size * stride, 0)
  @limbs.truncate(slots.size * stride)
  each_count(edit @limbs, stride, (i, edit count) => {
    count.copy_from(source.limbs.chunk(slots[i], stride))
  })
}

// Calls `write` with each count's position and limbs, on all cores.
inline fn each_count(edit limbs: [u64], stride: Size, write: pure fn(Int, edit [u64])) {
  require stride > 0

  limbs.parallel_chunks(chunk_limbs.round_up(stride), (start, edit chunk) => {
    first = start / stride
    for i in 0..chunk.size / stride { write(first + i, edit chunk.chunk(i, stride)) }
  })
}

inline fn add(edit total: [u64], a: [u64], b: [u64]) {
  require a.size == total.size, b.size == total.size

  var carry: u64 = 0
  for i in 0..total.size { (total[i], carry) = add_limbs(a[i], b[i], carry) }
  if carry != 0 { panic("a count outgrew its headroom") }
}

inline fn add_to(edit total: [u64], term: [u64]) {
  require term.size == total.size

  var carry: u64 = 0
  for i in 0..total.size { (total[i], carry) = add_limbs(total[i], term[i], carry) }
  if carry != 0 { panic("a count outgrew its headroom") }
}

// Returns a limb of a sum, and the carry into the next.
inline fn add_limbs(a: u64, b: u64, carry: u64) -> (u64, u64) {
  claim result.0 + result.1 * (1 << 64) == a + b + carry

  sum = i128(a) + b + carry
  (u64.wrap(sum), u64(sum >> 64))
}

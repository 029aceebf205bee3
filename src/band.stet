// One row of limbs from every count, and the rule that leaves each limb room to be added to.

// How many limbs of one count are in a row, with the lowest first.
pub table Row | limbs: Size {
  one         | 1
  two         | 2
  four        | 4
  eight       | 8
  sixteen     | 16
}

// How many bits of a limb aren't spare. What's carried out of the others has to fit in a u32.
pub type LimbBits = Int where 32 <= it < 64

// A limb has its own bits, and what was carried into it.
pub inline fn largest_limb(limb_bits: LimbBits) -> u64 { u64.max_value() >> (63 - limb_bits) }

pub spec fn have_room(limbs: [u64], count: Int, limb_bits: LimbBits) -> Bool {
  count <= limbs.size and every i in 0..count { limbs[i] <= largest_limb(limb_bits) }
}

// Returns a sum's own bits, and the carry from the limb below.
pub inline fn keep(sum: u64, carry: u64, limb_bits: LimbBits) -> u64 {
  proved require carry <= u32.max_value()
  claim result <= largest_limb(limb_bits)
  claim result + (excess(sum, limb_bits) << limb_bits) == sum + carry

  add_exactly(sum & ((u64(1) << limb_bits) - 1), carry)
}

// Returns what a sum carries into the limb above.
pub inline fn excess(sum: u64, limb_bits: LimbBits) -> u64 {
  claim result <= u32.max_value()

  sum >> limb_bits
}

// It has no test for overflow, so every caller has to prove that there's none.
pub inline fn add_exactly(a: u64, b: u64) -> u64 {
  proved require a + b <= u64.max_value()
  claim result == a + b

  a +% b
}

// The additions that carry the counts across one column. The entries' counts start in the first
// slots of a table, and the exits' counts end up there.
pub trait Pass {
  entry_count(self) -> Size
  exit_count(self) -> Size
  slot_count(self) -> Size
  widest_row(self) -> Row

  // `carries` has what the same column carried out of the band below, and is replaced with what it
  // carries out of this one.
  pure run(self, edit table: [u64], row: Row, edit carries: [u32], limb_bits: LimbBits)
    proved require have_room(table, @entry_count() * row.limbs, limb_bits)
    claim have_room(table, @exit_count() * row.limbs, limb_bits)
}

// The first `live` limbs belong to counts, and the rest are scratch space.
pub type Band { pub readonly limbs: List<u64>, live: Size, limb_bits: LimbBits }
  claim have_room(@limbs, @live, @limb_bits)

pub fn Band.new(take limbs: List<u64>, limb_bits: LimbBits) -> Band {
  require limbs.all(limb => limb <= largest_limb(limb_bits))

  live = limbs.size
  Band { limbs, live, limb_bits }
}

pub fn Band.zeros(size: Size, limb_bits: LimbBits) -> Band {
  Band { limbs: List.filled(size, u64(0)), live: size, limb_bits }
}

// A band that can be read, but not taken across a column.
pub fn Band.for_report(take limbs: List<u64>, limb_bits: LimbBits) -> Band {
  Band { limbs, live: 0, limb_bits }
}

pub fn Band.extend(edit self, limbs: [u64]) { @limbs.extend(limbs) }

pub fn Band.grow_to(edit self, size: Size) {
  @limbs.reserve_exact(max(size - @limbs.size, 0))
  @limbs.grow_to(size, 0)
}

pub fn Band.truncate(edit self, size: Size) {
  @limbs.truncate(size)
  @live = min(@live, size)
}

pub inline fn Band.cross<P: Pass>(edit self, column: P, row: Row, edit carries: [u32]) {
  require column.entry_count() * row.limbs <= @live

  column.run(edit @limbs, row, edit carries, @limb_bits)
  @live = column.exit_count() * row.limbs
}

// Takes in the carries from the band below, after crossing a column without them.
pub fn Band.add_carries(edit self, row: Row, carries: [u32]) {
  largest = largest_limb(@limb_bits)
  @limbs[..carries.size * row.limbs].parallel_chunks(1 << 18, (start, edit limbs) => {
    add_to_lowest(edit limbs, row, carries[start / row.limbs..][..limbs.size / row.limbs], largest)
  })
}

fn add_to_lowest(edit limbs: [u64], row: Row, carries: [u32], largest: u64) {
  claim every i in 0..limbs.size { limbs[i] == (old limbs)[i] or limbs[i] <= largest }

  for i, carry in carries {
    edit limb = limbs[i * row.limbs]
    if limb > largest - carry { panic("a limb has room for one carry") }
    limb += carry
  }
}

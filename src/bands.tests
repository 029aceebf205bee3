import ./trellis { Link, Node }
import ./circuit

type Corner = Int where 0 <= it < 4
type Steps = Int where 0 <= it <= 150

// Each of four counts becomes the sum of one or more of the four.
data Mixing { firsts: [Corner; 4], others: List<(Corner, Corner)> }

fn Mixing.links(self) -> List<Link> {
  pairs = List.filled_by(4, to => (@firsts[to], Corner(to))) + @others
  pairs.map(((from, to)) => Link { source: Node(from), target: Node(4 + to) })
}

fn Mixing.circuit(self) -> circuit.Circuit {
  circuit.Circuit.compile(4, @links(), [4, 5, 6, 7], [0, 0, 0, 0, 1, 1, 1, 1])
    else panic("it's small")
}

fn Mixing.apply(self, values: [Nat]) -> List<Nat> {
  var sums = List.filled(4, Nat.zero())
  for link in @links() {
    sums[link.target - 4] = sums[link.target - 4].add(values[link.source])
  }

  sums
}

fn expect_plain_sums(mixings: [Mixing], take values: List<Nat>, steps: Steps) {
  circuits = mixings.map(mixing => mixing.circuit())
  limb_bits = circuits.map(column => column.limb_bits).min() else panic("there's a circuit")
  var bands = Bands(Counts(values), limb_bits), reported = List<Bands>()
  bands.run(
    circuits,
    1,
    steps,
    :all_counts,
    (take more) => reported.append(more),
    each(0, cached_limbs),
  )

  expect reported.size == steps
  for step, after in reported {
    values = mixings[(1 + step) % mixings.size].apply(values)
    expect List.filled_by(4, slot => after.get(slot)) == values
  }

  expect List.filled_by(4, slot => bands.counts().get(slot)) == values
}

// Numbers that are all ones make the longest runs of carries.
fn all_ones(bits: Size) -> Nat {
  Nat.from_u64(1).shl(bits).checked_sub(Nat.from_u64(1)) else panic("it's at least 1")
}

test "the pipeline agrees with the library's big integers" (
  mixings: [Mixing; 2],
  sizes: [u8; 4],
  steps: Steps,
) {
  expect_plain_sums(mixings, sizes.map(size => all_ones(7 * Int(size))), steps)
}

test "counts can swap places in a ring" {
  mixing = Mixing { firsts: each([1, 2, 3, 0], [1, 0, 3, 2], [1, 0, 0, 3]), others: [] }
  expect_plain_sums([mixing], [1, 70, 600, 2000].map(bits => all_ones(bits)), 9)
}

test "counts can grow by all that a limb can spare, into new bands" {
  mixing = Mixing {
    firsts: [0, 0, 0, 0],
    others: List.filled(each(253, 254, 255), (Corner(0), Corner(0))),
  }

  expect_plain_sums([mixing], List.filled(4, all_ones(880)), 150)
}

test "there's no circuit if a count can grow too fast" {
  doublings = each(30, 31, 70)
  links = List.filled_by(2 * doublings, i => Link { source: Node(i / 2), target: Node(i / 2 + 1) })
  compiled =
    circuit.Circuit.compile(1, links, [Node(doublings)], List.filled_by(doublings + 1, i => u32(i)))
  expect (compiled is none) == (doublings > 30)
}

// Each row has one limb.
fn single_limbs(values: [Nat], limb_bits: LimbBits) -> Bands {
  whole = Counts(values)
  tables = List.filled_by(whole.longest_bits().ceil_div(limb_bits), band => {
    Band(
      List.filled_by(values.size, slot => whole.bits(slot, band * limb_bits, limb_bits)),
      limb_bits,
    )
  })

  Bands { tables, size: values.size, row: :one, limb_bits }
}

test "two halves can be joined though one has more bands" (sizes: [u8; 5], limb_bits: LimbBits) {
  values = sizes.map(size => all_ones(size))
  (left, right) = (single_limbs(values[..2], limb_bits), single_limbs(values[2..], limb_bits))
  expect left.sum_products(0, right, 1, 2) == values[0].mul(values[3]).add(values[1].mul(values[4]))
}

test "a count is read exactly, even if each limb is as large as it can be" {
  (limb_bits, band_count) = (each(32..64), each(1..6))
  limb = min(band.largest_limb(limb_bits), (u64(1) << limb_bits) + u32.max_value())
  tables = List.filled(band_count, Band([limb], limb_bits))
  expect Bands { tables, size: 1, row: :one, limb_bits }.get(0)
    == counts.sum(List.filled_by(band_count, i => Nat.from_u64(limb).shl(i * limb_bits)))
}

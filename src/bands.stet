// Big counts in the form that circuits work on, and the pipeline that carries them along a board.
//
// A band is one row of limbs from every count. Bands only meet where one carries into the next, so
// each can stay in one core's cache for several columns, while the band above it is a few behind.
import big { Nat }
import ./circuit { Circuit, LimbBits, Row, row_limbs }
import ./counts { Counts }

// There are `size` counts. The lowest band's rows come first.
pub type Bands { rows: List<Row>, size: Size, limb_bits: LimbBits }

const zero_row = [u64(0); row_limbs]

pub fn Bands.new(counts: Counts, limb_bits: LimbBits) -> Bands {
  size = counts.size()
  var rows = List.filled(counts.longest_bits().ceil_div(row_limbs * limb_bits) * size, zero_row)
  for i, edit row in rows {
    for k in 0..row_limbs {
      row[k] = counts.bits(i % size, (i / size * row_limbs + k) * limb_bits, limb_bits)
    }
  }

  Bands { rows, size, limb_bits }
}

fn Bands.band_count(self) -> Size {
  if @size == 0 { 0 } else { @rows.size / @size }
}

pub fn Bands.get(self, slot: Int) -> Nat {
  var limbs = List<u64>(), pending: i128 = 0, shift = 0
  limbs.reserve(@band_count() * row_limbs + 2)
  for at in slot..@rows.size by @size {
    for limb in @rows[at] {
      pending += i128(limb) * (u64(1) << shift)
      shift += @limb_bits
      if shift >= 64 {
        limbs.push(u64.wrap(pending))
        pending >>= 64
        shift -= 64
      }
    }
  }

  limbs.extend([u64.wrap(pending), u64(pending >> 64)])
  Nat.from_limbs(limbs)
}

pub fn Bands.counts(self) -> Counts { Counts(List.filled_by(@size, slot => @get(slot))) }

// Which counts to report after each column.
pub type Detail = nothing | first_count | all_counts

// A few columns, on their way up through the bands.
data Parcel { first_step: Size, steps: Size, carries: List<u32>, reports: List<Bands> }

data Station { table: List<Row>, parcel: Parcel? = none }

// Runs `steps` circuits in turn, going round them from the one at `phase`. It calls `report` with
// the results of a few columns at a time, in order.
pub fn Bands.run<F>(
  edit self,
  circuits: [Circuit],
  phase: Size,
  steps: Size,
  detail: Detail,
  report: fn(take List<Bands>) fails F,
) {
  slot_count = circuits.map(each_circuit => each_circuit.slot_count).max() else 0
  limb_bits = @limb_bits
  var stations =
    List.filled_by(@band_count(), band => Station.new(@rows.chunk(band, @size), slot_count))
  @rows = []

  end = phase + steps
  stride = parcel_steps(circuits[0], steps)
  var next_step = phase
  while next_step < end or stations.any(station => station.parcel is not none) {
    var moving: Parcel? = none
    if next_step < end {
      moving = Parcel.new(
        circuits,
        next_step,
        min(stride, end - next_step),
        detail,
        limb_bits,
        stations.size,
      )
      next_step += stride
    }

    for edit station in stations { swap(edit station.parcel, edit moving) }
    if take moving is some(parcel) {
      if parcel.carries.any(carry => carry != 0) {
        stations.push(Station { ..Station.new([], slot_count), parcel })
      } else {
        report(take parcel.reports)
      }
    }

    stations.parallel_each((_, edit station) => {
      if edit station.parcel is some(parcel) {
        parcel.pass(edit station.table, circuits, limb_bits)
      }
    })
  }

  if steps > 0 { @size = circuits[(end - 1) % circuits.size].exit_count() }
  @rows.reserve_exact(stations.size * @size)
  for station in take stations { @rows.extend(station.table[..@size]) }
}

fn Station.new(rows: [Row], slot_count: Size) -> Station {
  var table = List.filled(slot_count, zero_row)
  table[..rows.size].copy_from(rows)
  Station { table }
}

// A long parcel makes good use of the cache, but the pipeline takes longer to fill.
fn parcel_steps(sample: Circuit, steps: Size) -> Size {
  wanted = ((1 << 22) / (sample.bytes() + 1)).clamp(8, 256)
  max(min(wanted, steps / 16), 1)
}

fn Parcel.new(
  circuits: [Circuit],
  first_step: Size,
  steps: Size,
  detail: Detail,
  limb_bits: LimbBits,
  band_count: Size,
) -> Parcel {
  sizes = List.filled_by(steps, i => circuits[(first_step + i) % circuits.size].exit_count())
  reported: List<Size> = match detail {
    :nothing => []
    :first_count => sizes.map(size => min(size, 1))
    :all_counts => copy sizes
  }

  reports = reported.map(size => {
    var rows = List<Row>()
    rows.reserve_exact(size * band_count)
    Bands { rows, size, limb_bits }
  })

  Parcel { first_step, steps, carries: List.filled(sizes.sum(size => Int(size)), u32(0)), reports }
}

// Carries one band across the parcel's columns.
fn Parcel.pass(edit self, edit table: [Row], circuits: [Circuit], limb_bits: LimbBits) {
  var at = 0
  for i in 0..@steps {
    column = circuits[(@first_step + i) % circuits.size]
    column.run(edit table, edit @carries[at..at + column.exit_count()], limb_bits)
    at += column.exit_count()
    if edit @reports.get(i) is some(kept) { kept.rows.extend(table[..kept.size]) }
  }
}

// Big counts in the form that vectors work on, and how all the cores carry them along a board.
//
// A band is one row of limbs from every count. Bands only meet where one carries into the next, so
// each core works on bands of its own.
part proofs/bands

import big { Nat }
import parallel
import ./band { Band, LimbBits, Pass, Row }
import ./counts { Counts }

// There are `size` counts, and each band has a row for each. The lowest band is first. Each has a
// table of its own, except that in a report, which can only be read, they may lie end to end in
// one.
pub type Bands { tables: List<Band>, size: Size, row: Row, limb_bits: LimbBits }

pub fn Bands.new(counts: Counts, limb_bits: LimbBits) -> Bands {
  row = Row.two
  tables = List.filled_by(counts.longest_bits().ceil_div(row.limbs * limb_bits), band => {
    limbs = List.filled_by(
      counts.size() * row.limbs,
      i => counts.bits(i / row.limbs, (band * row.limbs + i % row.limbs) * limb_bits, limb_bits),
    )

    Band(limbs, limb_bits)
  })

  Bands { tables, size: counts.size(), row, limb_bits }
}

// One count is 1, and the others are 0.
pub fn Bands.unit(size: Size, slot: Size, limb_bits: LimbBits) -> Bands {
  var table = List.filled(size, u64(0))
  table[slot] = 1
  Bands { tables: [Band(table, limb_bits)], size, row: :one, limb_bits }
}

// If a row has one limb, this is the part of a count that's in one band.
spec fn Bands.share(self, band: Int, slot: Int) -> Int {
  table = @tables.get(band) else return 0
  (table.limbs.get(slot) else 0) * big.power(2, band * @limb_bits)
}

spec fn Bands.shares(self, band_count: Int, slot: Int) -> Int {
  decreases band_count

  if band_count <= 0 { 0 } else { @shares(band_count - 1, slot) + @share(band_count - 1, slot) }
}

spec fn Bands.value(self, slot: Int) -> Int { @shares(@tables.size, slot) }

// Multiplies the counts from `start` on by those of the other bands from `other_start` on, and adds
// up.
pub fn Bands.sum_products(self, start: Size, other: Bands, other_start: Size, size: Size) -> Nat {
  require @row is :one, other.row is :one, @limb_bits == other.limb_bits
  claim result.value()
    == range_list(0, size).sum(i => @value(start + i) * other.value(other_start + i))

  parts = parallel.filled_by(
    @tables.size * other.tables.size,
    pair => @pair_products(start, other, other_start, size, pair),
  )
  proof pairs_add_up(Join { left: self, start, right: other, other_start }, size, parts)
  counts.sum(parts)
}

// The same, for just one band of each.
fn Bands.pair_products(
  self,
  start: Size,
  other: Bands,
  other_start: Size,
  size: Size,
  pair: Size,
) -> Nat {
  require @limb_bits == other.limb_bits
  claim result.value() == Join { left: self, start, right: other, other_start }.by_pair(pair, size)

  (i, j) = (pair / other.tables.size, pair % other.tables.size)
  xs = @tables[i].limbs[start..start + size]
  ys = other.tables[j].limbs[other_start..other_start + size]
  proof shifts_add_up(Join { left: self, start, right: other, other_start }, pair, xs, ys, size)
  dot(xs, ys).shl((i + j) * @limb_bits)
}

spec fn products(xs: [u64], ys: [u64], count: Int) -> Int {
  decreases count

  if count <= 0 { return 0 }
  products(xs, ys, count - 1) + (xs.get(count - 1) else 0) * (ys.get(count - 1) else 0)
}

fn dot(xs: [u64], ys: [u64]) -> Nat {
  require xs.size == ys.size
  claim result.value() == products(xs, ys, xs.size)

  var low: i128 = 0, high: i128 = 0
  for i, x in xs {
    invariant low + high * (1 << 64) == products(xs, ys, i)

    low += x *% ys[i]
    high += x.mul_high(ys[i])
  }

  counts.from_columns([low, high])
}

pub fn Bands.get(self, slot: Int) -> Nat {
  require 0 <= slot < @size

  band_size = @size * @row.limbs
  limb_bits = @limb_bits
  mask = (u64(1) << limb_bits) - 1
  var words = List.filled(@tables.sum(table => table.limbs.size / @size) + 2, u64(0))
  var at = 0, word: u64 = 0, filled = 0, carry: u64 = 0
  for table in @tables {
    for start in slot * @row.limbs..table.limbs.size by band_size {
      for limb in table.limbs[start..start + @row.limbs] {
        digit = (limb + carry) & mask
        carry = (limb + carry) >> limb_bits
        word |= digit <<% filled
        filled += limb_bits
        if filled >= 64 {
          words[at] = word
          at += 1
          filled -= 64
          word = digit >> (limb_bits - filled)
        }
      }
    }
  }

  words[at] = word | (carry <<% filled)
  words[at + 1] = carry >> 1 >> (63 - filled)
  words.truncate(if words.find_last_where(bits => bits != 0) is some(top) { top + 1 } else { 0 })
  Nat { limbs: words }
}

pub fn Bands.counts(self) -> Counts { Counts(List.filled_by(@size, slot => @get(slot))) }

// Which counts to report after each column.
pub type Detail = nothing | first_counts(Size) | all_counts

fn Detail.of(self, size: Size) -> Size {
  match self {
    :nothing => 0
    :first_counts(wanted) => min(size, wanted)
    :all_counts => size
  }
}

// A table of more limbs than this won't stay in a core's cache from one column to the next.
pub const cached_limbs = 400_000

// Runs `steps` passes in turn, going round them from the one at `phase`. It calls `report` with
// the results of a few columns at a time, in order.
pub fn Bands.run<P: Pass, F>(
  edit self,
  passes: [P],
  phase: Size,
  steps: Size,
  detail: Detail,
  report: fn(take List<Bands>) fails F,
  most_limbs: Size = cached_limbs,
) {
  slot_count = passes.map(column => column.slot_count()).max() else 0
  widest = passes[0].widest_row()
  is_large = slot_count * min(widest.limbs, 8) > most_limbs
  var done = 0
  while done < steps {
    // The counts grow, so the rows are widened from time to time. In the cache, a row of eight
    // takes no longer than a row of two.
    @widen_rows(if is_large { :two } else { :eight }, widest)
    for edit table in @tables { table.grow_to(slot_count * @row.limbs) }

    course = Course {
      passes,
      first: phase + done,
      steps: min(steps - done, done + 128),
      slot_count,
      detail,
    }

    if is_large { @run_in_step(course, report) } else { @run_as_pipeline(course, report) }

    done += course.steps
    @size = course.pass(course.steps - 1).exit_count()
  }

  for edit table in @tables { table.truncate(@size * @row.limbs) }
}

// A long row is faster for each limb, but there have to be enough bands for the cores to share.
const most_bands = 12

fn Bands.widen_rows(edit self, least: Row, widest: Row) {
  while (@tables.size > most_bands or @row.limbs < least.limbs)
      and Row.all[..Int(widest) + 1].get(Int(@row) + 1) is some(wider) {
    var tables = List.filled(@tables.size.ceil_div(2), List.filled(@size * wider.limbs, u64(0)))
    for band, table in @tables {
      for slot in 0..@size {
        tables[band / 2].chunk(2 * slot + band % 2, @row.limbs)
          .copy_from(table.limbs.chunk(slot, @row.limbs))
      }
    }

    @tables.clear()
    for limbs in take tables { @tables.push(Band(limbs, @limb_bits)) }
    @row = wider
  }
}

// Some columns to cross, of which the first has the pass at `first`.
data Course<P: Pass> { passes: [P], first: Size, steps: Size, slot_count: Size, detail: Detail }

fn Course.pass<P: Pass>(self, step: Size) -> read P { @passes[(@first + step) % @passes.size] }

// All the bands cross one column together, and then each takes in the carries from the one below.
fn Bands.run_in_step<P: Pass, F>(
  edit self,
  course: Course<P>,
  report: fn(take List<Bands>) fails F,
) {
  (row, limb_bits) = (@row, @limb_bits)
  var carries = List<List<u32>>()
  for step in 0..course.steps {
    column = course.pass(step)
    carries.grow_to(@tables.size, [])
    edit tables = @tables[..]
    parallel.each_index(tables.size, band => {
      carries[band].clear()
      carries[band].grow_to(column.exit_count(), 0)
      tables[band].cross(column, row, edit carries[band])
    })

    if carries.last() is some(highest) and highest.any(carry => carry != 0) {
      @tables.push(Band.zeros(course.slot_count * row.limbs, limb_bits))
    }

    size = course.detail.of(column.exit_count())
    var kept = List.filled(@tables.size, Band.zeros(0, limb_bits))
    edit grown = @tables[..]
    parallel.each_index(grown.size, band => {
      if band > 0 { grown[band].add_carries(row, carries[band - 1]) }
      kept[band] = Band.for_report(copy grown[band].limbs[..size * row.limbs], limb_bits)
    })

    report([Bands { tables: kept, size, row, limb_bits }])
  }
}

// A few columns, on their way up through the bands.
data Parcel { first: Size, steps: Size, carries: List<u32>, reports: List<Bands> }

// Each band stays in a core's cache for a parcel of columns, while the one above is a parcel
// behind.
fn Bands.run_as_pipeline<P: Pass, F>(
  edit self,
  course: Course<P>,
  report: fn(take List<Bands>) fails F,
) {
  (row, limb_bits) = (@row, @limb_bits)
  stride = course.parcel_steps()
  var parcels = List<Parcel?>.filled(@tables.size, none), step = 0
  while step < course.steps or parcels.any(parcel => parcel is not none) {
    parcels.insert(
      0,
      if step < course.steps {
        @parcel(course, step, min(stride, course.steps - step))
      } else {
        none
      },
    )
    step += stride
    if parcels.remove(@tables.size) is some(finished) {
      if finished.carries.any(carry => carry != 0) {
        @tables.push(Band.zeros(course.slot_count * row.limbs, limb_bits))
        parcels.push(finished)
      } else {
        report(take finished.reports)
      }
    }

    edit tables = @tables[..]
    parallel.each_index(tables.size, band => {
      if edit parcels[band] is some(parcel) { parcel.carry(course, edit tables[band], row) }
    })
  }
}

// A long parcel makes good use of the cache, but the pipeline takes longer to fill.
fn Course.parcel_steps<P: Pass>(self) -> Size {
  slots = @pass(0).slot_count() + 1
  worthwhile = max(128 / slots, 1)
  max(min(((1 << 17) / slots).clamp(8, 256), @steps / 32), worthwhile)
}

fn Bands.parcel<P: Pass>(self, course: Course<P>, first: Size, steps: Size) -> Parcel {
  var carry_count = 0, reports = List<Bands>()
  for step in first..first + steps {
    size = course.pass(step).exit_count()
    carry_count += size
    if course.detail is :nothing { continue }
    var table = List<u64>()
    table.reserve_exact((@tables.size + 1) * course.detail.of(size) * @row.limbs)
    reports.push(Bands {
      tables: [Band.for_report(table, @limb_bits)],
      size: course.detail.of(size),
      row: @row,
      limb_bits: @limb_bits,
    })
  }

  Parcel { first, steps, carries: List.filled(carry_count, u32(0)), reports }
}

// Carries one band across the parcel's columns.
fn Parcel.carry<P: Pass>(edit self, course: Course<P>, edit table: Band, row: Row) {
  var at = 0
  for i in 0..@steps {
    column = course.pass(@first + i)
    table.cross(column, row, edit @carries[at..at + column.exit_count()])
    at += column.exit_count()
    if edit @reports.get(i) is some(kept) {
      kept.tables[0].extend(table.limbs[..kept.size * row.limbs])
    }
  }
}

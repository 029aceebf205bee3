// A column of the board, compiled to the additions that carry the counts across it.
import big { Nat }
import ./counts { Counts, Slot, Sums }
import ./edge { Edge }
import ./layer { Layer, Moves }

// The first slots hold the counts of the edges that enter the column. Then come the sums for each
// cell in turn.
pub type Column<E: Edge> {
  entry_count: Int,
  cells: List<Sums>,
  growth_bits: Int,  // The most that a count can grow in this column.
  pub readonly exits: Frozen<List<E>>,
  exit_slots: List<Slot>,
  trail: List<(Layer<E>, Moves<E>)>,  // What was at each cell, if the column is retraceable.
}

// A retraceable column takes several times the memory.
pub fn Column.compile<E: Edge>(
  entries: [E],
  moves: [Moves<E>],
  part_size: Size,
  is_retraceable: Bool = false,
) -> Column<E> {
  var layer = Layer { edges: entries.list(), slots: List.filled_by(entries.size, i => Slot(i)) }
  var cells = List<Sums>(), slot_count = entries.size, trail = List<(Layer<E>, Moves<E>)>()
  for cell_moves in moves {
    step = layer.step(cell_moves, Slot(slot_count), part_size)
    slot_count += step.sums.count()
    cells.push(take step.sums)
    passed = replace(edit layer, take step.layer)
    if is_retraceable { trail.push((passed, cell_moves)) }
  }

  Column {
    entry_count: entries.size,
    growth_bits: cells.sum(sums => sums.growth_bits()),
    cells,
    exits: Frozen.of(take layer.edges),
    exit_slots: take layer.slots,
    trail,
  }
}

// Turns the counts of the entries into those of the exits, and leaves every slot's count in `work`.
pub fn Column.run<E: Edge>(self, edit counts: Counts, edit work: Counts) {
  work.load(counts, @slot_count(), @growth_bits)
  var first = @entry_count
  for sums in @cells {
    work.write_sums(first, sums)
    first += sums.count()
  }

  counts.gather(work, @exit_slots)
}

// One of the ways to reach an edge. The ways are numbered from 0.
pub data Route<E: Edge> { edge: E, number: Nat }

// Moves a route back from an exit to an entry, using the counts that `run` left in `work`. Returns
// which of its moves' tiles the route places in each row, if any.
//
// The ways to reach an edge are those through its first source, then those through its second, and
// so on. So each number picks one source, and one of the ways to reach that.
pub fn Column.retrace<E: Edge>(self, edit route: Route<E>, work: Counts) -> List<Int?> {
  require @trail.size == @cells.size

  var tiles = List<Int?>()
  for (layer, moves) in reverse @trail {
    sources = layer.sources(moves, route.edge)
    (chosen, number) = locate(sources.map(source => work.get(source.slot)), route.number) else {
      panic("a route's number is below its edge's count")
    }

    route = Route { edge: sources[chosen].edge, number }
    tiles.push(sources[chosen].tile)
  }

  tiles.reversed()
}

// Lays groups of these sizes end to end, and returns the group that has a number and its place
// there.
fn locate(sizes: [Nat], number: Nat) -> (Int, Nat)? {
  // No two numbers get the same place, and each number below the total gets one.
  claim if result is some((group, place)) {
    0 <= group < sizes.size
      and place.value() < sizes[group].value()
      and number.value() == sizes[..group].sum(size => size.value()) + place.value()
  }

  claim if number.value() < sizes.sum(size => size.value()) { result is not none }

  var rest = number
  for group, size in sizes { rest = rest.checked_sub(size) else return (group, rest) }

  none
}

// Returns roughly how much memory the column takes.
pub fn Column.bytes<E: Edge>(self) -> Int {
  edge_count = @exits.size + @trail.sum(((layer, _)) => layer.edges.size)
  12 * edge_count + 4 * @cells.sum(sums => sums.starts.size + sums.terms.size)
}

// Removes the sums that no exit depends on. Their edges had gaps that no tile could fill.
pub fn Column.drop_dead_ends<E: Edge>(edit self) {
  is_needed = @needed_slots()

  // An entry keeps its slot, and the sums that are left close up.
  var new_slots = List.filled_by(@entry_count, i => Slot(i)), next_slot = Slot(@entry_count)
  for edit sums in @cells {
    var needed = Sums {}
    for sum in 0..sums.count() {
      slot = new_slots.size
      new_slots.push(next_slot)
      if not is_needed[slot] { continue }
      for term in sums.terms_of(sum) { needed.terms.push(new_slots[term]) }
      needed.finish_sum()
      next_slot += 1
    }

    sums = needed
  }

  for edit slot in @exit_slots { slot = new_slots[slot] }

  // A dead end is left with some other edge's slot, but retracing from an exit never comes to one.
  for edit passed in @trail {
    for edit slot in passed.0.slots { slot = new_slots[slot] }
  }
}

fn Column.needed_slots<E: Edge>(self) -> List<Bool> {
  var is_needed = List.filled(@slot_count(), false), slot = is_needed.size
  for exit_slot in @exit_slots { is_needed[exit_slot] = true }
  for sums in reverse @cells {
    for sum in reverse 0..sums.count() {
      slot -= 1
      if not is_needed[slot] { continue }
      for term in sums.terms_of(sum) { is_needed[term] = true }
    }
  }

  is_needed
}

fn Column.slot_count<E: Edge>(self) -> Int { @entry_count + @cells.sum(sums => sums.count()) }

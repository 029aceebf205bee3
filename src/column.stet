// A column of the board, compiled to the additions that carry the counts across it.
import ./counts { Counts, Slot, Sums }
import ./edge { Edge }
import ./layer { Layer }
import ./trellis { Moves }

// The first slots hold the counts of the edges that enter the column. Then come the sums for each
// cell in turn.
pub type Column<E: Edge> {
  entry_count: Int,
  cells: List<Sums>,
  growth_bits: Int,  // The most that a count can grow in this column.
  pub readonly exits: Frozen<List<E>>,
  exit_slots: List<Slot>,
}

pub fn Column.compile<E: Edge>(entries: [E], moves: [Moves<E>], part_size: Size) -> Column<E> {
  var layer = Layer { edges: entries.list(), slots: List.filled_by(entries.size, i => Slot(i)) }
  var cells = List<Sums>(), slot_count = entries.size
  for cell_moves in moves {
    step = layer.step(cell_moves, Slot(slot_count), part_size)
    slot_count += step.sums.count()
    cells.push(take step.sums)
    layer = take step.layer
  }

  Column {
    entry_count: entries.size,
    growth_bits: cells.sum(sums => sums.growth_bits()),
    cells,
    exits: Frozen.of(take layer.edges),
    exit_slots: take layer.slots,
  }
}

// Turns the counts of the entries into those of the exits, and leaves every slot's count in `work`.
pub fn Column.run<E: Edge>(self, edit counts: Counts, edit work: Counts) {
  work.load(counts, @slot_count(), @growth_bits)
  var first = @entry_count
  for sums in @cells {
    work.write_sums(first, sums)
    first += sums.count()
  }

  counts.gather(work, @exit_slots)
}

fn Column.slot_count<E: Edge>(self) -> Int { @entry_count + @cells.sum(sums => sums.count()) }

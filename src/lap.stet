// Some columns in a row that have been compiled, so that the sweep crosses them by adding alone.
import ./bands { Bands }
import ./batch { Batch }
import ./circuit { Circuit }
import ./column_circuit { arranged, ungrouped }
import ./counts { Counts }
import ./cycle { Cycle }
import ./edge { Edge }

// Columns that are run just once. Each circuit leads from the edges at one boundary to those at the
// next, which are sorted.
pub data Stretch<E: Edge> { boundaries: List<Frozen<List<E>>>, circuits: List<Circuit> }
  where boundaries.size == circuits.size + 1

pub type Track<E: Edge> = cycle(Frozen<Cycle<E>>) | stretch(Frozen<Stretch<E>>)

// A track, and the columns that it's good for.
pub data Lap<E: Edge> { track: Track<E>, start: Int, end: Int }

pub fn Lap.circuits<E: Edge>(self) -> [Circuit] {
  match @track {
    :cycle(cycle) => cycle.circuits
    :stretch(stretch) => stretch.circuits
  }
}

fn Lap.edges_by_phase<E: Edge>(self) -> [Frozen<List<E>>] {
  match @track {
    :cycle(cycle) => cycle.entries
    :stretch(stretch) => stretch.boundaries
  }
}

// Returns how far along the track a column is. Only a cycle comes round.
pub fn Lap.phase<E: Edge>(self, column: Int) -> Size {
  match @track {
    :cycle(cycle) => (column - @start) % cycle.circuits.size
    :stretch(_) => column - @start
  }
}

// Returns the edges at the top of a column, which may be `end`. Any flat ones come first.
pub fn Lap.edges<E: Edge>(self, column: Int) -> [E] { @edges_by_phase()[@phase(column)].value }

// Returns the batch's counts in the order of the first edges, or none if it has other edges.
pub fn Lap.admit<E: Edge>(self, batch: Batch<E>) -> Bands? {
  grouping = match @track {
    :cycle(cycle) => cycle.first_grouping
    :stretch(_) => ungrouped
  }

  order = arranged(batch.edges, grouping)
  if order.edges != @edges(@start) { return none }

  var counts = Counts([])
  counts.add_picked(batch.counts, order.positions)
  Bands(counts, @circuits().map(column => column.limb_bits).min() else panic("it has a column"))
}

// Returns the most flat edges that any of its columns has.
pub fn Lap.flat_count<E: Edge>(self) -> Size {
  @edges_by_phase().map(edges => edges.value.partition_point(entry => edge.is_flat(entry))).max()
    else panic("it has a column")
}

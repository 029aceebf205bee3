// Keeps what a sweep knew at each column, so that a drawing can go back across it.
import ./bands { Bands }
import ./batch { Batch }
import ./edge { Edge }
import ./frontier { Frontier }
import ./lap { Lap }
import ./route { Placement, Route }
import ./sweep { Sweep }
import ./trellis { Moves }

// All that's needed to retrace a route across one column.
pub data Crossing<E: Edge> { column: Int, moves: Frozen<List<Moves<E>>>, entries: Entries<E> }

// Each edge is listed once.
pub type Entries<E: Edge> = listed(Batch<E>) | compiled(Lap<E>, Bands)

// Returns the crossings of the columns from the frontier's to `last`.
pub fn crossings_from<E: Edge>(
  edit sweeper: Sweep<E>,
  take first: Frontier<E>,
  last: Int,
) -> List<Crossing<E>> {
  frontiers = sweeper.frontiers(first, last)
  var found = List<Crossing<E>>()
  for frontier in take frontiers {
    entries: Entries<E> = match take frontier.form {
      :listed(layer) => :listed(sweeper.crew.merged(layer))
      :compiled(lap, counts) => :compiled(lap, counts)
    }

    found.push(Crossing {
      column: frontier.column,
      moves: sweeper.table.moves(frontier.column),
      entries,
    })
  }

  found
}

pub fn Crossing.retrace<E: Edge>(self, edit route: Route<E>) -> List<Placement> {
  match @entries {
    :listed(batch) => route.retrace(batch.edges, slot => batch.counts.get(slot), @moves.value)
    :compiled(lap, counts) =>
      route.retrace(lap.edges(@column), slot => counts.get(slot), @moves.value)
  }
}

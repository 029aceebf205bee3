// Finds a tiling by its number, by retracing the sweep from the board's end to its start.
import big { Nat }
import ./column { Route }
import ./edge { Edge, WideEdge }
import ./sweep { Frontier, Puzzle, Sweep, Tuning }
import ./tile { Cell }
import ./tiling { Tiling }

// Gives the total to `choose`, and returns the tilings with the numbers that it picks, which have
// to be below the total.
pub fn tilings<F>(puzzle: Puzzle, choose: fn(Nat) -> List<Nat> fails F) -> List<Tiling> {
  if puzzle.span() <= edge.word_bits {
    tilings_by(Sweep.new<u64>(puzzle, is_retraceable: true), choose)
  } else {
    tilings_by(Sweep.new<WideEdge>(puzzle, is_retraceable: true), choose)
  }
}

// Going back needs every column's counts, which may not fit in memory together. So the first pass
// only keeps a checkpoint every sqrt(length) columns, and the rest are worked out again from those.
fn tilings_by<E: Edge, F>(
  take sweeper: Sweep<E>,
  choose: fn(Nat) -> List<Nat> fails F,
) -> List<Tiling> {
  length = sweeper.board.length
  interval = length.isqrt()
  var frontier = sweeper.start(), checkpoints = List<Frontier<E>>()
  while frontier.column < length {
    if frontier.column % interval == 0 { checkpoints.push(frontier) }
    sweeper.advance(edit frontier)
  }

  var routes = choose(sweeper.total(frontier)).map(number => Route { edge: sweeper.flat, number })
  var pieces = List.filled(routes.size, List<List<Cell>>())
  while checkpoints.pop() is some(checkpoint) {
    end = min(checkpoint.column + interval, length)
    var stretch = frontiers_before(edit sweeper, checkpoint, end)
    while stretch.pop() is some(latest) {
      for i, placed in sweeper.retrace(latest, edit routes) { pieces[i].extend(placed) }
    }
  }

  pieces.map(
    found => Tiling.of(sweeper.board, found) else panic("a route covers the board exactly")
  )
}

// Returns this frontier, and each later one up to the column before `end`.
fn frontiers_before<E: Edge>(
  edit sweeper: Sweep<E>,
  take frontier: Frontier<E>,
  end: Int,
) -> List<Frontier<E>> {
  var frontiers = List<Frontier<E>>()
  while frontier.column + 1 < end {
    frontiers.push(frontier)
    sweeper.advance(edit frontier)
  }

  frontiers.push(frontier)
  frontiers
}

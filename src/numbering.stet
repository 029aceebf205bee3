// Finds a tiling by its number, by retracing the sweep from the board's end to its start.
import big { Nat }
import ./edge { Edge, WideEdge }
import ./puzzle { Puzzle }
import ./route { Route }
import ./sweep { Frontier, Sweep, Trail }
import ./tiling { Pieces, Tiling }

// Gives the total to `choose`, and returns the tilings with the numbers that it picks, which have
// to be below the total.
pub fn tilings<F>(puzzle: Puzzle, choose: fn(Nat) -> List<Nat> fails F) -> List<Tiling> {
  found = if puzzle.is_upright() {
    find_pieces(puzzle.transposed(), choose)
      .map(pieces => pieces.map(piece => piece.map(cell => cell.transposed())))
  } else {
    find_pieces(puzzle, choose)
  }

  found.map(
    pieces => Tiling.of(puzzle.board, pieces) else panic("a route covers the board exactly")
  )
}

fn find_pieces<F>(puzzle: Puzzle, choose: fn(Nat) -> List<Nat> fails F) -> List<Pieces> {
  if puzzle.span() <= edge.word_bits {
    retrace_all(Sweep.new<u64>(puzzle), choose)
  } else {
    retrace_all(Sweep.new<WideEdge>(puzzle), choose)
  }
}

// Going back needs every column's counts, which may not fit in memory together. So the first pass
// only keeps some checkpoints, and the rest are worked out again from those. They get closer toward
// the end, where the counts are longer and more checkpoints are held.
fn retrace_all<E: Edge, F>(
  take sweeper: Sweep<E>,
  choose: fn(Nat) -> List<Nat> fails F,
) -> List<Pieces> {
  sweeper.make_retraceable()
  length = sweeper.board.length
  var frontier = sweeper.start(), checkpoints = List<Frontier<E>>()
  while frontier.column < length {
    checkpoints.push(frontier)
    interval = (3 * (length - frontier.column)).isqrt()
    sweeper.skip_to(edit frontier, min(frontier.column + interval, length))
  }

  var trails = choose(frontier.total(sweeper.flat))
    .map(number => Trail { route: Route { edge: sweeper.flat, number } })
  frontier = sweeper.start()  // This frees the last counts.

  var end: Int = length
  while checkpoints.pop() is some(checkpoint) {
    last = replace(edit end, checkpoint.column) - 1
    var stretch = sweeper.frontiers(checkpoint, last)
    while stretch.pop() is some(latest) { sweeper.retrace(latest, edit trails) }
  }

  trails.map(trail => trail.pieces)
}

// Finds a tiling by its number, by retracing the sweep from the board's end to its start.
import big { Nat }
import ./column { Route }
import ./edge { Edge, WideEdge }
import ./puzzle { Puzzle }
import ./sweep { Frontier, Sweep }
import ./tiling { Pieces, Tiling }

// Gives the total to `choose`, and returns the tilings with the numbers that it picks, which have
// to be below the total.
pub fn tilings<F>(puzzle: Puzzle, choose: fn(Nat) -> List<Nat> fails F) -> List<Tiling> {
  found = if puzzle.is_upright() {
    find_pieces(puzzle.transposed(), choose)
      .map(pieces => pieces.map(piece => piece.map(cell => cell.transposed())))
  } else {
    find_pieces(puzzle, choose)
  }

  found.map(
    pieces => Tiling.of(puzzle.board, pieces) else panic("a route covers the board exactly")
  )
}

fn find_pieces<F>(puzzle: Puzzle, choose: fn(Nat) -> List<Nat> fails F) -> List<Pieces> {
  if puzzle.span() <= edge.word_bits {
    retrace_all(Sweep.new<u64>(puzzle, is_retraceable: true), choose)
  } else {
    retrace_all(Sweep.new<WideEdge>(puzzle, is_retraceable: true), choose)
  }
}

// Going back needs every column's counts, which may not fit in memory together. So the first pass
// only keeps a checkpoint every sqrt(length) columns, and the rest are worked out again from those.
fn retrace_all<E: Edge, F>(
  take sweeper: Sweep<E>,
  choose: fn(Nat) -> List<Nat> fails F,
) -> List<Pieces> {
  length = sweeper.board.length
  interval = length.isqrt()
  var frontier = sweeper.start(), checkpoints = List<Frontier<E>>()
  while frontier.column < length {
    if frontier.column % interval == 0 { checkpoints.push(frontier) }
    sweeper.advance(edit frontier)
  }

  var routes = choose(sweeper.total(frontier)).map(number => Route { edge: sweeper.flat, number })
  var pieces = List.filled(routes.size, Pieces())
  while checkpoints.pop() is some(checkpoint) {
    end = min(checkpoint.column + interval, length)
    var stretch = frontiers_before(edit sweeper, checkpoint, end)
    while stretch.pop() is some(latest) {
      for i, placed in sweeper.retrace(latest, edit routes) { pieces[i].extend(placed) }
    }
  }

  pieces
}

// Returns this frontier, and each later one up to the column before `end`.
fn frontiers_before<E: Edge>(
  edit sweeper: Sweep<E>,
  take frontier: Frontier<E>,
  end: Int,
) -> List<Frontier<E>> {
  var frontiers = List<Frontier<E>>()
  while frontier.column + 1 < end {
    frontiers.push(frontier)
    sweeper.advance(edit frontier)
  }

  frontiers.push(frontier)
  frontiers
}

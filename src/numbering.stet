// Finds a tiling by its number, by retracing the sweep from the board's end to its start.
import big { Nat }
import parallel
import ./board { Board }
import ./crossing { Crossing, crossings_from }
import ./edge { Edge, WideEdge }
import ./frontier { Frontier }
import ./puzzle { Puzzle }
import ./route { Route }
import ./sweep { Sweep }
import ./tallied { TalliedWide, TalliedWord }
import ./tile { Cell, Tile }
import ./tiling { Pieces, Tiling }

// Gives the total to `choose`, and returns the tilings with the numbers that it picks, which have
// to be below the total.
pub fn tilings<F>(puzzle: Puzzle, choose: fn(Nat) -> List<Nat> fails F) -> List<Tiling> {
  claim if succeeds {
    every drawn in result {
      identical(drawn.board, puzzle.board) and drawn.tiles == puzzle.tiles
    }
  }

  // No tiling is drawn that breaks a limit.
  claim if succeeds {
    every drawn in result {
      every quota in puzzle.quotas { drawn.meets(quota) }
    }
  }

  found = if puzzle.is_upright() {
    find_pieces(puzzle.transposed(), choose)
      .map(pieces => pieces.map(piece => piece.map(cell => cell.transposed())))
  } else {
    find_pieces(puzzle, choose)
  }

  found.map(pieces => {
    drawn = Tiling.of(puzzle.board, puzzle.tiles, pieces) else panic("a route tiles the board")
    if not drawn.meets_all(puzzle.quotas) { panic("a route meets the limits") }
    drawn
  })
}

fn find_pieces<F>(puzzle: Puzzle, choose: fn(Nat) -> List<Nat> fails F) -> List<Pieces> {
  match puzzle.edge_kind() {
    :word => retrace_all(Sweep.new<u64>(puzzle), choose)
    :wide => retrace_all(Sweep.new<WideEdge>(puzzle), choose)
    :tallied_word => retrace_all(Sweep.new<TalliedWord>(puzzle), choose)
    :tallied_wide => retrace_all(Sweep.new<TalliedWide>(puzzle), choose)
  }
}

// Going back needs every column's counts, which may not fit in memory together. So the first pass
// only keeps some checkpoints, and the rest are worked out again from those. They get closer toward
// the end, where the counts are longer and more checkpoints are held.
fn retrace_all<E: Edge, F>(
  take sweeper: Sweep<E>,
  choose: fn(Nat) -> List<Nat> fails F,
) -> List<Pieces> {
  sweeper.table.make_retraceable()
  length = sweeper.table.board.length
  var frontier = sweeper.start(), checkpoints = List<Frontier<E>>()
  while frontier.column < length {
    frontier.finish_lap()  // Otherwise the checkpoints would keep every stretch.
    checkpoints.push(frontier)
    interval = (3 * (length - frontier.column)).isqrt()
    sweeper.skip_to(edit frontier, min(frontier.column + interval, length))
  }

  endings = frontier.endings(sweeper.table.meter.value)
  var trails = choose(frontier.total(sweeper.table.meter.value))
    .map(number => Trail { route: Route { edges: endings, number } })
  frontier = sweeper.start()  // This frees the last counts.

  // The crossings after each checkpoint are retraced while those before it are being worked out.
  (board, tiles) = (copy sweeper.table.board, copy sweeper.table.tiles)
  var end: Int = length, crossings = List<Crossing<E>>()
  while checkpoints.pop() is some(checkpoint) {
    last = replace(edit end, checkpoint.column) - 1
    (crossings, _) = parallel.both_complete(
      () => crossings_from(edit sweeper, copy checkpoint, last),
      () => retrace(board, tiles, crossings.take(), edit trails),
    )
  }

  retrace(board, tiles, crossings, edit trails)

  // Two numbers that have placed the same tiles are still different, so they can't both end as 0.
  first = sweeper.table.first_edge()
  if not trails.all(trail => trail.route.edges == [first] and trail.route.number.is_zero()) {
    panic("there's only one way to start")
  }

  trails.map(trail => trail.pieces)
}

// A route, and the pieces that it has placed so far.
data Trail<E: Edge> { route: Route<E>, pieces: Pieces = [] }

// Moves each trail back across some columns. It frees them as it goes, a few at a time.
fn retrace<E: Edge>(
  board: Board,
  tiles: [Tile],
  take crossings: List<Crossing<E>>,
  edit trails: [Trail<E>],
) {
  few = crossings.size.ceil_div(8)
  while not crossings.is_empty() {
    latest = crossings.split_off(max(crossings.size - few, 0))
    trails.parallel_each((_, edit trail) => {
      for crossing in reverse latest { trail.step_back(board, tiles, crossing) }
    })
  }
}

fn Trail.step_back<E: Edge>(edit self, board: Board, tiles: [Tile], crossing: Crossing<E>) {
  for placed in crossing.retrace(edit @route) {
    anchor = Cell { column: crossing.column, row: placed.row }
    if not board.is_open(anchor) { continue }
    chosen = board.fitting(tiles, anchor)[placed.tile]
    @pieces.push(chosen.cells.map(offset => anchor.plus(offset)))
  }
}

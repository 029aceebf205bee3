// Sweeps across a board column by column, carrying the number of ways to reach each edge.
//
// The first cell that's still open always gets the next tile, so each tiling is built in exactly
// one way.
import big { Nat }
import ./board { Board }
import ./column { Column, Route }
import ./column_cache { ColumnCache }
import ./counts { Counts }
import ./edge { Edge, WideEdge }
import ./layer { Moves }
import ./lookahead { Lookahead }
import ./puzzle { Puzzle }
import ./tile { Cell, Tile }
import ./tiling { Pieces }

// These change the speed and never the answer. Tests use small ones.
pub data Tuning { part_size: Size = 1 << 15, cache_bytes: Size = 1 << 30 }

// Calls `report` with each length from 1 to the board's, and the number of ways to tile that many
// of its first columns.
pub fn each_total<F>(puzzle: Puzzle, report: fn(Int, Nat) fails F) {
  if puzzle.is_upright() {
    for length in 1..=puzzle.board.length { report(length, total(puzzle.with_length(length))) }
  } else {
    sweep_totals(puzzle, report)
  }
}

fn sweep_totals<F>(puzzle: Puzzle, report: fn(Int, Nat) fails F) {
  if puzzle.span() <= edge.word_bits {
    Sweep.new<u64>(puzzle).report_totals(report)
  } else {
    Sweep.new<WideEdge>(puzzle).report_totals(report)
  }
}

// Returns the number of ways to tile the whole board.
pub fn total(puzzle: Puzzle) -> Nat {
  var last = Nat.zero()
  sweep_totals(if puzzle.is_upright() { puzzle.transposed() } else { puzzle }, (_, count) => {
    last = count
  })

  last
}

// All the edges that can be reached by covering the columns before `column`, sorted, with the
// number of ways to reach each.
pub data Frontier<E: Edge> { column: Int, edges: Frozen<List<E>>, counts: Counts }

pub type Sweep<E: Edge> {
  pub readonly board: Board,
  tiles: List<Tile>,
  span: Int,
  pub readonly flat: E,  // The edge from which no tile sticks out.
  tuning: Tuning,
  is_retraceable: Bool,
  cache: ColumnCache<E>,
  work: Counts,
}

pub fn Sweep.new<E: Edge>(
  puzzle: Puzzle,
  tuning: Tuning = Tuning {},
  is_retraceable: Bool = false,
) -> Sweep<E> {
  span = puzzle.span()
  Sweep {
    board: puzzle.board,
    tiles: puzzle.usable_tiles(),
    span,
    flat: E.covering([], span),
    tuning,
    is_retraceable,
    cache: ColumnCache.new<E>(tuning.cache_bytes),
    work: Counts([]),
  }
}

fn Sweep.report_totals<E: Edge, F>(take self, report: fn(Int, Nat) fails F) {
  var frontier = @start()
  while frontier.column < @board.length {
    @advance(edit frontier)
    report(frontier.column, @total(frontier))
  }
}

pub fn Sweep.start<E: Edge>(self) -> Frontier<E> {
  Frontier { column: 0, edges: Frozen.of([@flat].list()), counts: Counts([Nat.from_u64(1)]) }
}

// Returns the number of tilings that end exactly at the frontier. The flat edge sorts first.
pub fn Sweep.total<E: Edge>(self, frontier: Frontier<E>) -> Nat {
  if frontier.edges.first() == @flat { frontier.counts.get(0) } else { Nat.zero() }
}

pub fn Sweep.advance<E: Edge>(edit self, edit frontier: Frontier<E>) {
  _ = @cross_column(edit frontier)
}

// Moves each route back from the column after the frontier's to the frontier. Returns the pieces
// that each one places there.
pub fn Sweep.retrace<E: Edge>(
  edit self,
  take frontier: Frontier<E>,
  edit routes: [Route<E>],
) -> List<Pieces> {
  anchors = List.filled_by(@board.width, row => Cell { column: frontier.column, row })
  crossed = @cross_column(edit frontier)
  var placed = List<Pieces>()
  for edit route in routes {
    var pieces = Pieces()
    for row, choice in crossed.retrace(edit route, @work) {
      if choice is some(index) and @board.is_open(anchors[row]) {
        tile = @board.fitting(@tiles, anchors[row])[index]
        pieces.push(tile.cells.map(offset => anchors[row].plus(offset)))
      }
    }

    placed.push(pieces)
  }

  placed
}

fn Sweep.cross_column<E: Edge>(edit self, edit frontier: Frontier<E>) -> Frozen<Column<E>> {
  top = Cell { column: frontier.column, row: 0 }

  // These are all the cells that the column's moves depend on.
  terrain = List.filled_by(@board.width + @span, i => @board.is_open(@board.cell_after(top, i)))
  compiled = @cache.get(frontier.edges, terrain, () => {
    moves =
      List.filled_by(@board.width, row => moves_at<E>(@board, @tiles, @span, Cell { ..top, row }))
    Column.compile(frontier.edges.value, moves, @tuning.part_size, @is_retraceable)
  })

  compiled.run(edit frontier.counts, edit @work)
  frontier.edges = compiled.exits
  frontier.column += 1
  compiled
}

// No tile is ever placed over a hole or off the board, so an edge needn't record those. The sweep
// steps over a hole by covering it with a single square.
fn moves_at<E: Edge>(board: Board, tiles: [Tile], span: Int, cell: Cell) -> Moves<E> {
  nothing = E.covering([], span)
  if not board.is_open(cell) { return Moves { tiles: [E.covering([0], span)], nothing } }

  masks = board.fitting(tiles, cell).map(tile => E.covering(board.distances(tile), span))
  if masks.is_empty() { return Moves { tiles: [], nothing } }

  Moves {
    tiles: masks,
    nothing,
    lookahead: Lookahead(board, tiles, board.cell_after(cell, 1), span),
  }
}

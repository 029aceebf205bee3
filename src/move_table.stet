// Works out which tiles the sweep may place at each cell. Columns that look alike share their
// moves.
import ./board { Board }
import ./edge { Edge }
import ./lookahead { Lookahead }
import ./puzzle { Puzzle }
import ./shapes
import ./tally { Meter }
import ./tile { Cell, Tile, are_distinct }
import ./trellis { Moves }

// All that a column's moves depend on: which cells are open, from its top on, and whether it merges
// its exits with their images.
pub data Terrain { is_open: List<Bool>, is_folded: Bool }

pub type MoveTable<E: Edge> {
  pub readonly board: Board,
  pub readonly tiles: List<Tile>,
  pub readonly span: Int,  // How many bits an edge needs.
  pub readonly meter: Frozen<Meter>,
  family: Size?,     // The area of the smallest tiles, if those are a whole family.
  folded_from: Int,  // From this column on, each one merges its exits with their images.
  by_terrain: Map<Terrain, Frozen<List<Moves<E>>>>,
}
  claim are_distinct(@tiles)

pub fn MoveTable.new<E: Edge>(puzzle: Puzzle) -> MoveTable<E> {
  claim identical(result.board, puzzle.board) and result.tiles == puzzle.usable_tiles()

  MoveTable {
    board: puzzle.board,
    tiles: puzzle.usable_tiles(),
    span: puzzle.span(),
    meter: Frozen.of(Meter(puzzle.binding_quotas())),
    family: shapes.smallest_family(puzzle.tiles),
    // On one row, each edge is its own image.
    folded_from: if 1 < puzzle.board.width <= edge.word_bits {
      puzzle.symmetric_from()
    } else {
      puzzle.board.length
    },
    by_terrain: Map(),
  }
}

// A route can only be retraced through a fold if both images have the same count.
pub fn MoveTable.make_retraceable<E: Edge>(edit self) {
  if @folded_from > 0 { @folded_from = @board.length }
}

// Returns the edge before any tile is placed.
pub fn MoveTable.first_edge<E: Edge>(self) -> E { E.covering([], @span).with_tally(@meter.start) }

pub fn MoveTable.terrain<E: Edge>(self, column: Int) -> Terrain {
  top = Cell { column, row: 0 }
  Terrain {
    is_open: List.filled_by(@board.width + @span, i => @board.is_open(@board.cell_after(top, i))),
    is_folded: column >= @folded_from,
  }
}

// Returns the moves for each row of a column.
pub fn MoveTable.moves<E: Edge>(edit self, column: Int) -> Frozen<List<Moves<E>>> {
  terrain = @terrain(column)
  if @by_terrain.get(terrain) is some(known) { return known }

  var rows = List.filled_by(@board.width, row => @moves_at(Cell { column, row }))
  if terrain.is_folded { rows[rows.size - 1].fold_width = rows.size }
  moves = Frozen.of(rows)
  @by_terrain[terrain] = moves
  moves
}

// No tile is ever placed over a hole or off the board, so an edge needn't record those. The sweep
// steps over a hole by covering it with a single square.
fn MoveTable.moves_at<E: Edge>(self, cell: Cell) -> Moves<E> {
  if not @board.is_open(cell) {
    return Moves { tiles: [E.covering([0], @span).with_tally(@meter.no_charge())] }
  }

  masks = @board.fitting(@tiles, cell)
    .map(tile => E.covering(@board.distances(tile), @span).with_tally(@meter.charge(tile)))
  if masks.is_empty() { return Moves { tiles: [] } }

  Moves {
    tiles: masks,
    lookahead: Lookahead.at(@board, @tiles, @family, @board.cell_after(cell, 1), @span),
  }
}

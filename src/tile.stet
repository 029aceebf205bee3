// Tiles, and the ways to turn them.

// Cells are ordered as the sweep visits them: down each column, and then on to the next.
pub data Cell { column: Int, row: Int }

pub Cell is Ordered

pub fn Cell.plus(self, offset: Cell) -> Cell {
  Cell { column: @column + offset.column, row: @row + offset.row }
}

pub fn Cell.transposed(self) -> Cell { Cell { column: @row, row: @column } }

pub fn Cell.neighbors(self) -> [Cell; 4] {
  [
    Cell { ..self, row: @row - 1 },
    Cell { ..self, row: @row + 1 },
    Cell { ..self, column: @column - 1 },
    Cell { ..self, column: @column + 1 },
  ]
}

// A shape in one orientation. Its cells are sorted, and are offsets from the first of them, which
// is its anchor. So two tiles are equal exactly when one can slide onto the other.
pub type Tile { pub readonly cells: List<Cell> }

pub fn Tile.new(cells: [Cell]) -> Tile {
  require cells.size > 0

  var sorted = cells.sorted()
  sorted.dedup()
  anchor = sorted[0]
  Tile {
    cells: sorted.map(cell => Cell {
      column: cell.column - anchor.column,
      row: cell.row - anchor.row,
    }),
  }
}

// Returns how many columns the tile spans.
pub fn Tile.length(self) -> Int { @cells[@cells.size - 1].column + 1 }

// Returns how many rows the tile spans.
pub fn Tile.width(self) -> Int { @transposed().length() }

pub fn Tile.rotated(self) -> Tile {
  Tile(@cells.map(cell => Cell { column: -cell.row, row: cell.column }))
}

pub fn Tile.upside_down(self) -> Tile { Tile(@cells.map(cell => Cell { ..cell, row: -cell.row })) }

// Flips the tile over its diagonal, so that its rows become columns.
pub fn Tile.transposed(self) -> Tile { Tile(@cells.map(cell => cell.transposed())) }

pub fn Tile.is_connected(self) -> Bool {
  var unreached = Set.of(@cells[1..]), pending: List<Cell> = [@cells[0]]
  while pending.pop() is some(cell) {
    for neighbor in cell.neighbors() {
      if unreached.swap_remove(neighbor) { pending.push(neighbor) }
    }
  }

  unreached.is_empty()
}

// How a shape may be moved before it's placed.
pub table Turns | rotations: Int | may_flip: Bool {
  free          | 4              | true
  rotate        | 4              | false
  fixed         | 1              | false
}

// Returns every orientation of the shapes, once each. A tile that was listed twice would double the
// count for each place where it's used.
pub fn orientations(shapes: [Tile], turns: Turns) -> List<Tile> {
  claim every i in 0..result.size {
    every j in 0..i { result[i] != result[j] }
  }

  var tiles = List<Tile>()
  for shape in shapes {
    var tile = shape
    for _ in 0..turns.rotations {
      tiles.push_unique(tile)
      if turns.may_flip { tiles.push_unique(tile.transposed()) }
      tile = tile.rotated()
    }
  }

  tiles
}

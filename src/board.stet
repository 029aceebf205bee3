// The board: a strip with a few rows and many columns, and perhaps some holes.
part proofs/board

import ./shapes { Shape, Side }
import ./tile { Cell, Tile, Turns }

// If there's a period, the holes are in that many first columns, and repeat all along the board.
pub data Board { width: Side, length: Side, holes: Set<Cell> = Set(), period: Side? = none }

pub fn Board.has(self, cell: Cell) -> Bool { 0 <= cell.row < @width and 0 <= cell.column < @length }

// Returns true if a tiling has to cover this cell.
pub fn Board.is_open(self, cell: Cell) -> Bool {
  if not @has(cell) { return false }
  column = if @period is some(period) { cell.column % period } else { cell.column }
  not @holes.has(Cell { column, row: cell.row })
}

// The list has each open cell once, and no other.
pub spec fn Board.is_listed_by(self, cells: [Cell]) -> Bool {
  cells.all_distinct(cell => cell) and every cell: Cell { cells.has(cell) == @is_open(cell) }
}

// Returns how many cells a tiling has to cover.
pub fn Board.open_count(self) -> Int {
  claim every cells: List<Cell> {
    if @is_listed_by(cells) { result == cells.size }
  }

  missing = @holes.keys().sum(hole => @copies_of(hole))
  prove every cells: List<Cell> {
    if @is_listed_by(cells) { cells.size == @width * @length - missing }
  } by {
    open_before(self, cells, @length)
  }

  @width * @length - missing
}

// Returns how many cells a hole takes, with its repeats.
fn Board.copies_of(self, hole: Cell) -> Size {
  period = @period else @length
  if @has(hole) and hole.column < period { (@length - hole.column).ceil_div(period) } else { 0 }
}

pub spec fn Board.is_open_at(self, column: Int, row: Int) -> Bool {
  0 <= column < @length and 0 <= row < @width and @is_open(Cell { column, row })
}

pub spec fn Board.has_room(self, tile: Tile, anchor: Cell) -> Bool {
  every offset in tile.cells {
    @is_open_at(anchor.column + offset.column, anchor.row + offset.row)
  }
}

fn Board.fits(self, tile: Tile, anchor: Cell) -> Bool {
  claim result == @has_room(tile, anchor)

  tile.cells.all(offset => @is_open(anchor.plus(offset)))
}

pub fn Board.fitting(self, tiles: [Tile], anchor: Cell) -> List<Tile> {
  tiles.filter(tile => @fits(tile, anchor))
}

pub spec fn Board.has_place_for(self, shape: Shape, turns: Turns) -> Bool {
  any turned: Tile {
    any anchor: Cell {
      shape.has_orientation(turned, turns) and @has_room(turned, anchor)
    }
  }
}

// Returns false if the shape is too large for the board in every orientation, holes or no holes.
pub fn Board.can_hold(self, shape: Shape, turns: Turns) -> Bool {
  claim result or not @has_place_for(shape, turns)

  shape.extents(turns).any(extent => extent.rows <= @width and extent.columns <= @length)
}

// Returns the cell that the sweep reaches this many steps later.
pub fn Board.cell_after(self, cell: Cell, distance: Int) -> Cell {
  Cell { column: cell.column + (cell.row + distance) / @width, row: (cell.row + distance) % @width }
}

// Returns how many steps after the anchor the sweep reaches each of a tile's cells.
pub fn Board.distances(self, tile: Tile) -> List<Int> {
  tile.cells.map(cell => cell.column * @width + cell.row)
}

// Returns the number of columns after which the board is plain, or repeats itself.
pub fn Board.irregular_length(self) -> Size {
  if @period is not none { return 0 }
  @holes.map(hole => hole.column + 1).max() else 0
}

// Returns the first column from `start` on whose holes aren't those of `period` columns before it.
pub fn Board.first_change(self, start: Int, period: Int) -> Int? {
  settled = max(start, @irregular_length() + period) + (@period else 0)
  for column in start..min(settled, @length) {
    for row in 0..@width {
      if @is_open(Cell { column, row }) != @is_open(Cell { column: column - period, row }) {
        return column
      }
    }
  }

  none
}

// Returns the column after the last hole that has none opposite, leaving out any repeats.
pub fn Board.symmetric_from(self) -> Int {
  claim result >= 0
  claim every hole in @holes {
    if hole.column >= result and 0 <= hole.row < @width {
      @holes.has(Cell { ..hole, row: @width - 1 - hole.row })
    }
  }

  var first = 0
  for hole in @holes {
    if not @holes.has(Cell { ..hole, row: @width - 1 - hole.row }) {
      first = max(first, hole.column + 1)
    }
  }

  first
}

// Swaps rows and columns.
pub fn Board.transposed(self) -> Board {
  var holes = Set<Cell>()
  for hole in @holes {
    for column in hole.column..@length by (@period else @length) {
      holes.add(Cell { ..hole, column }.transposed())
    }
  }

  Board { width: @length, length: @width, holes }
}

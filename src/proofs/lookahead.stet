// What the lookahead's words say about cells.
part of lookahead

spec fn is_between(least: u64, cells: u64, most: u64) -> Bool {
  every cell in 0..64 {
    if covers(cells, cell) { covers(most, cell) } else { not covers(least, cell) }
  }
}

proof fn flood_stops_at_pockets(wet: u64, edge: u64, grid: Grid) {
  spec free = grid.open & ~edge

  require is_between(first_wet(edge, grid), wet, free), flood(wet, free, grid) == wet

  claim grid.is_pocket(edge, without(free, wet))

  prove every cell in 0..64 {
    if covers(free, cell) { covers(grid.open, cell) }
  } by bits

  prove every cell in 0..64 {
    if covers(free & ~without(free, wet), cell) { covers(wet, cell) }
  } by bits
}

// If a tile's cell is in one of the board's rows, its distance doesn't wrap to another column.
proof fn lands_at_distance(
  board: Board,
  from: Cell,
  cells: [Cell],
  anchor: Distance,
  offset: Cell,
) {
  require are_nearest(cells, board, from), 0 <= cells[anchor].row + offset.row < board.width
  require from.row >= 0

  spec at = anchor + steps_to(offset, board)
  claim if 0 <= at < 64 {
    cells[at].column == cells[anchor].column + offset.column
      and cells[at].row == cells[anchor].row + offset.row
  }
}

proof fn placed_pattern_fits(
  pattern: Pattern,
  tile: Tile,
  anchor: Distance,
  board: Board,
  from: Cell,
  cells: [Cell],
  edge: u64,
  blocked: u64,
) {
  require 0 <= from.row < board.width, 0 <= from.column <= board.length
  require are_nearest(cells, board, from), is_pattern_of(pattern, tile, board, cells)
  require every at in 0..64 {
    if covers(blocked, at) { not board.is_open(cells[at]) }
  }

  require can_place(tile, anchor, board, from, edge)
  claim pattern.fits(anchor, edge | blocked)
  claim every offset in tile.cells { steps_to(offset, board) >= 0 }

  prove every at in 0..64 {
    covers(edge | blocked, at) == (covers(edge, at) or covers(blocked, at))
  } by bits

  prove every offset in tile.cells { 0 <= cells[anchor].row + offset.row < board.width }

  prove every offset in tile.cells { not covers(blocked, anchor + steps_to(offset, board)) } by {
    lands_at_distance(board, from, cells, anchor, offset)
  }
}

proof fn unfillable_on_board(
  gap: Int,
  patterns: [Pattern],
  tiles: [Tile],
  board: Board,
  from: Cell,
  cells: [Cell],
  edge: u64,
  blocked: u64,
) {
  require 0 <= from.row < board.width, 0 <= from.column <= board.length
  require are_nearest(cells, board, from), patterns.size == tiles.size
  require every i in 0..tiles.size { is_pattern_of(patterns[i], tiles[i], board, cells) }
  require every at in 0..64 {
    if covers(blocked, at) { not board.is_open(cells[at]) }
  }

  require 0 <= gap < 64, is_unfillable(gap, edge | blocked, patterns)
  claim not can_cover(gap, tiles, board, from, edge)

  prove every i in 0..tiles.size { not can_lie_over(tiles[i], gap, board, from, edge) } by {
    prove every anchor in 0..64 {
      if can_place(tiles[i], anchor, board, from, edge) {
        not reaches(tiles[i], gap - anchor, board)
      }
    } by {
      placed_pattern_fits(
        patterns[i],
        tiles[i],
        Distance(anchor),
        board,
        from,
        cells,
        edge,
        blocked,
      )
    }
  }
}

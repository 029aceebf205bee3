// What the lookahead's words say about cells.
part of lookahead

proof fn covers_a_cell(cells: u64) {
  claim cells == 0 or any cell in 0..64 { covers(cells, cell) } by bits
}

spec fn is_between(least: u64, cells: u64, most: u64) -> Bool {
  every cell in 0..64 {
    if covers(cells, cell) { covers(most, cell) } else { not covers(least, cell) }
  }
}

proof fn flood_stops_at_pockets(wet: u64, edge: u64, grid: Grid) {
  spec free = grid.open & ~edge

  require is_between(first_wet(edge, grid), wet, free), flood(wet, free, grid) == wet

  claim grid.is_pocket(edge, without(free, wet))

  prove every cell in 0..64 {
    if covers(free, cell) { covers(grid.open, cell) }
  } by bits

  prove every cell in 0..64 {
    if covers(free & ~without(free, wet), cell) { covers(wet, cell) }
  } by bits
}

import ./board { Board }
import ./tile

// Each letter is a piece, and a period is a hole.
fn tiling_of(rows: [Str]) -> Tiling {
  var cells = List<(u8, Cell)>()
  for row, line in rows {
    for column, letter in line.bytes { cells.push((letter, Cell { column, row })) }
  }

  var pieces = Map<u8, List<Cell>>()
  for (letter, cell) in cells { pieces.get_or_insert(letter, []).push(cell) }
  holes = Set.of(pieces.swap_remove('.') else [])
  board = Board { width: rows.size, length: rows[0].size, holes }
  Tiling.of(board, pieces.values().map(piece => tile.Tile(piece)), pieces.values())
    else panic("it covers the board")
}

test "pieces are outlined, and holes are shaded" {
  expect draw(tiling_of(["aabb", "a..b", "cddb"]), 9) == """
    ┌───────┬───────┐
    │       │       │
    │   ┌───┴───┐   │
    │   │░░░░░░░│   │
    ├───┼───────┤   │
    │   │       │   │
    └───┴───────┴───┘
    """
}

test "a piece that's cut by the end of a band is left open" {
  expect draw(tiling_of(["abb", "acd"]), 2) == """
    ┌───┬────
    │   │
    │   ├───┬
    │   │   │
    └───┴───┴

    ────┐
        │
    ┬───┤
    │   │
    ┴───┘
    """
}

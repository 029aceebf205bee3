fn tile_of(cells: [(Int, Int)]) -> Tile { Tile(cells.map(((column, row)) => Cell { column, row })) }

fn orientation_counts(cells: [(Int, Int)]) -> List<Int> {
  Turns.all.map(turns => orientations([tile_of(cells)], turns).size)
}

test "each kind of symmetry leaves the right number of orientations" {
  expect orientation_counts([(0, 0), (0, 1), (1, 0), (1, 1)]) == [1, 1, 1]  // O
  expect orientation_counts([(0, 0), (0, 1)]) == [2, 2, 1]                  // I
  expect orientation_counts([(0, 0), (1, 0), (2, 0), (1, 1)]) == [4, 4, 1]  // T
  expect orientation_counts([(0, 0), (1, 0), (0, 1)]) == [4, 4, 1]          // V
  expect orientation_counts([(1, 0), (2, 0), (0, 1), (1, 1)]) == [4, 2, 1]  // S
  expect orientation_counts([(0, 0), (0, 1), (0, 2), (1, 2)]) == [8, 4, 1]  // L
}

type Near = Int where -3 <= it <= 3

test "a tile is the same wherever its cells are, and in any order" (
  first: (Near, Near),
  rest: List<(Near, Near)>,
  shift: (Near, Near),
) {
  cells = ([first] + rest).map(((column, row)) => Cell { column, row })
  moved = cells.reversed().map(cell => cell.plus(Cell { column: shift.0, row: shift.1 }))
  expect Tile(moved) == Tile(cells)
}

test "naming a shape again in another orientation adds nothing" (rest: List<(Near, Near)>) {
  shape = Tile([Cell { column: 0, row: 0 }] + rest.map(((column, row)) => Cell { column, row }))
  once = orientations([shape], :free)
  expect orientations([shape, shape.rotated(), shape.transposed()], :free) == once
}

test "squares that only meet at a corner aren't connected" {
  expect tile_of([(0, 1), (1, 1), (1, 0)]).is_connected()
  expect not tile_of([(0, 0), (1, 1)]).is_connected()
}

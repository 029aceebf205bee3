// The board is 2 by 2, with a hole at the bottom right.
fn is_tiling(pieces: [List<(Int, Int)>]) -> Bool {
  board = Board { width: 2, length: 2, holes: Set.of([Cell { column: 1, row: 1 }]) }
  Tiling.of(board, pieces.map(piece => piece.map(((column, row)) => Cell { column, row })))
    is not none
}

expect is_tiling([[(0, 0), (0, 1)], [(1, 0)]])

test "a gap, an overlap, a covered hole or a cell off the board is refused" {
  expect not is_tiling([[(0, 0), (0, 1)]])
  expect not is_tiling([[(0, 0), (0, 1)], [(0, 0), (1, 0)]])
  expect not is_tiling([[(0, 0), (0, 1)], [(1, 0), (1, 1)]])
  expect not is_tiling([[(0, 0), (0, 1)], [(1, 0), (2, 0)]])
}

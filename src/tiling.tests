import ./helpers { tiles_of }

// The board is 2 by 2, with a hole at the bottom right. The tiles are a square and an upright
// domino.
fn is_tiling(pieces: [List<(Int, Int)>]) -> Bool {
  board = Board { width: 2, length: 2, holes: Set.of([Cell { column: 1, row: 1 }]) }
  tiles = tiles_of("x") + tiles_of("2x1")
  Tiling.of(board, tiles, pieces.map(piece => piece.map(((column, row)) => Cell { column, row })))
    is not none
}

expect is_tiling([[(0, 0), (0, 1)], [(1, 0)]])

test "a gap, an overlap, a covered hole or a cell off the board is refused" {
  expect not is_tiling([[(0, 0), (0, 1)]])
  expect not is_tiling([[(0, 0), (0, 1)], [(0, 0), (1, 0)]])
  expect not is_tiling([[(0, 0), (0, 1)], [(1, 0), (1, 1)]])
  expect not is_tiling([[(0, 0), (0, 1)], [(1, 0), (2, 0)]])
}

test "a piece has to be one of the tiles, and the same way up" {
  expect is_tiling([[(1, 0)], [(0, 1), (0, 0)]])
  expect not is_tiling([[(0, 0), (1, 0)], [(0, 1)]])
  expect not is_tiling([[(0, 0)], [(0, 1), (1, 0)]])
  expect not is_tiling([[(0, 0), (0, 1), (1, 0)]])
  expect not is_tiling([[(0, 0), (0, 1)], [(1, 0)], []])
}

test "a tiling meets a limit just if the right number of its pieces are among the limit's tiles" {
  pieces = [[0].list(), [1, 2].list(), [3].list()].map(piece => piece.map(column => Cell {
    column,
    row: 0,
  }))

  found = Tiling.of(Board { width: 1, length: 4 }, tiles_of("x") + tiles_of("domino"), pieces)
    else panic("it's a tiling")
  (word, used) = each(("x", 2), ("domino", 1), ("2x1", 0))
  least = each(0..4)
  most = each(least..4)
  expect found.meets_all([Quota { tiles: tiles_of(word), range: limits.Range { least, most } }])
    == (least <= used <= most)
}

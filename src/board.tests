import ./shapes

fn open_cells(board: Board) -> Text {
  rows = List.filled_by(board.width, row => {
    List
      .filled_by(board.length, column => if board.is_open(Cell { column, row }) {
        "x"
      } else {
        "."
      })
      .join("")
  })

  rows.join("/")
}

test "holes stay where they are, or repeat" {
  board = Board { width: 2, length: 7, holes: Set.of([Cell { column: 1, row: 0 }]) }
  expect open_cells(board) == "x.xxxxx/xxxxxxx"
  expect open_cells(Board { ..board, period: 3 }) == "x.xx.xx/xxxxxxx"
}

test "the cells to cover are counted wherever the board ends" {
  holes =
    Set.of([Cell { column: 0, row: 1 }, Cell { column: 2, row: 0 }, Cell { column: 2, row: 1 }])
  board = Board { width: 2, length: each(1..=10), holes, period: each(none, 3, 4) }
  expect board.open_count() == open_cells(board).count("x")
}

test "a tile doesn't fit over a hole or a side" {
  board = Board { width: 3, length: 3, holes: Set.of([Cell { column: 0, row: 2 }]) }
  hook = shapes.parse(".x/xx")[0].tile()
  expect board.fits(hook, Cell { column: 0, row: 1 })
  expect not board.fits(hook, Cell { column: 0, row: 0 })
  expect not board.fits(hook, Cell { column: 0, row: 2 })
  expect not board.fits(hook, Cell { column: 2, row: 1 })
}

test "a board changes where a hole comes or goes" {
  board = Board { width: 2, length: 30, holes: Set.of([Cell { column: 5, row: 1 }]) }
  expect board.first_change(2, 2) == 5 and board.first_change(6, 2) == 7
  expect board.first_change(8, 2) is none

  repeating = Board { ..board, period: 10 }
  expect repeating.first_change(8, 2) == 15
  expect repeating.first_change(20, each(10, 20)) is none
}

// Counting a board's open cells, a column at a time.
part of board

// How many cells a hole takes in the first columns, with its repeats.
spec fn Board.copies_before(self, hole: Cell, end: Int) -> Int {
  period = @period else @length
  if 0 <= hole.row < @width and 0 <= hole.column < min(period, end) {
    (end - hole.column).ceil_div(period)
  } else {
    0
  }
}

spec fn Board.has_copy_in(self, hole: Cell, column: Int) -> Bool {
  0 <= hole.row < @width and hole.column == column % (@period else @length)
}

proof fn copies_in_column(board: Board, holes: [Cell], column: Size) {
  claim holes.sum(hole => board.copies_before(hole, column + 1))
    == holes.sum(hole => board.copies_before(hole, column))
      + holes.count(hole => board.has_copy_in(hole, column))

  if holes.last() is some(last) { copies_in_column(board, holes[..holes.size - 1], column) }
}

proof fn one_in_each_row(cells: [Cell], rows: Size) {
  require cells.all_distinct(cell => cell.row), every cell in cells { 0 <= cell.row < rows }
  require every row in 0..rows {
    any cell in cells { cell.row == row }
  }

  claim cells.size == rows

  pigeonhole_in_range(cells, cell => cell.row, 0, rows)
  pigeonhole(range_list(0, rows), row => row, cells.map(cell => cell.row))
}

// Each of a column's rows has an open cell or a hole, and not both.
proof fn open_in_column(board: Board, cells: [Cell], column: Size) {
  require board.is_listed_by(cells), column < board.length
  claim cells.count(cell => cell.column == column)
      + board.holes.keys().count(hole => board.has_copy_in(hole, column))
    == board.width

  open = cells.filter(cell => cell.column == column)
  holes = board.holes.keys().filter(hole => board.has_copy_in(hole, column))
  first = column % (board.period else board.length)
  prove every row in 0..board.width {
    open.has(Cell { column, row }) != holes.has(Cell { column: first, row })
  }

  one_in_each_row(open + holes, board.width)
}

proof fn open_before(board: Board, cells: [Cell], end: Size) {
  require board.is_listed_by(cells), end <= board.length
  claim cells.count(cell => cell.column < end)
    == board.width * end - board.holes.keys().sum(hole => board.copies_before(hole, end))

  if end > 0 {
    open_before(board, cells, end - 1)
    open_in_column(board, cells, end - 1)
    copies_in_column(board, board.holes.keys(), end - 1)
    prove cells.count(cell => cell.column < end)
      == cells.count(cell => cell.column < end - 1) + cells.count(cell => cell.column == end - 1)
  }
}

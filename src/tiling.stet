// A tiling that's known to cover its board.
import ./board { Board }
import ./tile { Cell }

// Each piece is the cells that one tile covers.
pub type Pieces = List<List<Cell>>

pub type Tiling { pub readonly board: Board, pub readonly pieces: Pieces }
  // Each cell of the board is covered exactly once. No hole is, and nothing off the board.
  claim is_exact_cover(@board, @pieces.flatten())

spec fn is_exact_cover(board: Board, cells: [Cell]) -> Bool {
  every cell: Cell {
    cells.count(other => other == cell) == if board.is_open(cell) { 1 } else { 0 }
  }
}

// Returns none if the pieces overlap, stick out or leave a gap.
pub fn Tiling.of(board: Board, take pieces: Pieces) -> Tiling? {
  claim if result is some(tiling) {
    tiling.pieces == old pieces and identical(tiling.board, board)
  }

  if covers_exactly(board, pieces.flatten()) { Tiling { board, pieces } } else { none }
}

fn covers_exactly(board: Board, cells: [Cell]) -> Bool {
  claim if result { is_exact_cover(board, cells) }

  var covered = Set<Cell>()
  for at, cell in cells {
    invariant every each_cell: Cell {
      cells[..at].count(other => other == each_cell) == if covered.has(each_cell) { 1 } else { 0 }
    }

    invariant every each_cell in covered { board.is_open(each_cell) }

    if not board.is_open(cell) or covered.has(cell) { return false }
    covered.add(cell)
  }

  for column in 0..board.length {
    invariant every cell: Cell {
      if cell.column < column and board.is_open(cell) { covered.has(cell) }
    }

    for row in 0..board.width {
      invariant every cell: Cell {
        if cell.column == column and cell.row < row and board.is_open(cell) { covered.has(cell) }
      }

      if board.is_open(Cell { column, row }) and not covered.has(Cell { column, row }) {
        return false
      }
    }
  }

  true
}

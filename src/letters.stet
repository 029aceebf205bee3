// Draws a tiling as a grid of letters, with one for each cell.
import ./board { Board }
import ./shapes
import ./tile { Cell, Tile, slides_onto }
import ./tiling { Pieces, Tiling }

pub fn draw(tiling: Tiling) -> Text { rows_of(tiling).map(row => row.utf8_lossy()).join("\n") }

fn rows_of(drawn: Tiling) -> List<List<u8>> {
  claim has_size(result, drawn.board)

  // A hole is a period, and no other cell is.
  claim every cell: Cell {
    if drawn.board.has(cell) { shows(result, cell, '.') == not drawn.board.is_open(cell) }
  }

  claim every piece in drawn.pieces { shows_piece(result, piece) }
  claim every piece in drawn.pieces { stands_out(result, piece) }

  proof tiling.has_separate_pieces(drawn)
  var rows = List.filled(drawn.board.width, List.filled(drawn.board.length, u8('.')))
  var unnamed: Size = 0
  pieces = in_reading_order(drawn.pieces)
  for at, piece in pieces {
    invariant every cell: Cell {
      if drawn.board.has(cell) {
        shows(rows, cell, '.') == not any done in pieces[..at] { done.has(cell) }
      }
    }

    invariant every done in pieces[..at] { shows_piece(rows, done) }

    paint(edit rows, piece, letter_for(piece, edit unnamed))
  }

  rows
}

spec fn has_size(rows: [List<u8>], board: Board) -> Bool {
  rows.size == board.width and every row in rows { row.size == board.length }
}

spec fn shows(rows: [List<u8>], cell: Cell, letter: u8) -> Bool {
  0 <= cell.row < rows.size
    and 0 <= cell.column < rows[cell.row].size
    and rows[cell.row][cell.column] == letter
}

// The piece is all in one letter, which suits it.
spec fn shows_piece(rows: [List<u8>], piece: [Cell]) -> Bool {
  any letter: u8 {
    suits(letter, piece) and every cell in piece { shows(rows, cell, letter) }
  }
}

// No cell that shares a side with the piece has its letter, so it can be read back.
spec fn stands_out(rows: [List<u8>], piece: [Cell]) -> Bool {
  every cell in piece {
    every other: Cell {
      every letter: u8 {
        if share_a_side(cell, other) and shows(rows, cell, letter) and shows(rows, other, letter) {
          piece.has(other)
        }
      }
    }
  }
}

spec fn share_a_side(a: Cell, b: Cell) -> Bool {
  (a.row - b.row).abs() + (a.column - b.column).abs() == 1
}

// The letter is the capital of the piece's shape, as it lies, or a small one if that has no name.
spec fn suits(letter: u8, piece: [Cell]) -> Bool {
  any shape: Tile {
    slides_onto(piece, shape.cells)
      and if shapes.letter_of(shape) is some(capital) {
        letter == capital
      } else {
        letter is 'a'..='z'
      }
  }
}

// `unnamed` counts the pieces that have taken small letters.
fn letter_for(piece: [Cell], edit unnamed: Size) -> u8 {
  claim suits(result, piece) and result != '.'

  if shapes.letter_of(Tile(piece)) is some(capital) { return capital }
  small = 'a' + u8(unnamed % 26)
  unnamed += 1
  small
}

fn paint(edit rows: List<List<u8>>, piece: [Cell], letter: u8) {
  claim every board: Board { has_size(rows, board) == has_size(old rows, board) }
  claim every cell in piece { shows(rows, cell, letter) }
  claim every cell: Cell {
    every other: u8 {
      piece.has(cell) or shows(rows, cell, other) == shows(old rows, cell, other)
    }
  }

  for cell in piece { rows[cell.row][cell.column] = letter }
}

// Sorts the pieces as they're first met, reading each row from left to right, top row first.
fn in_reading_order(take pieces: Pieces) -> Pieces {
  pieces.sorted_by(piece => {
    piece.map(cell => (cell.row, cell.column)).min() else panic("a piece has a cell")
  })
}

// Draws a tiling as a grid of letters, with one for each cell.
part proofs/letters

import ./board { Board }
import ./shapes
import ./tile { Cell, Tile, slides_onto }
import ./tiling { Pieces, Tiling }

// A piece's neighbors have every character that it could take.
pub data OutOfLetters {}

pub fn OutOfLetters.message(self) -> Text {
  "a piece's neighbors have all the letters and digits. Leave out --letters to draw the outlines"
}

pub fn draw(tiling: Tiling) -> Text { rows_of(tiling).map(row => row.utf8_lossy()).join("\n") }

fn rows_of(drawn: Tiling) -> List<List<u8>> {
  claim if succeeds { has_size(result, drawn.board) }

  // A hole is a period, and no other cell is.
  claim if succeeds {
    every cell: Cell {
      if drawn.board.has(cell) { shows(result, cell, '.') == not drawn.board.is_open(cell) }
    }
  }

  claim if succeeds {
    every piece in drawn.pieces { shows_piece(result, piece) and stands_out(result, piece) }
  }

  proof tiling.has_separate_pieces(drawn)
  var rows = List.filled(drawn.board.width, List.filled(drawn.board.length, u8('.')))
  var next: Small = 'a'
  pieces = in_reading_order(drawn.pieces)
  for at, piece in pieces {
    invariant every cell: Cell {
      if drawn.board.has(cell) {
        shows(rows, cell, '.') == not any done in pieces[..at] { done.has(cell) }
      }
    }

    invariant every done in pieces[..at] { shows_piece(rows, done) }
    invariant every done in pieces[..at] { stands_out(rows, done) }

    proof is_untouched(pieces, at)
    add_piece(edit rows, piece, edit next)
  }

  rows
}

spec fn has_size(rows: [List<u8>], board: Board) -> Bool {
  rows.size == board.width and every row in rows { row.size == board.length }
}

spec fn shows(rows: [List<u8>], cell: Cell, letter: u8) -> Bool {
  0 <= cell.row < rows.size
    and 0 <= cell.column < rows[cell.row].size
    and rows[cell.row][cell.column] == letter
}

// The piece is all in one letter, which suits it.
spec fn shows_piece(rows: [List<u8>], piece: [Cell]) -> Bool {
  any letter: u8 {
    suits(letter, piece, rows) and every cell in piece { shows(rows, cell, letter) }
  }
}

// No cell that shares a side with the piece has its letter, so it can be read back.
spec fn stands_out(rows: [List<u8>], piece: [Cell]) -> Bool {
  every cell in piece {
    every other: Cell {
      every letter: u8 {
        if share_a_side(cell, other) and shows(rows, cell, letter) and shows(rows, other, letter) {
          piece.has(other)
        }
      }
    }
  }
}

spec fn share_a_side(a: Cell, b: Cell) -> Bool {
  (a.row - b.row).abs() + (a.column - b.column).abs() == 1
}

spec fn touches(cell: Cell, letter: u8, rows: [List<u8>]) -> Bool {
  any other: Cell { share_a_side(cell, other) and shows(rows, other, letter) }
}

spec fn is_beside(letter: u8, piece: [Cell], rows: [List<u8>]) -> Bool {
  any cell in piece { touches(cell, letter, rows) }
}

spec fn is_spare(letter: u8) -> Bool { letter is 'a'..='z' | '0'..='9' }

// The letter is the capital of the piece's shape, as it lies. Only if that has no name, or a
// neighbor has its capital, is it a small letter or a digit.
spec fn suits(letter: u8, piece: [Cell], rows: [List<u8>]) -> Bool {
  any shape: Tile {
    slides_onto(piece, shape.cells)
      and if shapes.letter_of(shape) is some(capital) {
        letter == capital or (is_spare(letter) and is_beside(capital, piece, rows))
      } else {
        is_spare(letter)
      }
  }
}

fn add_piece(edit rows: List<List<u8>>, piece: [Cell], edit next: Small) {
  proved require every cell in piece { shows(rows, cell, '.') }
  claim every board: Board { has_size(rows, board) == has_size(old rows, board) }
  claim if succeeds {
    every cell: Cell {
      shows(rows, cell, '.') == (shows(old rows, cell, '.') and not piece.has(cell))
    }
  }

  claim if succeeds { shows_piece(rows, piece) and stands_out(rows, piece) }
  claim every done: List<Cell> {
    if shows_piece(old rows, done) and stands_out(old rows, done) {
      shows_piece(rows, done) and stands_out(rows, done)
    }
  }

  letter = letter_for(piece, letters_beside(piece, rows), edit next) else fail OutOfLetters {}
  paint(edit rows, piece, letter)
  prove suits(letter, piece, rows) by { still_suits(letter, piece, old rows, rows) }
  prove every done: List<Cell> {
    if shows_piece(old rows, done) { shows_piece(rows, done) }
  } by {
    still_shows(done, old rows, rows)
  }
}

// A hole, or a cell that has no letter yet, gives a period.
fn letters_beside(piece: [Cell], rows: [List<u8>]) -> List<u8> {
  claim every letter: u8 { result.has(letter) == is_beside(letter, piece, rows) }

  var found = List<u8>()
  for cell in piece { add_letters_beside(edit found, cell, rows) }

  found
}

fn add_letters_beside(edit found: List<u8>, cell: Cell, rows: [List<u8>]) {
  claim every letter: u8 {
    found.has(letter) == ((old found).has(letter) or touches(cell, letter, rows))
  }

  others = cell.neighbors()
  for at, other in others {
    invariant every letter: u8 {
      found.has(letter)
        == ((old found).has(letter) or any done in others[..at] { shows(rows, done, letter) })
    }

    if rows.get(other.row) is some(row) and row.get(other.column) is some(letter) {
      found.push_unique(letter)
    }
  }
}

type Small = u8 where 'a' <= it <= 'z'

// `next` is the letter after the last small one that was given out.
fn letter_for(piece: [Cell], taken: [u8], edit next: Small) -> u8? {
  claim if result is some(letter) { letter != '.' and not taken.has(letter) }
  claim if result is some(letter) {
    every rows: List<List<u8>> {
      if every other in taken { is_beside(other, piece, rows) } { suits(letter, piece, rows) }
    }
  }

  claim result is not none or every letter: u8 {
    if is_spare(letter) { taken.has(letter) }
  }

  if shapes.letter_of(Tile(piece)) is some(capital) and not taken.has(capital) { return capital }

  small = first_free(next, 'z', taken)
    else first_free('a', 'z', taken)
    else return first_free('0', '9', taken)
  next = if small == 'z' { 'a' } else { small + 1 }
  small
}

fn first_free(first: u8, last: u8, taken: [u8]) -> u8? {
  for letter in first..=last {
    if not taken.has(letter) { return letter }
  }

  none
}

fn paint(edit rows: List<List<u8>>, piece: [Cell], letter: u8) {
  claim every board: Board { has_size(rows, board) == has_size(old rows, board) }
  claim every cell in piece { shows(rows, cell, letter) }
  claim every cell: Cell {
    every other: u8 {
      piece.has(cell) or shows(rows, cell, other) == shows(old rows, cell, other)
    }
  }

  for cell in piece { rows[cell.row][cell.column] = letter }
}

// Sorts the pieces as they're first met, reading each row from left to right, top row first.
fn in_reading_order(take pieces: Pieces) -> Pieces {
  pieces.sorted_by(piece => {
    piece.map(cell => (cell.row, cell.column)).min() else panic("a piece has a cell")
  })
}

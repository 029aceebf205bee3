// Writing a piece in a letter doesn't disturb the pieces before it.
part of letters

spec fn keeps_letters(before: [List<u8>], after: [List<u8>]) -> Bool {
  every cell: Cell {
    every letter: u8 {
      if letter != '.' and shows(before, cell, letter) { shows(after, cell, letter) }
    }
  }
}

proof fn still_suits(letter: u8, piece: [Cell], before: [List<u8>], after: [List<u8>]) {
  require keeps_letters(before, after), suits(letter, piece, before)
  claim suits(letter, piece, after)
}

proof fn still_shows(piece: [Cell], before: [List<u8>], after: [List<u8>]) {
  require keeps_letters(before, after), shows_piece(before, piece)
  claim shows_piece(after, piece)
}

proof fn is_untouched(pieces: [List<Cell>], at: Int) {
  require 0 <= at < pieces.size, every cell: Cell { pieces.count(piece => piece.has(cell)) <= 1 }
  claim every cell in pieces[at] {
    every done in pieces[..at] { not done.has(cell) }
  }
}

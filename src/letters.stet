// Draws a tiling as a grid of letters, with one for each cell.
import ./shapes
import ./tile { Cell, Tile }
import ./tiling { Pieces, Tiling }

const small_letters = "abcdefghijklmnopqrstuvwxyz"

pub fn draw(tiling: Tiling) -> Text { rows_of(tiling).map(row => row.utf8_lossy()).join("\n") }

fn rows_of(tiling: Tiling) -> List<List<u8>> {
  var rows = List.filled(tiling.board.width, List.filled(tiling.board.length, u8('.')))
  var unnamed = 0
  for piece in in_reading_order(tiling.pieces) {
    capital = shapes.letter_of(Tile(piece))
    letter = capital else small_letters[unnamed % small_letters.size]
    if capital is none { unnamed += 1 }
    for cell in piece { rows[cell.row][cell.column] = letter }
  }

  rows
}

// Sorts the pieces as they're first met, reading each row from left to right, top row first.
fn in_reading_order(take pieces: Pieces) -> Pieces {
  pieces.sorted_by(piece => {
    piece.map(cell => (cell.row, cell.column)).min() else panic("a piece has a cell")
  })
}

import ./board { Board }
import ./shapes { Shape }
import ./tile { Cell, Tile }
import ./tiling { Pieces, Tiling }
import ./tuning { Tuning }

// Returns the shapes that a word stands for, as they're named.
pub fn tiles_of(word: Str) -> List<Tile> { shapes.parse(word).map(shape => shape.tile()) }

// The words have spaces between them.
pub fn shapes_of(words: Str) -> List<Shape> {
  words.words().list().flat_map(word => shapes.parse(word))
}

// The pieces may have any shapes.
pub fn tiling_on(board: Board, pieces: Pieces) -> Tiling {
  Tiling.of(board, pieces.map(piece => Tile(piece)), pieces) else panic("it covers the board")
}

// Each letter is a piece, and a period is a hole.
pub fn tiling_of(rows: [Str]) -> Tiling {
  var cells = List<(u8, Cell)>()
  for row, line in rows {
    for column, letter in line.bytes { cells.push((letter, Cell { column, row })) }
  }

  var pieces = Map<u8, List<Cell>>()
  for (letter, cell) in cells { pieces.get_or_insert(letter, []).push(cell) }
  holes = Set.of(pieces.swap_remove('.') else [])
  tiling_on(Board { width: rows.size, length: rows[0].size, holes }, pieces.values())
}

// Scales all three budgets for memory. With 0, there are no cycles or stretches.
pub fn with_memory(bytes: Size) -> Tuning {
  Tuning { cycle_bytes: bytes, stock_bytes: bytes / 2, seam_bytes: bytes }
}

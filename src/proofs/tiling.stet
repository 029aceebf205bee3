// What an exact cover says about each piece.
part of tiling

// The pieces cover just the open cells, and no two share one.
pub proof fn has_separate_pieces(tiling: Tiling) {
  claim every cell: Cell {
    tiling.board.is_open(cell) == any piece in tiling.pieces { piece.has(cell) }
  }

  claim every a in tiling.pieces {
    every b in tiling.pieces {
      every cell in a {
        if b.has(cell) { a == b }
      }
    }
  } by {
    count_shared(tiling.pieces, a, b, cell)
  }
}

proof fn count_shared(pieces: [List<Cell>], a: [Cell], b: [Cell], cell: Cell) {
  claim if a != b and a.has(cell) and b.has(cell) {
    Int(pieces.has(a)) + Int(pieces.has(b))
      <= pieces.flat_map(piece => piece).count(other => other == cell)
  }

  if pieces.size > 0 { count_shared(pieces[..pieces.size - 1], a, b, cell) }
}

// What an exact cover says about each piece.
part of tiling

// The pieces cover just the open cells, and no two share one.
pub proof fn has_separate_pieces(tiling: Tiling) {
  claim every cell: Cell {
    tiling.board.is_open(cell) == any piece in tiling.pieces { piece.has(cell) }
  }

  claim every cell: Cell { tiling.pieces.count(piece => piece.has(cell)) <= 1 } by {
    count_holders(tiling.pieces, cell)
  }
}

proof fn count_holders(pieces: [List<Cell>], cell: Cell) {
  claim pieces.count(piece => piece.has(cell))
    <= pieces.flat_map(piece => piece).count(other => other == cell)

  if pieces.size > 0 { count_holders(pieces[..pieces.size - 1], cell) }
}

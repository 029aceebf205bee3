// A tiling's pieces have the areas of shapes that fit, and those add up to the board's.
part of area

proof fn multiples_add_up(parts: [Int], unit: Int) {
  require unit > 0, every part in parts { part % unit == 0 }
  claim parts.sum() % unit == 0
}

proof fn pieces_add_up(pieces: [List<Cell>]) {
  claim pieces.map(piece => piece.size).sum() == pieces.flat_map(cells => cells).size
}

proof fn piece_is_part(pieces: [List<Cell>], piece: [Cell], cell: Cell) {
  require any other in pieces { other == piece }
  claim piece.count(other => other == cell)
    <= pieces.flat_map(cells => cells).count(other => other == cell)
}

proof fn once_each(cells: [Cell]) {
  require every cell: Cell { cells.count(other => other == cell) <= 1 }
  claim cells.all_distinct(cell => cell)
}

proof fn piece_has_area(
  board: Board,
  pieces: Pieces,
  piece: [Cell],
  shape: Shape,
  turns: Turns,
  turned: Tile,
) {
  require is_exact_cover(board, pieces.flatten()), any other in pieces { other == piece }
  require shape.has_orientation(turned, turns), slides_onto(piece, turned.cells)
  claim piece.size == shape.area() and board.has_place_for(shape, turns)

  prove every cell: Cell {
    piece.count(other => other == cell) <= Int(board.is_open(cell))
  } by {
    piece_is_part(pieces, piece, cell)
  }

  once_each(piece)
  tile.keeps_area(piece, Motion {}, turned)
  prove every whole: Tile {
    every motion: Motion {
      if turns_into(whole.cells, motion, turned.cells) { whole.cells.size == turned.cells.size }
    }
  } by {
    tile.keeps_area(whole.cells, motion, turned)
  }

  piece_has_room(board, piece, turned)
}

proof fn piece_has_room(board: Board, piece: [Cell], turned: Tile) {
  require slides_onto(piece, turned.cells), every cell in piece { board.is_open(cell) }
  claim any anchor in piece { board.has_room(turned, anchor) }
}

proof fn areas_add_up(board: Board, named: [Shape], turns: Turns, pieces: Pieces, areas: [Int]) {
  require is_tiling(pieces, board, named, turns)
  require every shape in named {
    if board.has_place_for(shape, turns) { areas.has(shape.area()) }
  }

  claim board.is_listed_by(pieces.flatten()) and is_sum_of(areas, pieces.flatten().size)

  prove every piece in pieces {
    every shape in named {
      every turned: Tile {
        if shape.has_orientation(turned, turns) and slides_onto(piece, turned.cells) {
          areas.has(piece.size)
        }
      }
    }
  } by {
    piece_has_area(board, pieces, piece, shape, turns, turned)
  }

  pieces_add_up(pieces)
}

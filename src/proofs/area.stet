// A tiling's pieces have the areas of shapes that fit, and those add up to the board's.
part of area

proof fn multiples_add_up(parts: [Int], unit: Int) {
  require unit > 0, every part in parts { part % unit == 0 }
  claim parts.sum() % unit == 0
}

proof fn pieces_add_up(pieces: [List<Cell>]) {
  claim pieces.map(piece => piece.size).sum() == pieces.flat_map(cells => cells).size
}

proof fn piece_is_part(pieces: [List<Cell>], piece: [Cell], cell: Cell) {
  require any other in pieces { other == piece }
  claim piece.count(other => other == cell)
    <= pieces.flat_map(cells => cells).count(other => other == cell)
}

proof fn once_each(cells: [Cell]) {
  require every cell: Cell { cells.count(other => other == cell) <= 1 }
  claim cells.all_distinct(cell => cell)
}

proof fn piece_has_area(
  board: Board,
  pieces: Pieces,
  piece: [Cell],
  shape: Shape,
  turns: Turns,
  turned: Tile,
) {
  require is_exact_cover(board, pieces.flatten()), any other in pieces { other == piece }
  require shape.has_orientation(turned, turns), slides_onto(piece, turned.cells)
  claim piece.size == shape.area() and board.has_place_for(shape, turns)

  prove every cell: Cell {
    piece.count(other => other == cell) <= Int(board.is_open(cell))
  } by {
    piece_is_part(pieces, piece, cell)
  }

  once_each(piece)
  tile.keeps_area(piece, Motion {}, turned)
  prove every whole: Tile {
    every motion: Motion {
      if turns_into(whole.cells, motion, turned.cells) { whole.cells.size == turned.cells.size }
    }
  } by {
    tile.keeps_area(whole.cells, motion, turned)
  }

  piece_has_room(board, piece, turned)
}

proof fn piece_has_room(board: Board, piece: [Cell], turned: Tile) {
  require slides_onto(piece, turned.cells), every cell in piece { board.is_open(cell) }
  claim any anchor in piece { board.has_room(turned, anchor) }
}

proof fn areas_add_up(board: Board, named: [Shape], turns: Turns, pieces: Pieces, areas: [Int]) {
  require is_tiling(pieces, board, named, turns)
  require every shape in named {
    if board.has_place_for(shape, turns) { areas.has(shape.area()) }
  }

  claim board.is_listed_by(pieces.flatten()) and is_sum_of(areas, pieces.flatten().size)

  prove every piece in pieces {
    every shape in named {
      every turned: Tile {
        if shape.has_orientation(turned, turns) and slides_onto(piece, turned.cells) {
          areas.has(piece.size)
        }
      }
    }
  } by {
    piece_has_area(board, pieces, piece, shape, turns, turned)
  }

  pieces_add_up(pieces)
}

proof fn shapes_add_up(board: Board, named: [Shape], turns: Turns, pieces: Pieces, used: [Shape]) {
  require is_exact_cover(board, pieces.flatten()), is_tiling_by(pieces, used, board, named, turns)
  claim board.is_listed_by(pieces.flatten())
  claim used.sum(shape => shape.area()) == pieces.flatten().size
  claim every shape in used { named.has(shape) and board.has_place_for(shape, turns) }

  prove every i in 0..used.size {
    every turned: Tile {
      if used[i].has_orientation(turned, turns) and slides_onto(pieces[i], turned.cells) {
        pieces[i].size == used[i].area() and board.has_place_for(used[i], turns)
      }
    }
  } by {
    piece_has_area(board, pieces, pieces[i], used[i], turns, turned)
  }

  same_areas(pieces, used)
}

proof fn same_areas(pieces: [List<Cell>], used: [Shape]) {
  require used.size == pieces.size, every i in 0..used.size { pieces[i].size == used[i].area() }
  claim used.sum(shape => shape.area()) == pieces.flat_map(cells => cells).size

  if used.size > 0 { same_areas(pieces[..used.size - 1], used[..used.size - 1]) }
}

spec fn is_in_first(shape: Shape, groups: [List<Shape>], count: Int) -> Bool {
  any i in 0..groups.size { i < count and groups[i].has(shape) }
}

// The area of the pieces whose shapes are in the first few groups.
spec fn area_in(used: [Shape], groups: [List<Shape>], count: Int) -> Int {
  used.sum(shape => if is_in_first(shape, groups, count) { shape.area() } else { 0 })
}

proof fn group_takes_at_least(used: [Shape], groups: [List<Shape>], at: Int, smallest: Int) {
  require 0 <= at < groups.size
  require every shape in used {
    if groups[at].has(shape) {
      shape.area() >= smallest and not is_in_first(shape, groups, at)
    }
  }

  claim area_in(used, groups, at + 1)
    >= area_in(used, groups, at) + used.count(shape => groups[at].has(shape)) * smallest

  if used.size > 0 {
    group_takes_at_least(used[..used.size - 1], groups, at, smallest)
  }
}

proof fn group_takes_at_most(used: [Shape], groups: [List<Shape>], at: Int, largest: Int) {
  require 0 <= at < groups.size, largest >= 0
  require every shape in used {
    if groups[at].has(shape) { shape.area() <= largest }
  }

  claim area_in(used, groups, at + 1)
    <= area_in(used, groups, at) + used.count(shape => groups[at].has(shape)) * largest

  if used.size > 0 {
    group_takes_at_most(used[..used.size - 1], groups, at, largest)
  }
}

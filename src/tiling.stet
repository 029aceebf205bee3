// A tiling that's known to cover its board, with the right tiles.
part proofs/tiling

import ./board { Board }
import ./limits { Quota }
import ./tile { Cell, Tile, slides_onto }

// Each piece is the cells that one tile covers.
pub type Pieces = List<List<Cell>>

pub type Tiling {
  pub readonly board: Board,
  pub readonly tiles: ProofOnly<List<Tile>>,
  pub readonly pieces: Pieces,
}
  // Each cell of the board is covered exactly once. No hole is, and nothing off the board.
  claim is_exact_cover(@board, @pieces.flat_map(piece => piece))
  // Each piece is one of the tiles, slid into place.
  claim every piece in @pieces { is_placed_tile(piece, @tiles) }

spec fn is_placed_tile(piece: [Cell], tiles: [Tile]) -> Bool {
  any each_tile in tiles { slides_onto(piece, each_tile.cells) }
}

pub spec fn is_exact_cover(board: Board, cells: [Cell]) -> Bool {
  every cell: Cell {
    cells.count(other => other == cell) == if board.is_open(cell) { 1 } else { 0 }
  }
}

// Returns none if the pieces overlap, stick out or leave a gap, or if one isn't among the tiles.
pub fn Tiling.of(board: Board, tiles: [Tile], take pieces: Pieces) -> Tiling? {
  claim if result is some(tiling) {
    tiling.pieces == old pieces and identical(tiling.board, board) and tiling.tiles == tiles
  }

  // It refuses nothing else.
  claim if is_exact_cover(board, (old pieces).flatten())
      and every piece in old pieces { is_placed_tile(piece, tiles) } {
    result is not none
  }

  if not covers_exactly(board, pieces.flatten()) { return none }
  for piece in pieces {
    if not is_among(piece, tiles) { return none }
  }

  Tiling { board, tiles: proof_only(tiles), pieces }
}

pub spec fn Tiling.meets(self, quota: Quota) -> Bool {
  quota.range.has(@pieces.count(piece => is_placed_tile(piece, quota.tiles)))
}

pub fn Tiling.meets_all(self, quotas: [Quota]) -> Bool {
  claim result == every quota in quotas { @meets(quota) }

  quotas.all(quota => quota.range.allows(@pieces.count(piece => is_among(piece, quota.tiles))))
}

fn is_among(piece: [Cell], tiles: [Tile]) -> Bool {
  claim result == is_placed_tile(piece, tiles)

  if piece.is_empty() { return false }

  shape = Tile(piece)
  prove every other in tiles {
    if slides_onto(piece, other.cells) { shape == other }
  } by {
    tile.has_one_image(piece, tile.Motion {}, shape, other)
  }

  tiles.has(shape)
}

fn covers_exactly(board: Board, cells: [Cell]) -> Bool {
  claim result == is_exact_cover(board, cells)

  var covered = Set<Cell>()
  for at, cell in cells {
    invariant every each_cell: Cell {
      cells[..at].count(other => other == each_cell) == if covered.has(each_cell) { 1 } else { 0 }
    }

    invariant every each_cell in covered { board.is_open(each_cell) }

    if not board.is_open(cell) or covered.has(cell) { return false }
    covered.add(cell)
  }

  for column in 0..board.length {
    invariant every cell: Cell {
      if cell.column < column and board.is_open(cell) { covered.has(cell) }
    }

    for row in 0..board.width {
      invariant every cell: Cell {
        if cell.column == column and cell.row < row and board.is_open(cell) { covered.has(cell) }
      }

      if board.is_open(Cell { column, row }) and not covered.has(Cell { column, row }) {
        return false
      }
    }
  }

  true
}

import ./helpers { tiles_of }
import ./shapes { Picture }

// Takes a picture of the covered cells, and returns the gaps that a domino can't fill.
fn domino_gaps(board: Board, covered: Str) -> List<Cell> {
  start = Cell { column: 0, row: 0 }
  cells = List.filled_by(word_bits, distance => board.cell_after(start, distance))
  picture = Picture.parse(covered)
  edge = mask_where(cells, cell => picture.squares.has(cell))
  some(:gaps(patterns, blocked)) =
    Lookahead.at(board, tiles_of("domino"), none, start, 64) else panic("it tries each tile")
  gaps = unfillable_gaps([edge; lanes], patterns, blocked)[lanes - 1]
  cells.filter(cell => (gaps & mask_where(cells, other => other == cell)) != 0)
}

test "a cell that's walled in is a gap, whatever the walls are" {
  board = Board { width: 3, length: 9 }
  expect domino_gaps(board, "x./.x/x.") == [Cell { column: 0, row: 1 }]
  expect domino_gaps(board, "x./.x/.x").is_empty()

  // A domino can't wrap from the bottom of one column to the top of the next.
  expect domino_gaps(board, "x./xx/.x") == [Cell { column: 0, row: 2 }]

  holed = Board { ..board, holes: Set.of([Cell { column: 1, row: 1 }]) }
  expect domino_gaps(holed, "x/./x") == [Cell { column: 0, row: 1 }]
  expect domino_gaps(Board { ..board, length: 1 }, "./x/.") == [Cell { column: 0, row: 0 }]
}

test "a cell beyond the edge isn't a gap, since the board might end before it" {
  holes = Set.of([Cell { column: 2, row: 0 }])
  expect domino_gaps(Board { width: 1, length: 5, holes }, "x").is_empty()
}

test "each cell of a goal has to be covered, or in reach of a placement that fits" {
  ahead = Lookahead.toward(0b1111, [0b0011, 0b0110])
  var edges = [u64(0); lanes]
  edges[..4].copy_from([0b1000, 0b1010, 0b1100, 0b0111])
  expect ahead.hopeful(edges) == 0b0101
}

fn suits_trominoes(board: Board, covered: Str) -> Bool {
  start = Cell { column: 0, row: 0 }
  picture = Picture.parse(covered)
  edge = mask_where(
    List.filled_by(word_bits, i => board.cell_after(start, i)),
    cell => picture.squares.has(cell),
  )
  ahead = Lookahead.at(board, tiles_of("trominoes"), 3, start, 64) else panic("there's a test")
  ahead.hopeful([edge; lanes]) != 0
}

test "a whole family can fill pockets whose area is right" {
  board = Board { width: 3, length: 9 }
  expect suits_trominoes(
    board,
    each("...x/xxxx/x", "..x/.xx/xx", "x../..x/xxx", "...x/...x/xxx", "x/x/x"),
  )
  expect not suits_trominoes(board, each(".x/xx/x", "..x/..x/xx", "x./xx/.x", "xx./..x/xx"))
  expect not suits_trominoes(
    Board { ..board, holes: Set.of([Cell { column: 1, row: 1 }]) },
    "x/./x",
  )
}

test "a larger tile among dominoes can wall in a cell, so there's still a test" {
  tiles = tiles_of("domino") + tiles_of("U5")
  ahead = Lookahead.at(Board { width: 3, length: 9 }, tiles, 2, Cell { column: 0, row: 0 }, 64)
    else panic("there's a test")
  expect ahead.hopeful([0b101_010 << 58; lanes]) == 0
}

test "a pocket's area can be any sum of the tiles' areas" {
  areas = areas_of(tiles_of("pentominoes") + tiles_of("1x7") + tiles_of("1x70"))
  expect List.filled_by(word_bits, area => area).filter(area => (areas >> area) & 1 == 0)
    == [1, 2, 3, 4, 6, 8, 9, 11, 13, 16, 18, 23]
}

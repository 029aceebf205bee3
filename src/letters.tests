import random
import ./helpers { tiles_of, tiling_of, tiling_on }
import ./model

test "a named piece is a capital, and a hole is a period" {
  expect draw(tiling_of(["1112", "31.2", "3322"])) == "TTTJ\nLT.J\nLLJJ"
  expect draw(tiling_of(["..", ".."])) == "..\n.."
}

test "the other pieces take small letters in the order that the rows meet them" {
  // Piece 3 starts in an earlier column than piece 2, but the top row meets it later.
  expect draw(tiling_of(["1123", "1.23", "3333", "4455"])) == "LLab\nL.ab\nbbbb\nccdd"
}

test "the small letters begin again after z, and skip a neighbor's" {
  expect draw(tiling_of(["abcdefghijklmnopqrstuvwxyz", "123......................."]))
    == "abcdefghijklmnopqrstuvwxyz\nbcd......................."
}

// Lays 26 squares in a row, and then bars that have to take the first so many digits. Each bar
// touches the one before it, and has such a row above it with the other lower digits. Returns the
// column after the last.
fn lay_row(edit pieces: Pieces, start: Cell, digits: Int) -> Int {
  for i in 0..26 { pieces.push([Cell { ..start, column: start.column + i }]) }
  var end = start.column + 26
  for digit in 0..digits {
    end = lay_bar(edit pieces, Cell { ..start, column: end }, digit - 1)
  }

  end
}

fn lay_bar(edit pieces: Pieces, start: Cell, digits_above: Int) -> Int {
  end = lay_row(edit pieces, Cell { ..start, row: start.row - 1 }, digits_above)
  pieces.push(List.filled_by(end - start.column, i => Cell { ..start, column: start.column + i }))
  end
}

// The bottom row is one bar, whose neighbors have every small letter and so many digits.
fn crowded(digits: Int) -> Tiling {
  var pieces: Pieces = []
  length = lay_bar(edit pieces, Cell { column: 0, row: 6 }, digits)
  holes = Set.of(Tile.rectangle(7, length).cells).difference(Set.of(pieces.flatten()))
  tiling_on(Board { width: 7, length, holes }, pieces)
}

test "a piece takes the lowest digit that no neighbor has, until they run out" {
  for digits in 0..=9 {
    bottom = draw(crowded(digits)).lines()[6].char_list()
    expect bottom.all(symbol => symbol.to_digit(10) == digits)
  }

  expect draw(crowded(10)) fails OutOfLetters {}
}

fn expect_model_letters(found: Tiling) {
  expect draw(found) == model.in_letters(found.board, found.pieces)
}

test "each orientation of each shape of up to six squares has the model's letter" {
  family = each("monomino", "domino", "trominoes", "tetrominoes", "pentominoes", "hexominoes")
  for shape in tiles_of(family) {
    expect_model_letters(tiling_of(shapes.picture_of(shape).lines()))
  }
}

// Scatters holes and pieces of up to seven cells, and lists the pieces and their cells in any
// order.
fn scattered(seed: Int) -> Tiling {
  var rng = random.new(u64(seed))
  var board = Board { width: 1 + rng.below(14), length: 1 + rng.below(24) }
  var cells = copy Tile.rectangle(board.width, board.length).cells
  rng.shuffle(edit cells)

  var free = Set.of(cells), pieces: Pieces = []
  for start in cells {
    if not free.swap_remove(start) { continue }
    if rng.below(8) == 0 {
      board.holes.add(start)
      continue
    }

    var piece: List<Cell> = [start]
    for _ in 0..rng.below(20) {
      next = piece[rng.below(piece.size)].neighbors()[rng.below(4)]
      if piece.size < 7 and free.swap_remove(next) { piece.push(next) }
    }

    pieces.push(piece)
  }

  tiling_on(board, pieces)
}

test "any tiling has the model's letters" {
  set_time_limit(120s)
  var past_z = 0
  for seed in 0..100 {
    found = scattered(seed)
    expect_model_letters(found)
    past_z += Int(found.pieces.count(piece => piece.size is not 3..=5) > 26)
  }

  expect past_z >= 5
}

import random
import ./helpers { tiles_of, tiling_of }
import ./model

test "a named piece is a capital, and a hole is a period" {
  expect draw(tiling_of(["1112", "31.2", "3322"])) == "TTTJ\nLT.J\nLLJJ"
  expect draw(tiling_of(["..", ".."])) == "..\n.."
}

test "the other pieces take small letters in the order that the rows meet them" {
  // Piece 3 starts in an earlier column than piece 2, but the top row meets it later.
  expect draw(tiling_of(["1123", "1.23", "3333", "4455"])) == "LLab\nL.ab\nbbbb\nccdd"
}

test "the small letters begin again after z, even beside the same letter" {
  expect draw(tiling_of(["abcdefghijklmnopqrstuvwxyz", "123......................."]))
    == "abcdefghijklmnopqrstuvwxyz\nabc......................."
}

fn expect_model_letters(found: Tiling) {
  expect draw(found) == model.in_letters(found.board, found.pieces)
}

test "each orientation of each shape of up to six squares has the model's letter" {
  family = each("monomino", "domino", "trominoes", "tetrominoes", "pentominoes", "hexominoes")
  for shape in tiles_of(family) {
    expect_model_letters(tiling_of(shapes.picture_of(shape).lines()))
  }
}

// Scatters holes and pieces of up to seven cells, and lists the pieces and their cells in any
// order.
fn scattered(seed: Int) -> Tiling {
  var rng = random.new(u64(seed))
  var board = Board { width: 1 + rng.below(14), length: 1 + rng.below(24) }
  var cells = copy Tile.rectangle(board.width, board.length).cells
  rng.shuffle(edit cells)

  var free = Set.of(cells), pieces: Pieces = []
  for start in cells {
    if not free.swap_remove(start) { continue }
    if rng.below(8) == 0 {
      board.holes.add(start)
      continue
    }

    var piece: List<Cell> = [start]
    for _ in 0..rng.below(20) {
      next = piece[rng.below(piece.size)].neighbors()[rng.below(4)]
      if piece.size < 7 and free.swap_remove(next) { piece.push(next) }
    }

    pieces.push(piece)
  }

  Tiling.of(board, pieces.map(piece => Tile(piece)), pieces) else panic("it covers the board")
}

test "any tiling has the model's letters" {
  set_time_limit(120s)
  var past_z = 0
  for seed in 0..100 {
    found = scattered(seed)
    expect_model_letters(found)
    past_z += Int(found.pieces.count(piece => piece.size is not 3..=5) > 26)
  }

  expect past_z >= 5
}

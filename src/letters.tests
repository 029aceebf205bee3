import ./helpers { tiling_of }

test "a named piece is a capital, and a hole is a period" {
  expect draw(tiling_of(["1112", "31.2", "3322"])) == "TTTJ\nLT.J\nLLJJ"
  expect draw(tiling_of(["..", ".."])) == "..\n.."
}

test "the other pieces take small letters in the order that the rows meet them" {
  // Piece 3 starts in an earlier column than piece 2, but the top row meets it later.
  expect draw(tiling_of(["1123", "1.23", "3333", "4455"])) == "LLab\nL.ab\nbbbb\nccdd"
}

test "the small letters begin again after z, even beside the same letter" {
  expect draw(tiling_of(["abcdefghijklmnopqrstuvwxyz", "123......................."]))
    == "abcdefghijklmnopqrstuvwxyz\nabc......................."
}

fn resolved(word: Str, total: u64) -> u64? {
  (try (try Choice.parse(word)).resolve(Nat.from_u64(total))).to_u64()
}

expect resolved("4", 5) == 4 and resolved("last", 5) == 4 and resolved("random", 1) == 0
expect resolved("5", 5) is none

test "a board with no tilings has nothing to choose" {
  expect resolved(each("0", "last", "random"), 0) is none
}

test "a number is plain digits, and can have any number of them" {
  expect Choice.parse(each("", "-1", "+1", "1e3", "first")) is none
  expect Choice.parse("9".repeat(6000)) is some(:number(_))
}

test "a random choice can be any tiling" {
  expect Set.of(List.filled_by(300, _ => resolved("random", 5) else 99))
    == Set.of([u64(0), 1, 2, 3, 4])
}

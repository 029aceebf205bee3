fn resolved(word: Str, total: u64) -> u64? {
  (try (try Choice.parse(word)).resolve(Nat.from_u64(total))).to_u64()
}

expect resolved("4", 5) == 4 and resolved("last", 5) == 4 and resolved("random", 1) == 0
expect resolved("5", 5) is none

test "a board with no tilings has nothing to choose" {
  expect resolved(each("0", "last", "random"), 0) is none
}

test "a number is plain digits, and can have any number of them" {
  expect Choice.parse(each("", "-1", "+1", "1e3", "first")) is none
  expect Choice.parse("9".repeat(6000)) is some(:number(_))
}

test "a random choice can be any tiling" {
  expect Set.of(List.filled_by(300, _ => resolved("random", 5) else 99))
    == Set.of([u64(0), 1, 2, 3, 4])
}

// Each count should be about 1,000, and 200 more or fewer is over six standard deviations away.
test "a random choice favors no part of the range, however large the total is" {
  (parts, shift) = (each(3, 5, 8), each(0, 62, 64, 200))
  total = Nat.from_u64(u64(parts)).shl(shift)
  var counts = List.filled(parts, 0)
  for _ in 0..1000 * parts {
    number = Choice.random.resolve(total) else panic("there are tilings")
    counts[Int(number.shr(shift).to_u64() else panic("it's below the total"))] += 1
  }

  expect counts.all(count => 800 < count < 1200)
}

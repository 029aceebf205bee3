// Says which lengths have no tiling.
import big { Nat }

// `totals[n]` is the total for length n. Length 0 isn't listed.
pub fn describe_impossible(totals: [Nat]) -> Text {
  var impossible = List<Int>(), possible = List<Int>()
  for length in 1..totals.size {
    if totals[length].is_zero() { impossible.push(length) } else { possible.push(length) }
  }

  if impossible.is_empty() { return "none" }
  if possible.is_empty() { return "all" }

  listed = abbreviate(impossible)
  by_exceptions = "all except {abbreviate(possible)}"
  if by_exceptions.size < listed.size { by_exceptions } else { listed }
}

const shortest_abbreviated_run = 5

// Writes a run of evenly spaced numbers as its first two and its last, as in "3, 6, ..., 30".
fn abbreviate(numbers: [Int]) -> Text {
  var items = List<Text>(), rest = numbers
  while not rest.is_empty() {
    run = even_run(rest)
    if run >= shortest_abbreviated_run {
      items.push("{rest[0]}, {rest[1]}, ..., {rest[run - 1]}")
      rest = rest[run..]
    } else {
      items.push("{rest[0]}")
      rest = rest[1..]
    }
  }

  items.join(", ")
}

// Returns how many of the first numbers are evenly spaced.
fn even_run(numbers: [Int]) -> Int {
  for i in 2..numbers.size {
    if numbers[i] - numbers[i - 1] != numbers[1] - numbers[0] { return i }
  }

  numbers.size
}

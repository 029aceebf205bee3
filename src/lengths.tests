fn describe(longest: Int, is_possible: fn(Int) -> Bool) -> Text {
  describe_impossible(
    List.filled_by(longest + 1, n => Nat.from_u64(if is_possible(n) { 7 } else { 0 }))
  )
}

expect describe(9, _ => true) == "none"
expect describe(9, n => n == 0) == "all"
expect describe(9, n => n != 1 and n != 4) == "1, 4"
expect describe(30, n => n % 2 == 0) == "1, 3, ..., 29"
expect describe(31, n => n % 3 == 0 and n != 3) == "all except 6, 9, ..., 30"

// Reads a description as a person would.
fn is_called_impossible(description: Str, length: Int) -> Bool {
  if description == "none" or description == "all" { return description == "all" }

  items = description.trim_prefix("all except ").split_text(", ").list()
  var listed = List<Int>()
  for i, item in items {
    if item != "..." {
      listed.push(item.to_int() else panic("it's a number"))
      continue
    }

    (before, latest) = (listed[listed.size - 2], listed[listed.size - 1])
    last = items[i + 1].to_int() else panic("it's a number")
    for n in latest..last by latest - before { listed.push(n) }
  }

  listed.has(length) != description.starts_with("all except ")
}

test "a length is called impossible exactly when its total is 0" {
  for pattern in 0..1 << 12 {
    description = describe(12, n => n == 0 or (pattern >> (n - 1)) & 1 == 1)
    for n in 1..=12 {
      expect is_called_impossible(description, n) == ((pattern >> (n - 1)) & 1 == 0)
    }
  }
}

import ./layer { Moves }

// Asks for a column with each list of entries, and returns whether it had to be compiled.
fn compiles(bytes: Int, requests: [List<u64>]) -> List<Bool> {
  moves = [Moves<u64> { tiles: [1 << 63], nothing: 0 }]
  var cache = ColumnCache.new<u64>(bytes), compiled = List<Bool>()
  for entries in requests {
    var was_compiled = false
    column = cache.get(Frozen.of(entries), [true], () => {
      was_compiled = true
      Column.compile(entries, moves, 64)
    })

    expect column.exits.value == entries.map(edge => edge << 1)
    compiled.push(was_compiled)
  }

  compiled
}

test "a column is kept from its second use, if there's room" {
  expect compiles(1000, [[1], [1], [1], [1]]) == [true, true, false, false]
  expect compiles(0, [[1], [1], [1]]) == [true, true, true]
}

test "columns that only look alike aren't mixed up" {
  expect compiles(1000, [[1], [1], [2], [1], [2]]) == [true, true, true, false, false]
}

import ./helpers { with_memory }
import ./model
import ./samples { Sample }
import ./shapes
import ./totals
import ./tuning { Tuning }

fn every_number(total: Nat) -> List<Nat> {
  List.filled_by(Int(total.to_u64() else panic("it's small")), n => Nat.from_u64(u64(n)))
}

fn as_model(found: Tiling) -> model.Tiling { in_order(found.pieces) }

fn in_order(pieces: Pieces) -> model.Tiling {
  pieces.map(piece => piece.map(cell => (cell.column, cell.row)).sorted()).sorted()
}

fn expect_each_tiling_once(sample: Sample) {
  drawn = tilings(sample.puzzle(), total => every_number(total)).map(found => as_model(found))
  expect drawn.sorted() == model.tilings(sample, sample.length).keys().sorted()
}

test "the numbers below the total give each of the model's tilings once" (sample: Sample) {
  set_time_limit(120s)
  expect_each_tiling_once(sample.small())
}

test "they do so on boards of every shape" {
  set_time_limit(120s)
  for seed in 0..200 { expect_each_tiling_once(Sample.from_seed(seed).small()) }
}

// Returns the first, the last, and some neighboring numbers in between.
fn some_numbers(total: Nat) -> List<Nat> {
  last = total.checked_sub(Nat.from_u64(1)) else return []
  near_middle = List.filled_by(5, i => total.shr(1).add(Nat.from_u64(u64(i))))
  Set.of([Nat.zero(), last] + near_middle.filter(n => n.compare(total) < 0)).keys()
}

test "a long board's tilings differ, and don't depend on how the sweep is tuned" {
  set_time_limit(120s)
  for seed in 0..40 {
    puzzle = Sample.from_seed(seed).puzzle().with_length(40)
    drawn = tilings(puzzle, total => some_numbers(total))
    expect Set.of(drawn.map(found => as_model(found))).size
      == some_numbers(totals.total(puzzle)).size

    other = Sweep.new<WideEdge>(puzzle, Tuning { ..with_memory(0), part_size: 50 })
    expect retrace_all(other, total => some_numbers(total)) == drawn.map(found => found.pieces)
  }
}

test "stretches change no tiling's number" {
  set_time_limit(120s)
  puzzle = samples.scattered_puzzle(each(0..30))
  stretched = Sweep.new<u64>(puzzle, Tuning { stretch_caution: 0 })
  swept = Sweep.new<u64>(puzzle, with_memory(0))
  expect retrace_all(stretched, total => some_numbers(total))
    == retrace_all(swept, total => some_numbers(total))
}

test "an edge may take more than a word" {
  puzzle = Puzzle(Board { width: 9, length: 20 }, shapes.parse("1x9"), :free)
  drawn = tilings(puzzle, total => every_number(total))
  expect Set.of(drawn.map(found => as_model(found))).size == 19
}

test "the numbers give each of the model's tilings once, where the sweep goes round a cycle" {
  set_time_limit(120s)
  (width, shape, hole): (samples.Width, samples.Shape, u8?) =
    each((2, :domino, none), (3, :bar, none), (3, :domino, 0))
  sample = Sample {
    width,
    length: 12,
    shape,
    more_shapes: (none, none),
    turns: :free,
    holes: (hole, none, none),
    period: 3,
  }

  sweeper = Sweep.new<u64>(sample.puzzle(), Tuning { least_laps: 0 })
  drawn = retrace_all(sweeper, total => every_number(total)).map(pieces => in_order(pieces))
  expect drawn.size > 50 and drawn.sorted() == model.tilings(sample, 12).keys().sorted()
}

test "a board has the right total and different tilings, whether or not a column fits in a word" {
  set_time_limit(120s)
  side = each(21, 32, 63, 64, 65)
  var tiled = 0
  for seed in 0..24 {
    small = samples.varied_puzzle(seed)
    spare_rows = side - small.board.width
    puzzle = samples.walled_in(small, side, [0, spare_rows / 2, spare_rows][seed % 3])
    total = totals.total(puzzle)
    expect "{total}" == "{model.total_by_bits(small, small.board.length)}"

    numbers = some_numbers(total)
    expect Set.of(tilings(puzzle, _ => numbers).map(found => as_model(found))).size == numbers.size
    tiled += Int(numbers.size > 1)
  }

  expect tiled >= 5
}

test "limits strike out just the tilings that break them, and the rest keep their order" {
  set_time_limit(120s)
  var struck = 0
  first = 100 * each(0..3)
  for seed in first..first + 100 {
    sample = Sample.from_seed(seed).small()
    limits = sample.some_limits(seed)
    all = tilings(sample.puzzle(), total => every_number(total)).map(found => as_model(found))
    kept =
      tilings(sample.puzzle(limits), total => every_number(total)).map(found => as_model(found))
    expect kept == all.filter(found => model.meets_all(found, limits, sample.turns))
    struck += Int(1 < kept.size < all.size)
  }

  expect struck >= 5
}

fn meets_limits(pieces: Pieces, puzzle: Puzzle) -> Bool {
  puzzle.quotas.all(
    quota => quota.range.allows(pieces.count(piece => quota.tiles.has(Tile(piece))))
  )
}

test "they keep their order through folds and cycles, with either kind of tally" {
  set_time_limit(120s)
  (word, width, length): (Str, shapes.Side, shapes.Side) = each(
    ("domino", 2, 13),
    ("I3", 3, 18),
    ("trominoes", 2, 15),
    ("tetrominoes", 4, 5),
    ("pentominoes", 4, 5),
  )
  unlimited = Puzzle(Board { width, length }, shapes.parse(word), :free)
  all = tilings(unlimited, total => every_number(total)).map(found => found.pieces)
  var struck = 0
  for seed in 0..40 {
    puzzle = samples.with_limits(unlimited, seed)
    expected = all.filter(pieces => meets_limits(pieces, puzzle))
    expect tilings(puzzle, total => every_number(total)).map(found => found.pieces) == expected

    other = Sweep.new<TalliedWide>(puzzle, Tuning { part_size: 50, least_laps: 0 })
    expect retrace_all(other, total => every_number(total)) == expected
    struck += Int(1 < expected.size < all.size)
  }

  expect struck >= 2
}

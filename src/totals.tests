import ./board { Board }
import ./helpers { with_memory }
import ./model
import ./samples { Sample }
import ./shapes
import ./tile { Cell }

// Returns all the totals that `count` reports.
fn collected(count: fn(fn([Nat]))) -> List<Text> {
  var found = List<Text>()
  count(more => found.extend(more.map(each_one => "{each_one}")))
  found
}

// This counts as the command does.
fn all_totals(puzzle: Puzzle) -> List<Text> { collected(report => each_total(puzzle, report)) }

// This sweeps the whole board.
fn totals_by<E: Edge>(puzzle: Puzzle, tuning: Tuning) -> List<Text> {
  collected(report => sweep_whole(1, Sweep.new<E>(puzzle, tuning), report))
}

// This chooses the kind of edge, and may use a seam.
fn tuned_totals(puzzle: Puzzle, tuning: Tuning, shortest: Int = 1) -> List<Text> {
  collected(report => report_from(shortest, puzzle, tuning, report))
}

// This uses a seam wherever there can be one.
fn totals_by_halves(puzzle: Puzzle, shortest: Int = 1, bytes: Size = 1 << 30) -> List<Text> {
  tuned_totals(puzzle, Tuning { ..with_memory(bytes), least_laps: 1000, seam_caution: 0 }, shortest)
}

fn totals_of(word: Str, width: shapes.Side, length: shapes.Side) -> List<Text> {
  all_totals(Puzzle(Board { width, length }, shapes.parse(word), :free))
}

fn expect_totals(sample: Sample, expected: [Text]) {
  expect all_totals(sample.puzzle()) == expected
  expect "{total(sample.puzzle())}" == expected[expected.size - 1]
  expect totals_by_halves(sample.puzzle()) == expected
  expect totals_by<u64>(sample.puzzle(), Tuning {}) == expected
  expect totals_by<u64>(sample.puzzle(), Tuning { part_size: 2 }) == expected
  expect totals_by<u64>(sample.puzzle(), Tuning { stretch_caution: 0 }) == expected
  expect totals_by<WideEdge>(sample.puzzle(), Tuning { part_size: 2 }) == expected
}

test "each total is the number of tilings that the model lists" (any_size: Sample) {
  sample = any_size.small()
  expect_totals(sample, List.filled_by(sample.length, i => "{model.tilings(sample, i + 1).size}"))
}

test "each total of a larger board is what the model counts" {
  set_time_limit(120s)
  for seed in 0..300 {
    sample = Sample.from_seed(seed)
    expect_totals(sample, List.filled_by(sample.length, i => "{model.total(sample, i + 1)}"))
  }
}

test "reusing columns changes no total of a longer board" (sample: Sample) {
  puzzle = sample.puzzle().with_length(30)
  expected = totals_by<u64>(puzzle, with_memory(0))
  expect totals_by<u64>(puzzle, Tuning {
    ..with_memory(each(300, 1 << 20)),
    least_laps: each(0, 4),
  }) == expected
}

test "a kept column isn't used where a distant hole is in the way" {
  board = Board { width: 3, length: 40, holes: Set.of([Cell { column: 30, row: each(0..3) }]) }
  puzzle = Puzzle(board, shapes.parse("x") + shapes.parse("1x4"), :free)
  expect totals_by<u64>(puzzle, Tuning {}) == totals_by<u64>(puzzle, with_memory(0))
}

test "it agrees with published counts" {
  expect totals_of("domino", 8, 8).last() == "12988816"
  expect totals_of("domino", 12, 12).last() == "53060477521960000"
  expect totals_of("trominoes", 3, 6) == ["1", "3", "10", "23", "62", "170"]
  expect totals_of("tetrominoes", 4, 6) == ["1", "4", "23", "117", "454", "2003"]
  expect totals_of("pentominoes", 5, 5) == ["1", "5", "56", "501", "4006"]
}

test "a board that's far wider than it's long takes no longer" {
  expect totals_of("domino", 90, 2) == ["1", "4660046610375530309"]
}

test "counts carry across many limbs" {
  var previous = Nat.from_u64(1), fibonacci = Nat.from_u64(1)
  for total in totals_of("domino", 2, 1000) {
    expect total == "{fibonacci}"
    (previous, fibonacci) = (fibonacci, fibonacci.add(previous))
  }
}

// On a board as wide as the bar, a(n) = a(n - 1) + a(n - width).
test "bars on both sides of the largest span that fits in a word" {
  width = each(8, 9, 12)
  var expected = List.filled(width, 1)
  for n in width..=40 { expected.push(expected[n - 1] + expected[n - width]) }
  expect totals_of("1x{width}", width, 40) == expected[1..].map(n => "{n}")
  expect totals_of("1x{each(64, 65)}", 1, 65).count(total => total == "1") == 1
}

// With upright dominoes and a bar as wide as the board, a(n) = a(n - 1) + a(n - bar).
test "a bar that reaches past all the cells that divide a layer" {
  bar = each(70, 200)
  var expected = List.filled(bar, 1)
  for n in bar..=450 { expected.push(expected[n - 1] + expected[n - bar]) }
  puzzle =
    Puzzle(Board { width: 2, length: 450 }, shapes.parse("2x1") + shapes.parse("2x{bar}"), :fixed)
  expect totals_by<WideEdge>(puzzle, Tuning { part_size: 20 }) == expected[1..].map(n => "{n}")
}

test "edges are only merged with their images where the rest of the board is symmetric" {
  holes: (u8?, u8?, u8?) = each((8, 11, none), (8, 11, 1), (8, 11, 21), (none, none, none))
  sample = Sample {
    width: 4,
    length: 12,
    shape: :hook,
    more_shapes: (:corner, none),
    turns: each(tile.Turns.all),
    holes,
    period: none,
  }

  expect_totals(sample, List.filled_by(12, i => "{model.total(sample, i + 1)}"))
}

test "meeting halfway changes no total, and nor does giving up on it" {
  set_time_limit(120s)
  for seed in 0..60 {
    length = 25 + seed
    puzzle =
      Sample { ..Sample.from_seed(seed), holes: (none, none, none) }.puzzle().with_length(length)
    expected = totals_by<u64>(puzzle, Tuning {})
    expect totals_by_halves(puzzle) == expected
    expect totals_by_halves(puzzle, length) == expected.last_items(1)
    expect totals_by_halves(puzzle.with_length(25), bytes: 500) == expected[..25]
  }
}

test "the lookahead, folds and seams change no total, with whole families and odd shapes" {
  set_time_limit(120s)
  var tiled = 0
  first = 100 * each(0..4)
  for seed in first..first + 100 {
    puzzle = samples.varied_puzzle(seed)
    length = puzzle.board.length
    expected = List.filled_by(length, i => "{model.total_by_bits(puzzle, i + 1)}")
    expect totals_by<u64>(puzzle, Tuning { least_laps: 0 }) == expected
    expect totals_by_halves(puzzle) == expected
    expect totals_by_halves(puzzle, length) == expected.last_items(1)
    tiled += Int(expected.any(count => count != "0"))
  }

  expect tiled > 50
}

test "limits give the model's totals, with whole families and odd shapes, and any kind of edge" {
  set_time_limit(120s)
  var struck = 0
  first = 50 * each(0..4)
  for seed in first..first + 50 {
    unlimited = samples.varied_puzzle(seed)
    puzzle = samples.with_limits(unlimited, seed)
    length = puzzle.board.length
    expected = List.filled_by(length, i => "{model.total_by_bits(puzzle, i + 1)}")
    expect totals_by_halves(puzzle) == expected
    expect totals_by<TalliedWide>(puzzle, Tuning { part_size: 50, least_laps: 0 }) == expected
    expect "{total(puzzle.transposed())}" == expected[length - 1]
    struck += Int(expected.any(count => count != "0") and expected != totals_by_halves(unlimited))
  }

  expect struck > 15
}

test "reusing columns changes no total with limits" {
  set_time_limit(120s)
  for seed in 0..40 {
    puzzle = samples.with_limits(Sample.from_seed(seed).puzzle().with_length(40), seed)
    expect tuned_totals(puzzle, Tuning { least_laps: 0 }) == tuned_totals(puzzle, with_memory(0))
  }
}

test "stretches change no total, even with limits, or with little credit or memory" {
  set_time_limit(120s)
  seed = each(0..80)
  unlimited = samples.scattered_puzzle(seed)
  puzzle = if seed % 3 == 0 { samples.with_limits(unlimited, seed) } else { unlimited }
  swept = tuned_totals(puzzle, with_memory(0))
  for tuning in [
    Tuning { stretch_caution: 0 },
    Tuning { stretch_caution: 1 },
    Tuning { ..with_memory(40_000), stretch_caution: 0 },
  ] {
    expect tuned_totals(puzzle, tuning) == swept
  }
}

import ./board { Board }
import ./shapes
import ./sweep { Sweep }

test "the totals are those of the sweep that stores its edges" {
  set_time_limit(120s)
  width = each(2..=13)
  puzzle = Puzzle(Board { width, length: 40 }, shapes.parse("domino"), :free)
  var sweeper = Sweep.new<u64>(puzzle), frontier = sweeper.start(), expected = List<Nat>()
  sweeper.report_to(edit frontier, 40, more => expected.extend(more))

  var found = List<Nat>()
  each_total(width, 40, more => found.extend(more))
  expect found == expected
  for length in [1, 2, 3, 37, 38, 39, 40] { expect total(width, length) == expected[length - 1] }
}

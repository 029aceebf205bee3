import ./board { Board }
import ./shapes
import ./sweep { Sweep }

test "the totals are those of the sweep that stores its edges" {
  set_time_limit(120s)
  width = each(2..=15)
  puzzle = Puzzle(Board { width, length: 40 }, shapes.parse("domino"), :free)
  var sweeper = Sweep.new<u64>(puzzle), frontier = sweeper.start(), expected = List<Nat>()
  sweeper.report_to(edit frontier, 40, more => expected.extend(more))

  var found = List<Nat>()
  each_total(width, 40, more => found.extend(more))
  expect found == expected
  for length in [1, 2, 3, 37, 38, 39, 40] { expect total(width, length) == expected[length - 1] }
}

test "a shape that's too large for the board doesn't keep dominoes from this sweep" {
  (word, has_room) = each(("25x1", false), ("x".repeat(25), false), ("24x1", true))
  named = shapes.parse("domino") + shapes.parse(word)
  expect suits(Puzzle(Board { width: 24, length: 24 }, named, :free), 12) != has_room
}

// The widest boards take too much memory to sweep in a test, but their passes can be looked at.
test "at every width, a pass's sums stay in their blocks, and its limbs have room for them" {
  set_time_limit(120s)
  width = each(2..=40)
  var ways_to_fill = (1, 1)
  for _ in 1..width {
    ways_to_fill = (ways_to_fill.1, ways_to_fill.0 + ways_to_fill.1)
  }

  passes = passes_for(width)
  expect passes[0].size == passes[1].size
  for column in passes {
    expect ways_to_fill.1 < 1 << (63 - column.limb_bits)
    expect are_apart(column.across, column.size)
    expect column.across.sum(each_span => Int(each_span.size)) == choose(width - 2, width / 2 - 1)
    expect column.blocks.all(block => are_apart(block.before + block.after, block.size()))
  }
}

fn are_apart(spans: [Span], size: Size) -> Bool {
  spans.all(each_span => {
    (low, high) = (min(each_span.from, each_span.to), max(each_span.from, each_span.to))
    low + each_span.size <= high <= size - each_span.size
  })
}

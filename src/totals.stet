// Counts the tilings of a board, or of each of its lengths.
import big { Nat }
import ./dominoes
import ./edge { Edge, WideEdge }
import ./frontier { Frontier }
import ./layer { Layer }
import ./puzzle { Puzzle }
import ./seam { Seam }
import ./sweep { Sweep }
import ./tallied { TalliedWide, TalliedWord }
import ./tuning { Tuning }

// Calls `report` with the number of ways to tile the board's first column, its first two, and so on
// to its whole length. They come in order, a few at a time.
pub fn each_total<F>(puzzle: Puzzle, report: fn([Nat]) fails F) {
  if puzzle.is_upright() {
    for length in 1..=puzzle.board.length { report([total(puzzle.with_length(length))]) }
  } else if dominoes.suits(puzzle, puzzle.board.length) {
    dominoes.each_total(puzzle.board.width, puzzle.board.length, report)
  } else {
    report_from(1, puzzle, Tuning {}, report)
  }
}

// Returns the number of ways to tile the whole board.
pub fn total(puzzle: Puzzle) -> Nat {
  lying = if puzzle.is_upright() { puzzle.transposed() } else { puzzle }
  if dominoes.suits(lying, lying.board.length / 2) {
    return dominoes.total(lying.board.width, lying.board.length)
  }

  var found = List<Nat>()
  report_from(lying.board.length, lying, Tuning {}, more => found.extend(more))
  found[0]
}

// Reports the total for each length from `shortest` on.
fn report_from<F>(shortest: Int, puzzle: Puzzle, tuning: Tuning, report: fn([Nat]) fails F) {
  match puzzle.edge_kind() {
    :word => sweep_words(shortest, puzzle, tuning, report)
    :wide => sweep_whole(shortest, Sweep.new<WideEdge>(puzzle, tuning), report)
    :tallied_word => sweep_whole(shortest, Sweep.new<TalliedWord>(puzzle, tuning), report)
    :tallied_wide => sweep_whole(shortest, Sweep.new<TalliedWide>(puzzle, tuning), report)
  }
}

fn sweep_whole<E: Edge, F>(shortest: Int, take sweeper: Sweep<E>, report: fn([Nat]) fails F) {
  var frontier = sweeper.start()
  advance(edit sweeper, edit frontier, sweeper.table.board.length, shortest, report)
}

// Only plain edges of one word can meet at a seam.
fn sweep_words<F>(shortest: Int, puzzle: Puzzle, tuning: Tuning, report: fn([Nat]) fails F) {
  var sweeper = Sweep.new<u64>(puzzle, tuning), frontier = sweeper.start()
  if meet_halfway(puzzle, edit sweeper, edit frontier, shortest, report) is some(rest) {
    report(rest)
  } else {
    advance(edit sweeper, edit frontier, puzzle.board.length, shortest, report)
  }
}

fn advance<E: Edge, F>(
  edit sweeper: Sweep<E>,
  edit frontier: Frontier<E>,
  end: Int,
  shortest: Int,
  report: fn([Nat]) fails F,
) {
  sweeper.skip_to(edit frontier, min(end, shortest - 1))
  sweeper.report_to(edit frontier, end, report)
}

// Sweeps half of the board, and returns the totals that are wanted from the other half. It gives
// up, and leaves the frontier where it got to, if going on would be faster or the layers don't fit.
fn meet_halfway<F>(
  puzzle: Puzzle,
  edit sweeper: Sweep<u64>,
  edit frontier: Frontier<u64>,
  shortest: Int,
  report: fn([Nat]) fails F,
) -> List<Nat>? {
  joint = try Seam.of(puzzle)
  length = puzzle.board.length

  // The seam can't give the totals before the cut, so the sweep has to get there if any are wanted.
  balanced = (length + joint.depth()) / 2
  cut = if shortest > balanced { balanced } else { length.ceil_div(2) }
  last = if shortest > cut { length - cut } else { cut }
  if cut < joint.depth() or length - cut < sweeper.tuning.seam_caution * joint.cost() {
    return none
  }

  var left: Layer<u64>? = none, rights = List<Layer<u64>>(), lengths = List<Int>()
  var spare_bytes: Int = sweeper.tuning.seam_bytes
  for column in 0..=last {
    advance(edit sweeper, edit frontier, column, shortest, report)
    :listed(layer) = frontier.form else return none
    if spare_bytes < 0 { return none }
    if column == cut - joint.depth() { left = copy layer }
    if max(shortest, cut + 1) <= cut + column <= length and puzzle.suits_area(cut + column) {
      spare_bytes -= layer.bytes()
      lengths.push(cut + column)
      if column < last { rights.push(copy layer) }
    }
  }

  // The last layer is the largest, and needn't be copied.
  finished = replace(edit frontier, sweeper.start())
  :listed(largest) = take finished.form else panic("the sweep hasn't entered a lap")
  if rights.size < lengths.size { rights.push(largest) }

  first = max(shortest, cut + 1)
  var rest = List.filled(length + 1 - first, Nat.zero())
  if rights.is_empty() { return rest }

  for i, joined in joint.join(
    edit sweeper.crew,
    left else panic("the sweep passed the seam's start"),
    rights,
  ) {
    rest[lengths[i] - first] = joined
  }

  rest
}

// A column's trellis, compiled to the fewest additions that carry the counts across it.
//
// It works in place, on a table with a row of limbs for each count. The limbs have spare bits, so a
// whole row is added at once, and carries wait until the column's end.
//
// The additions have no test for overflow. Each circuit is tried once on the largest limbs that it
// can be given, and it's proved that no smaller ones can then make a sum wrap.
part proofs/circuit

import ./band { LimbBits, Pass, Row, have_room, largest_limb }
import ./trellis { Link, Node }

// A position in the table.
type Slot = u32

// Some sums that have the same number of terms.
data Run { terms: Size, sums: Size }

data Transfer { from: Slot, to: Slot }

data Program {
  runs: List<Run>,
  operands: List<Slot>,  // For each sum, its slot and then those of its terms.
  transfers: List<Transfer>,
  entry_count: Size,
  slot_count: Size,
}

// Testing the slots once here saves a test for each term that's added.
pub type Circuit {
  program: Frozen<Program>,
  pub readonly limb_bits: LimbBits,  // The most for which no sum can overflow.
} where every i in 0..program.operands.size { program.operands[i] < program.slot_count }
  claim fill_exits(@program.transfers)
  claim @program.never_wraps(@limb_bits)

pub fn Circuit.bytes(self) -> Size { 4 * @program.operands.size + 8 * @exit_count() }

// Sums are done in the order of their nodes' ranks, which have to rise along each link. Returns
// none if a count can grow by more bits than a limb can spare.
pub fn Circuit.compile(entry_count: Size, links: [Link], exits: [Node], ranks: [u32]) -> Circuit? {
  needed = trellis.links_toward(exits, links, ranks.size)
  limb_bits = try LimbBits.of(63 - most_paths(entry_count, needed, ranks.size).bit_width())
  graph = Graph(entry_count, needed, ranks.size)

  var uses = List.filled(ranks.size, u32(0))
  for term in graph.terms { uses[term] += 1 }
  for exit in exits { uses[graph.origins[exit]] += 1 }

  // A sum takes the slot that was freed last, which is often that of its own term.
  var slots = List.filled_by(ranks.size, node => Slot(node)), slot_count = entry_count
  var free = List<Slot>(), runs = List<Run>(), operands = List<Slot>()
  sums = graph.sums_in_order(ranks)
  operands.reserve_exact(sums.size + graph.terms.size)
  for sum in sums {
    terms = graph.terms_of(sum)
    for term in terms {
      uses[term] -= 1
      if uses[term] == 0 { free.push(slots[term]) }
    }

    slots[sum] = free.pop() else Slot(slot_count)
    slot_count = max(slot_count, Int(slots[sum]) + 1)
    count_sum(edit runs, terms.size)
    operands.push(slots[sum])
    for term in terms { operands.push(slots[term]) }
  }

  var program = Program {
    runs,
    operands,
    transfers: [],
    entry_count,
    slot_count: max(slot_count, exits.size),
  }

  program.plan_transfers(exits.map(exit => slots[graph.origins[exit]]))
  if not program.check_exits() { panic("each exit has a transfer") }
  if not program.check_room(limb_bits) { panic("the limbs have a spare bit for each doubling") }
  Circuit { program: Frozen.of(program), limb_bits }
}

// Does the sums with each entry as large as it can be. The other slots may start with anything.
fn Program.check_room(self, limb_bits: LimbBits) -> Bool {
  claim result == @never_wraps(limb_bits)

  var bounds = List.filled_by(@slot_count, slot => if slot < @entry_count {
    largest_limb(limb_bits)
  } else {
    u64.max_value()
  })

  var at = 0
  for done, run in @runs {
    // The runs so far have fitted, so the rest decide.
    invariant @never_wraps(limb_bits) == @fits_from(bounds, done, at)

    operands = @operands[at..at + run.sums * (run.terms + 1)]
    at += operands.size
    if not add_bounds(edit bounds, operands, run.terms) { return false }
  }

  true
}

// Returns false if a sum overflows.
fn add_bounds(edit bounds: [u64], operands: [Slot], terms: Size) -> Bool {
  require terms > 0
  claim if bounds_after(old bounds, operands, terms, 0) is some(after) {
    result and bounds == after
  } else {
    not result
  }

  var at: Size = 0
  while at + terms < operands.size {
    invariant bounds_after(bounds, operands, terms, at)
      == bounds_after(old bounds, operands, terms, 0)

    var sum: i128 = 0
    for i in 0..terms {
      invariant sum == bound_of_sum(bounds, operands, at, i)

      sum += bounds[operands[at + 1 + i]]
    }

    bounds[operands[at]] = u64.of(sum) else return false
    at += terms + 1
  }

  true
}

spec fn fill_exits(transfers: [Transfer]) -> Bool {
  every slot in 0..transfers.size { is_filled_by(transfers, slot) }
}

spec fn is_filled_by(transfers: [Transfer], slot: Int) -> Bool {
  any transfer in transfers { transfer.to == slot }
}

fn Program.check_exits(self) -> Bool {
  claim if result { fill_exits(@transfers) }

  var is_filled = List.filled(@transfers.size, false)
  for transfer in @transfers {
    invariant every slot in 0..is_filled.size {
      if is_filled[slot] { is_filled_by(@transfers, slot) }
    }

    is_filled[transfer.to] = true
  }

  not is_filled.has(false)
}

// Returns the most paths that lead to any node, or the largest u64 if there are more.
fn most_paths(entry_count: Size, links: [Link], node_count: Size) -> u64 {
  var paths = List.filled_by(node_count, node => u64(Int(node < entry_count)))
  for link in links {
    paths[link.target] = paths[link.target].saturating_add(paths[link.source])
  }

  paths.max() else 0
}

// A node with one link has the same count as its source. So each node's count is that of its
// origin, which is an entry or a sum. The terms are origins too.
type Graph { origins: List<Node>, starts: List<u32>, terms: List<Node> }

fn Graph.new(entry_count: Size, links: [Link], node_count: Size) -> Graph {
  var sources = List.filled(node_count, u32(0))
  for link in links { sources[link.target] += 1 }

  // Each node's start begins at its end, and moves down as its terms are filled in.
  var starts = List.filled(node_count + 1, u32(0)), term_count: u32 = 0
  for node in entry_count..node_count {
    term_count += if sources[node] > 1 { sources[node] } else { 0 }
    starts[node] = term_count
  }

  starts[node_count] = term_count
  var origins = List.filled_by(node_count, node => Node(node))
  var terms = List.filled(term_count, Node(0))
  for link in links {
    if sources[link.target] == 1 {
      origins[link.target] = origins[link.source]
    } else {
      starts[link.target] -= 1
      terms[starts[link.target]] = origins[link.source]
    }
  }

  Graph { origins, starts, terms }
}

inline fn Graph.terms_of(self, node: Int) -> [Node] { @terms[@starts[node]..@starts[node + 1]] }

// Within a rank, sums of the same size go together, so that the loops over them are predictable.
fn Graph.sums_in_order(self, ranks: [u32]) -> List<Node> {
  var sums = List<Node>(), most_terms = 0
  for node in 0..ranks.size {
    terms = @terms_of(node).size
    most_terms = max(most_terms, terms)
    if terms > 0 { sums.push(Node(node)) }
  }

  sums.sort_by_int(sum => Int(ranks[sum]) * (most_terms + 1) + @terms_of(sum).size)
  sums
}

fn count_sum(edit runs: List<Run>, terms: Size) {
  if edit runs.last() is some(run) and run.terms == terms {
    run.sums += 1
  } else {
    runs.push(Run { terms, sums: 1 })
  }
}

// Brings the count in `sources[i]` to slot i, in an order that overwrites none before it's read.
fn Program.plan_transfers(edit self, take sources: List<Slot>) {
  var readers = List.filled(@slot_count, u32(0)), is_done = List.filled(sources.size, false)
  for to, from in sources {
    if from != to { readers[from] += 1 }
  }

  @transfers.reserve_exact(sources.size)
  for may_break_rings in [false, true] {
    for start in 0..sources.size {
      if may_break_rings and not is_done[start] {
        @break_ring(edit sources, start)
        readers[start] = 0
        readers.push(1)
      }

      var to = start
      while to < sources.size and not is_done[to] and readers[to] == 0 {
        from = sources[to]
        @transfers.push(Transfer { from, to: Slot(to) })
        is_done[to] = true
        if from != to { readers[from] -= 1 }
        to = from
      }
    }
  }
}

// In a ring, each transfer waits for the next. A sum of one term saves one count in a new slot.
fn Program.break_ring(edit self, edit sources: [Slot], start: Int) {
  var reader = start
  while sources[reader] != start { reader = sources[reader] }
  sources[reader] = Slot(@slot_count)
  count_sum(edit @runs, 1)
  @operands.extend([Slot(@slot_count), Slot(start)])
  @slot_count += 1
}

pub Circuit is Pass {
  fn entry_count(self) -> Size { @program.entry_count }
  fn exit_count(self) -> Size { @program.transfers.size }
  fn slot_count(self) -> Size { @program.slot_count }
  fn widest_row(self) -> Row { :sixteen }

  fn run(self, edit table: [u64], row: Row, edit carries: [u32], limb_bits: LimbBits) {
    match row {
      :one => run_rows<1>(self, edit table, edit carries, limb_bits)
      :two => run_rows<2>(self, edit table, edit carries, limb_bits)
      :four => run_rows<4>(self, edit table, edit carries, limb_bits)
      :eight => run_rows<8>(self, edit table, edit carries, limb_bits)
      :sixteen => run_rows<16>(self, edit table, edit carries, limb_bits)
    }
  }
}

simd fn run_rows<n>(circuit: Circuit, edit table: [u64], edit carries: [u32], limb_bits: LimbBits) {
  require limb_bits <= circuit.limb_bits
  require carries.size == circuit.program.transfers.size,
    circuit.program.slot_count * n <= table.size
  proved require have_room(table, circuit.program.entry_count * n, limb_bits)
  claim have_room(table, circuit.program.transfers.size * n, limb_bits)

  var at = 0
  var bounds: ProofOnly<List<u64>> = proof_only(circuit.program.first_bounds(circuit.limb_bits))
  prove largest_limb(limb_bits) <= largest_limb(circuit.limb_bits)
  for done, run in circuit.program.runs {
    invariant are_within<n>(table, bounds) and circuit.program.fits_from(bounds, done, at)

    operands = circuit.program.operands[at..at + run.sums * (run.terms + 1)]
    at += operands.size
    match run.terms {
      2 => add_rows<n>(edit table, operands, 2, bounds)
      3 => add_rows<n>(edit table, operands, 3, bounds)
      4 => add_rows<n>(edit table, operands, 4, bounds)
      5 => add_rows<n>(edit table, operands, 5, bounds)
      6 => add_rows<n>(edit table, operands, 6, bounds)
      else => add_rows<n>(edit table, operands, run.terms, bounds)
    }

    bounds = proof_only(bounds_after(bounds, operands, run.terms, 0) else [])
  }

  transfer_rows<n>(circuit.program.transfers, edit table, edit carries, limb_bits)
}

// Brings each exit's count to its slot, and carries on the way.
inline fn transfer_rows<n>(
  transfers: [Transfer],
  edit table: [u64],
  edit carries: [u32],
  limb_bits: LimbBits,
) {
  require transfers.size * n <= table.size
  proved require fill_exits(transfers)
  claim have_room(table, transfers.size * n, limb_bits)

  for done, transfer in transfers {
    invariant every i in 0..table.size {
      every earlier in 0..done {
        if transfers[earlier].to == i / n { table[i] <= largest_limb(limb_bits) }
      }
    }

    (carried, carry) = carry_row<n>(load<n>(table, transfer.from), carries[transfer.to], limb_bits)
    store<n>(edit table, transfer.to, carried)
    carries[transfer.to] = carry
  }

  prove every i in 0..transfers.size * n { table[i] <= largest_limb(limb_bits) } by {
    prove is_filled_by(transfers, i / n)
  }
}

// Moves each limb's excess up to the next, and returns what's carried out of the last.
inline fn carry_row<n>(row: [u64; n], carry: u32, limb_bits: LimbBits) -> ([u64; n], u32) {
  claim every k in 0..n { result.0[k] <= largest_limb(limb_bits) }

  // Nothing is lost.
  claim every k in 0..n {
    result.0[k] + (band.excess(row[k], limb_bits) << limb_bits)
      == row[k] + (if k == 0 { u64(carry) } else { band.excess(row[k - 1], limb_bits) })
  }

  claim result.1 == band.excess(row[n - 1], limb_bits)

  var high = [u64(0); n], carried = [u64(0); n]
  for k in 0..n { high[k] = band.excess(row[k], limb_bits) }
  for k in 0..n {
    carried[k] =
      band.keep(row[k], if k == 0 { u64(carry) } else { high[(k + n - 1) % n] }, limb_bits)
  }

  (carried, u32(high[n - 1]))
}

// No limb in a slot is above that slot's bound.
inline fn add_rows<n>(
  edit table: [u64],
  operands: [Slot],
  terms: Size,
  bounds: ProofOnly<List<u64>>,
) {
  require terms > 0
  proved require are_within<n>(table, bounds), bounds_after(bounds, operands, terms, 0) is not none
  claim bounds_after(bounds, operands, terms, 0) is some(after) and are_within<n>(table, after)

  var at: Size = 0
  spec var now = bounds
  while at + terms < operands.size {
    invariant are_within<n>(table, now)
    invariant bounds_after(now, operands, terms, at) == bounds_after(bounds, operands, terms, 0)

    spec last = bound_of(now, operands[at + terms])
    var sum = load<n>(table, operands[at + terms])
    for i in 1..terms {
      invariant every k in 0..n { sum[k] <= last + bound_of_sum(now, operands, at, i - 1) }

      term = load<n>(table, operands[at + i])
      sum = add_row<n>(sum, term)
    }

    store<n>(edit table, operands[at], sum)
    spec now = with_bound(now, operands[at], bound_of_sum(now, operands, at, terms))
    at += terms + 1
  }
}

inline fn add_row<n>(a: [u64; n], b: [u64; n]) -> [u64; n] {
  proved require every k in 0..n { a[k] + b[k] <= u64.max_value() }
  claim every k in 0..n { result[k] == a[k] + b[k] }

  var sum = [u64(0); n]
  for k in 0..n { sum[k] = band.add_exactly(a[k], b[k]) }
  sum
}

inline fn load<n>(table: [u64], slot: Slot) -> [u64; n] {
  claim (slot + 1) * n <= table.size and every k in 0..n { result[k] == table[slot * n + k] }

  limbs = table.chunk(slot, n)
  var row = [u64(0); n]
  for k in 0..n { row[k] = limbs[k] }
  row
}

inline fn store<n>(edit table: [u64], slot: Slot, row: [u64; n]) {
  claim (slot + 1) * n <= table.size
  claim every i in 0..table.size {
    table[i] == if slot * n <= i < (slot + 1) * n { row[i - slot * n] } else { (old table)[i] }
  }

  edit limbs = table.chunk(slot, n)
  for k in 0..n { limbs[k] = row[k] }
}

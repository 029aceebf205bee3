// All the edges that can be reached at one cell, with their counts, and how they cross a column.
//
// A column is crossed in stages of a few rows. Edges that differ in the cells that a stage can't
// touch never merge during it. So those cells divide the layer into parts, each of which goes
// through the whole stage by itself, in one core's cache.
import big { Nat }
import parallel
import ./counts { Counts }
import ./edge { Edge }
import ./trellis { Grouping, Moves, Trellis }

// Some edges, and the number of ways to reach each.
pub data Batch<E: Edge> { edges: List<E>, counts: Counts }

// An edge may be listed more than once, and then its counts add up.
pub type Layer<E: Edge> { batches: List<Batch<E>> }

pub fn Layer.new<E: Edge>(take batch: Batch<E>) -> Layer<E> { Layer { batches: [batch] } }

pub fn Layer.size<E: Edge>(self) -> Size { @batches.sum(batch => Int(batch.edges.size)) }

pub fn Layer.count_of<E: Edge>(self, wanted: E) -> Nat {
  var total = Nat.zero()
  for count in parallel.map(@batches, batch => batch.count_of(wanted)) { total = total.add(count) }
  total
}

fn Batch.count_of<E: Edge>(self, wanted: E) -> Nat {
  var total = Nat.zero()
  for slot, edge in @edges {
    if edge == wanted { total = total.add(@counts.get(slot)) }
  }

  total
}

// It doesn't depend on the edges' order.
pub fn Layer.fingerprint<E: Edge>(self) -> u64 {
  var sum: u64 = 0
  for batch in @batches {
    for each_edge in batch.edges { sum = sum +% edge.mix(~each_edge.digest()) }
  }

  sum
}

// Lists each edge once, in order.
pub fn Layer.sorted<E: Edge>(take self, part_size: Size) -> Batch<E> {
  whole = @merged(part_size)
  var order = List.filled_by(whole.edges.size, slot => (whole.edges[slot], u32(slot)))
  order.sort()
  Batch {
    edges: order.map(((edge, _)) => edge),
    counts: whole.counts.picked(order.map(((_, slot)) => slot)),
  }
}

// Lists each edge once.
pub fn Layer.merged<E: Edge>(take self, part_size: Size) -> Batch<E> {
  @run_stage([], part_size)
  var whole = Batch.empty<E>(1)
  whole.refill(take @batches)
  whole
}

// A part has about `part_size` edges.
pub fn Layer.cross<E: Edge>(edit self, moves: [Moves<E>], part_size: Size) {
  var rest = moves
  while not rest.is_empty() {
    rows = @stage_rows(rest, part_size)
    @run_stage(rest[..rows], part_size)
    rest = rest[rows..]
  }
}

const sample_size = 400

// Returns the most rows for which a stage's groups stay small, going by a sample of the edges.
fn Layer.stage_rows<E: Edge>(self, moves: [Moves<E>], part_size: Size) -> Size {
  size = @size()
  if size <= part_size { return moves.size }

  // An odd gap doesn't fall into step with the patterns in the edges.
  gap = (size / sample_size) | 1
  var sample = List<E>(), at = gap / 2
  for batch in @batches {
    while at < batch.edges.size {
      sample.push(batch.edges[at])
      at += gap
    }

    at -= batch.edges.size
  }

  limit = min(4 * part_size, size / 16)
  for rows in 2..=moves.size {
    grouping = Grouping(moves[..rows])
    groups = sample.map(edge => grouping.of(edge)).sorted()
    pairs = groups.chunks_by(group => group).sum(alike => alike.size * (alike.size - 1))

    // This is how many others are in the average edge's group.
    if pairs * gap / sample.size > limit { return rows - 1 }
  }

  moves.size
}

// The work is cut into enough jobs for the cores to share it evenly.
const most_jobs = 32

fn Layer.run_stage<E: Edge>(edit self, moves: [Moves<E>], part_size: Size) {
  var jobs = deal(@take_parts(Grouping(moves), max(@size().ceil_div(part_size), 1)), most_jobs)
  jobs.parallel_each((_, edit parts) => {
    var paths = Trellis.new<E>(), work = Batch.empty<E>(1)
    for edit part in parts {
      work.refill(part.take())
      paths.build(work.edges, moves)
      work.counts.follow(paths.links, paths.edges.size)
      part.push(Batch {
        edges: paths.exits.map(node => paths.edges[node]),
        counts: work.counts.picked(paths.exits),
      })
    }
  })

  for parts in take jobs {
    for part in take parts { @batches.append(part) }
  }
}

// Empties the layer into parts, each of which has whole groups, in a few pieces.
fn Layer.take_parts<E: Edge>(
  edit self,
  grouping: Grouping,
  part_count: Size,
) -> List<List<Batch<E>>> {
  if part_count == 1 { return [@batches.take()] }

  var jobs = deal(@batches.take(), most_jobs / 2)
  jobs.parallel_each((_, edit batches) => {
    batches = divide(batches.take(), grouping, part_count)
  })

  var parts = List.filled(part_count, List<Batch<E>>())
  for pieces in take jobs {
    for part, piece in take pieces { parts[part].push(piece) }
  }

  parts
}

// Deals items out like cards. No hand is empty.
fn deal<T>(take items: List<T>, most_hands: Size) -> List<List<T>> {
  var hands = List.filled_by(min(items.size, most_hands), _ => List<T>())
  for i, item in take items { hands[i % hands.size].push(item) }
  hands
}

// Returns a batch for each part.
fn divide<E: Edge>(
  take batches: List<Batch<E>>,
  grouping: Grouping,
  part_count: Size,
) -> List<Batch<E>> {
  stride = widest(batches)
  var sizes = List.filled(part_count, 0)
  for edit batch in batches {
    batch.counts.widen(stride)
    for edge in batch.edges { sizes[grouping.part_of(edge, part_count)] += 1 }
  }

  var pieces = sizes.map(size => Batch.empty<E>(stride, size))
  for batch in take batches {
    for slot, edge in batch.edges {
      edit piece = pieces[grouping.part_of(edge, part_count)]
      piece.edges.push(edge)
      piece.counts.push_from(batch.counts, slot)
    }
  }

  pieces
}

fn widest<E: Edge>(batches: [Batch<E>]) -> Size {
  batches.map(batch => batch.counts.stride).max() else 1
}

fn Batch.empty<E: Edge>(stride: Size, room: Size = 0) -> Batch<E> {
  var edges = List<E>()
  edges.reserve_exact(room)
  Batch { edges, counts: Counts.empty(stride, room) }
}

// Replaces all that's here with the pieces, end to end.
fn Batch.refill<E: Edge>(edit self, take pieces: List<Batch<E>>) {
  @edges.clear()
  @counts.clear(widest(pieces))
  for piece in take pieces {
    @edges.extend(piece.edges)
    @counts.append(take piece.counts)
  }
}

// All the edges that can be reached at one cell, with their counts, and how they cross a column.
//
// A column is crossed in stages of a few rows. Edges that differ in the cells that a stage can't
// touch never merge during it. So those cells divide the layer into parts, each of which goes
// through the whole stage by itself, in one core's cache.
import big { Nat }
import parallel
import ./counts { Counts }
import ./edge { Edge, Rows }
import ./trellis { Grouping, Moves, Trellis }

// Some edges, and the number of ways to reach each.
pub data Batch<E: Edge> { edges: List<E>, counts: Counts }

// An edge may be listed more than once, and then its counts add up.
pub type Layer<E: Edge> { batches: List<Batch<E>> }

pub fn Layer.new<E: Edge>(take batch: Batch<E>) -> Layer<E> { Layer { batches: [batch] } }

pub fn Layer.size<E: Edge>(self) -> Size { @batches.sum(batch => Int(batch.edges.size)) }

// Returns roughly how much memory it takes.
pub fn Layer.bytes<E: Edge>(self) -> Int {
  @batches.sum(batch => 8 * batch.edges.size + batch.counts.bytes())
}

pub fn Layer.count_of<E: Edge>(self, wanted: E) -> Nat {
  counts.sum(parallel.map(@batches, batch => batch.count_of(wanted)))
}

fn Batch.count_of<E: Edge>(self, wanted: E) -> Nat {
  var total = Nat.zero()
  for slot, edge in @edges {
    if edge == wanted { total = total.add(@counts.get(slot)) }
  }

  total
}

// It doesn't depend on the edges' order.
pub fn Layer.fingerprint<E: Edge>(self) -> u64 {
  var sum: u64 = 0
  for batch in @batches {
    for each_edge in batch.edges { sum = sum +% edge.mix(~each_edge.digest()) }
  }

  sum
}

pub fn Layer.change_edges<E: Edge>(edit self, change: pure fn(E) -> E) {
  @batches.parallel_each((_, edit batch) => {
    for edit each_edge in batch.edges { each_edge = change(each_edge) }
  })
}

// Merges each edge with its upside-down image. One that's its own image is counted twice.
pub fn Layer.fold_evenly<E: Edge>(edit self, width: Rows) {
  @batches.parallel_each((_, edit batch) => {
    var symmetric = Batch.empty<E>()
    for slot in 0..batch.edges.size {
      image = batch.edges[slot].flipped(width)
      if image == batch.edges[slot] { symmetric.add_range(batch, slot, slot + 1) }
      if image > batch.edges[slot] { batch.edges[slot] = image }
    }

    batch.add_range(symmetric, 0, symmetric.edges.size)
  })
}

// What the cores need to move a layer. It's kept between stages, since fresh memory is slow.
pub type Crew<E: Edge> {
  part_size: Size,  // A part has about this many edges.
  shelves: List<Shelf<E>>,
  workers: List<Worker<E>>,
}

// One of the layer's batches, sorted into parts.
data Shelf<E: Edge> { batch: Batch<E>, starts: List<u32> = [] }

data Worker<E: Edge> { part: Batch<E>, paths: Trellis<E> }

pub fn Crew.new<E: Edge>(workers: Size, part_size: Size) -> Crew<E> {
  Crew {
    part_size,
    shelves: List.filled(workers, Shelf { batch: Batch.empty<E>() }),
    workers: List.filled(workers, Worker { part: Batch.empty<E>(), paths: Trellis.new<E>() }),
  }
}

// Frees its memory.
pub fn Crew.rest<E: Edge>(edit self) { self = Crew.new<E>(@workers.size, @part_size) }

// Lists each edge once.
pub fn Crew.merged<E: Edge>(edit self, take layer: Layer<E>) -> Batch<E> {
  @run_stage(edit layer, [])
  var whole = Batch.empty<E>()
  for batch in layer.batches { whole.add_range(batch, 0, batch.edges.size) }
  whole
}

pub fn Crew.cross<E: Edge>(edit self, edit layer: Layer<E>, moves: [Moves<E>]) {
  var rest = moves
  while not rest.is_empty() {
    rows = layer.stage_rows(rest, @part_size)
    @run_stage(edit layer, rest[..rows])
    rest = rest[rows..]
  }
}

const sample_size = 400

// Returns the most rows for which a stage's groups stay small, going by a sample of the edges.
fn Layer.stage_rows<E: Edge>(self, moves: [Moves<E>], part_size: Size) -> Size {
  size = @size()
  if size <= part_size { return moves.size }

  // An odd gap doesn't fall into step with the patterns in the edges.
  gap = (size / sample_size) | 1
  var sample = List<E>(), at = gap / 2
  for batch in @batches {
    while at < batch.edges.size {
      sample.push(batch.edges[at])
      at += gap
    }

    at -= batch.edges.size
  }

  limit = min(6 * part_size, size / 16)
  for rows in 2..=moves.size {
    grouping = Grouping(moves[..rows])
    groups = sample.map(edge => grouping.of(edge)).sorted()
    pairs = groups.chunks_by(group => group).sum(alike => alike.size * (alike.size - 1))

    // This is how many others are in the average edge's group.
    if pairs * gap / sample.size > limit { return rows - 1 }
  }

  moves.size
}

fn Crew.run_stage<E: Edge>(edit self, edit layer: Layer<E>, moves: [Moves<E>]) {
  part_count = layer.size().ceil_div(@part_size)
  if part_count <= 1 {
    edit worker = @workers[0]
    for batch in layer.batches { worker.part.add_range(batch, 0, batch.edges.size) }
    layer.batches.truncate(1)
    layer.batches[0].clear()
    worker.finish_part(moves, edit layer.batches[0])
    return
  }

  grouping = Grouping(moves)
  layer.batches.grow_to(@workers.size, Batch.empty<E>())
  @shelves.parallel_each((i, edit shelf) => shelf.stock(layer.batches[i], grouping, part_count))

  shelves = @shelves[..]
  shares = even_shares(shelves, part_count, @workers.size)
  edit workers = @workers[..]
  edit batches = layer.batches[..]
  parallel.each_index(workers.size, i => {
    batches[i].clear()
    for part in shares[i]..shares[i + 1] {
      workers[i].part.add_part(shelves, part)
      workers[i].finish_part(moves, edit batches[i])
    }
  })
}

// For each of the other layers, multiplies each edge's count by its count in the first, and adds
// up.
pub fn Crew.products<E: Edge>(
  edit self,
  take layer: Layer<E>,
  take others: List<Layer<E>>,
) -> List<Nat> {
  @rest()
  part_count = (layer.size() + others.sum(other => Int(other.size()))) / (4 * @part_size) + 1
  own = shelved(layer, part_count)
  var stocks = List<List<Shelf<E>>>()
  for other in take others { stocks.push(shelved(other, part_count)) }

  shares = even_shares(own, part_count, @workers.size)
  edit workers = @workers[..]
  var sums = List.filled(workers.size, List.filled(stocks.size, Nat.zero()))
  parallel.each_index(workers.size, i => {
    for part in shares[i]..shares[i + 1] {
      workers[i].add_products(own, stocks, part, edit sums[i])
    }
  })

  List.filled_by(stocks.size, other => counts.sum(sums.map(found => found[other])))
}

fn shelved<E: Edge>(take layer: Layer<E>, part_count: Size) -> List<Shelf<E>> {
  var shelves = List<Shelf<E>>()
  for batch in take layer.batches { shelves.push(Shelf { batch }) }
  shelves.parallel_each((_, edit shelf) => {
    batch = replace(edit shelf.batch, Batch.empty<E>())
    shelf.stock(batch, Grouping.new<E>([]), part_count)
  })

  shelves
}

fn Worker.add_products<E: Edge>(
  edit self,
  own: [Shelf<E>],
  others: [List<Shelf<E>>],
  part: Size,
  edit sums: [Nat],
) {
  @part.add_part(own, part)
  var ends: List<Int> = [@part.edges.size]
  for shelves in others {
    @part.add_part(shelves, part)
    ends.push(@part.edges.size)
  }

  // With no moves, each entry has one link, and they're in order.
  @paths.build(@part.edges, [])
  @part.counts.follow(@paths.links[..ends[0]], @paths.edges.size)
  for i, edit sum in sums {
    sum = sum.add(@part.counts.sum_products(@paths.links[ends[i]..ends[i + 1]]))
  }

  @part.clear()
}

// Returns each worker's first part, and then the number of parts.
fn even_shares<E: Edge>(shelves: [Shelf<E>], part_count: Size, workers: Size) -> List<Int> {
  edges_before =
    List.filled_by(part_count + 1, part => shelves.sum(shelf => Int(shelf.starts[part])))
  List.filled_by(
    workers,
    i => edges_before.partition_point(edges => edges < edges_before[part_count] * i / workers),
  ) + [part_count]
}

simd fn Shelf.stock<E: Edge>(edit self, batch: Batch<E>, grouping: Grouping, part_count: Size) {
  // Each part's start is counted two places on, and moves back one as the part is filled.
  @starts = List.filled(part_count + 2, u32(0))
  edit starts = @starts[..]
  var places = [u32(0); stock_size]
  for chunk in batch.edges.chunks(stock_size) {
    for k, edit part in places[..chunk.size] { part = grouping.part_of(chunk[k], u32(part_count)) }
    for part in places[..chunk.size] { starts[Int(part) + 2] += 1 }
  }

  for part in 2..starts.size { starts[part] += starts[part - 1] }
  filler = batch.edges.first() else return
  @batch.edges.grow_to(batch.edges.size, filler)
  @batch.counts.make_room_for(batch.counts)
  edit edges = @batch.edges[..]
  for first in 0..batch.edges.size by stock_size {
    chunk = batch.edges[first..].first_items(stock_size)
    edit own = places[..chunk.size]
    for k, edit part in own { part = grouping.part_of(chunk[k], u32(part_count)) }
    for k, edit place in own {
      edit start = starts[Int(place) + 1]
      place = start
      start += 1
      edges[place] = chunk[k]
    }

    @batch.counts.scatter(batch.counts, first, own)
  }
}

const stock_size = 512

// Takes the part through a stage, and adds what comes out to `exits`.
fn Worker.finish_part<E: Edge>(edit self, moves: [Moves<E>], edit exits: Batch<E>) {
  @paths.build(@part.edges, moves)
  @part.counts.follow(@paths.links, @paths.edges.size)
  exits.edges.extend(@paths.edges[@paths.first_exit()..])
  exits.counts.add_range(@part.counts, @paths.first_exit(), @paths.edges.size)
  @part.clear()
}

fn Batch.empty<E: Edge>() -> Batch<E> { Batch { edges: [], counts: Counts([]) } }

fn Batch.clear<E: Edge>(edit self) {
  @edges.clear()
  @counts.clear()
}

fn Batch.add_range<E: Edge>(edit self, source: Batch<E>, start: Size, end: Size) {
  @edges.extend(source.edges[start..end])
  @counts.add_range(source.counts, start, end)
}

fn Batch.add_part<E: Edge>(edit self, shelves: [Shelf<E>], part: Size) {
  for shelf in shelves {
    @add_range(shelf.batch, shelf.starts[part], shelf.starts[part + 1])
  }
}

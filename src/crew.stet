// Moves a layer across a column, on all cores.
//
// A column is crossed in stages of a few rows. Edges that differ in the cells that a stage can't
// touch never merge during it. So those cells divide the layer into parts, each of which goes
// through the whole stage by itself, in one core's cache.
import big { Nat }
import parallel
import ./batch { Batch, Shelf }
import ./counts
import ./edge { Edge, word_bits }
import ./layer { Layer }
import ./trellis { Grouping, Moves, Trellis }

// What the cores need to move a layer. It's kept between stages, since fresh memory is slow.
pub type Crew<E: Edge> {
  part_size: Size,  // A part has about this many edges.
  shelves: List<Shelf<E>>,
  workers: List<Worker<E>>,
}

data Worker<E: Edge> { part: Batch<E>, paths: Trellis<E> }

pub fn Crew.new<E: Edge>(workers: Size, part_size: Size) -> Crew<E> {
  Crew {
    part_size,
    shelves: List.filled(workers, Shelf.new<E>()),
    workers: List.filled(workers, Worker { part: Batch.empty<E>(), paths: Trellis.new<E>() }),
  }
}

// Frees its memory.
pub fn Crew.rest<E: Edge>(edit self) { self = Crew.new<E>(@workers.size, @part_size) }

// Lists each edge once.
pub fn Crew.merged<E: Edge>(edit self, take layer: Layer<E>) -> Batch<E> {
  @run_stage(edit layer, [])
  var whole = Batch.empty<E>()
  whole.add_all(layer.batches)
  whole
}

pub fn Crew.cross<E: Edge>(edit self, edit layer: Layer<E>, moves: [Moves<E>]) {
  var rest = moves
  while not rest.is_empty() {
    rows = stage_rows(layer, rest, @part_size) else return @run_whole(edit layer, rest)
    @run_stage(edit layer, rest[..rows])
    rest = rest[rows..]
  }
}

const sample_size = 400

// Returns the most rows for which a stage's groups stay small, going by a sample of the edges.
// Returns none if the layer isn't worth dividing.
fn stage_rows<E: Edge>(layer: Layer<E>, moves: [Moves<E>], part_size: Size) -> Size? {
  size = layer.size()
  if size <= part_size { return none }

  // An odd gap doesn't fall into step with the patterns in the edges.
  gap = (size / sample_size) | 1
  var sample = List<E>(), at = gap / 2
  for batch in layer.batches {
    while at < batch.edges.size {
      sample.push(batch.edges[at])
      at += gap
    }

    at -= batch.edges.size
  }

  // Long bars may cover all the cells that a grouping can see, which puts those edges in one group.
  if 2 * sample.count(member => member.covered_run() > word_bits) > sample.size { return none }

  limit = min(12 * part_size, size / 100)
  for rows in 2..=moves.size {
    grouping = Grouping(moves[..rows])
    groups = sample.map(edge => grouping.of(edge)).sorted()
    pairs = groups.chunks_by(group => group).sum(alike => alike.size * (alike.size - 1))

    // This is how many others are in the average edge's group.
    if pairs * gap / sample.size > limit { return rows - 1 }
  }

  moves.size
}

fn Crew.run_whole<E: Edge>(edit self, edit layer: Layer<E>, moves: [Moves<E>]) {
  edit worker = @workers[0]
  worker.part.add_all(layer.batches)
  layer.batches.truncate(1)
  layer.batches[0].clear()
  worker.finish_part(moves, edit layer.batches[0])
}

fn Crew.run_stage<E: Edge>(edit self, edit layer: Layer<E>, moves: [Moves<E>]) {
  part_count = layer.size().ceil_div(@part_size)
  if part_count <= 1 { return @run_whole(edit layer, moves) }

  grouping = Grouping(moves)
  layer.batches.grow_to(@workers.size, Batch.empty<E>())
  @shelves.parallel_each((i, edit shelf) => shelf.fill(layer.batches[i], grouping, part_count))

  shelves = @shelves[..]
  shares = even_shares(shelves, part_count, @workers.size)
  edit workers = @workers[..]
  edit batches = layer.batches[..]
  parallel.each_index(workers.size, i => {
    batches[i].clear()
    for part in shares[i]..shares[i + 1] {
      workers[i].part.add_part(shelves, part)
      workers[i].finish_part(moves, edit batches[i])
    }
  })
}

// For each of the other layers, multiplies each edge's count by its count in the first, and adds
// up.
pub fn Crew.products<E: Edge>(
  edit self,
  take layer: Layer<E>,
  take others: List<Layer<E>>,
) -> List<Nat> {
  @rest()
  part_count = (layer.size() + others.sum(other => Int(other.size()))) / (4 * @part_size) + 1
  own = shelved(layer, part_count)
  var theirs = List<List<Shelf<E>>>()
  for other in take others { theirs.push(shelved(other, part_count)) }

  shares = even_shares(own, part_count, @workers.size)
  edit workers = @workers[..]
  var sums = List.filled(workers.size, List.filled(theirs.size, Nat.zero()))
  parallel.each_index(workers.size, i => {
    for part in shares[i]..shares[i + 1] {
      workers[i].add_products(own, theirs, part, edit sums[i])
    }
  })

  List.filled_by(theirs.size, other => counts.sum(sums.map(found => found[other])))
}

fn shelved<E: Edge>(take layer: Layer<E>, part_count: Size) -> List<Shelf<E>> {
  parallel.map(layer.batches, whole => {
    var shelf = Shelf.new<E>()
    shelf.fill(whole, Grouping.new<E>([]), part_count)
    shelf
  })
}

fn Worker.add_products<E: Edge>(
  edit self,
  own: [Shelf<E>],
  others: [List<Shelf<E>>],
  part: Size,
  edit sums: [Nat],
) {
  @part.add_part(own, part)
  var ends: List<Int> = [@part.edges.size]
  for shelves in others {
    @part.add_part(shelves, part)
    ends.push(@part.edges.size)
  }

  // With no moves, each entry has one link, and they're in order.
  @paths.build(@part.edges, [])
  @part.counts.follow(@paths.links[..ends[0]], @paths.edges.size)
  for i, edit sum in sums {
    sum = sum.add(@part.counts.sum_products(@paths.links[ends[i]..ends[i + 1]]))
  }

  @part.clear()
}

// Returns each worker's first part, and then the number of parts.
fn even_shares<E: Edge>(shelves: [Shelf<E>], part_count: Size, workers: Size) -> List<Int> {
  edges_before =
    List.filled_by(part_count + 1, part => shelves.sum(shelf => Int(shelf.starts[part])))
  List.filled_by(
    workers,
    i => edges_before.partition_point(edges => edges < edges_before[part_count] * i / workers),
  ) + [part_count]
}

// Takes the part through a stage, and adds what comes out to `exits`.
fn Worker.finish_part<E: Edge>(edit self, moves: [Moves<E>], edit exits: Batch<E>) {
  @paths.build(@part.edges, moves)
  @part.counts.follow(@paths.links, @paths.edges.size)
  exits.edges.extend(@paths.edges[@paths.first_exit()..])
  exits.counts.add_range(@part.counts, @paths.first_exit(), @paths.edges.size)
  @part.clear()
}

// Lists of edges with their counts, and how they're sorted into parts.
import big { Nat }
import ./counts { Counts }
import ./edge { Edge }
import ./trellis { Grouping }

// Some edges, and the number of ways to reach each.
pub data Batch<E: Edge> { edges: List<E>, counts: Counts }

pub fn Batch.empty<E: Edge>() -> Batch<E> { Batch { edges: [], counts: Counts([]) } }

pub fn Batch.clear<E: Edge>(edit self) {
  @edges.clear()
  @counts.clear()
}

pub fn Batch.add_range<E: Edge>(edit self, source: Batch<E>, start: Size, end: Size) {
  @edges.extend(source.edges[start..end])
  @counts.add_range(source.counts, start, end)
}

pub fn Batch.add_all<E: Edge>(edit self, pieces: [Batch<E>]) {
  for piece in pieces { @add_range(piece, 0, piece.edges.size) }
}

pub fn Batch.count_where<E: Edge>(self, is_wanted: pure fn(E) -> Bool) -> Nat {
  var total = Nat.zero()
  for slot, edge in @edges {
    if is_wanted(edge) { total = total.add(@counts.get(slot)) }
  }

  total
}

// It doesn't depend on the edges' order.
pub simd fn Batch.fingerprint<E: Edge>(self) -> u64 {
  var sum: u64 = 0
  for each_edge in @edges { sum = sum +% edge.mix(~each_edge.digest()) }
  sum
}

// Holds a batch that's been sorted into parts. It keeps its memory for the next.
pub type Shelf<E: Edge> { batch: Batch<E>, pub readonly starts: List<u32> = [] }

pub fn Shelf.new<E: Edge>() -> Shelf<E> { Shelf { batch: Batch.empty<E>() } }

pub simd fn Shelf.fill<E: Edge>(edit self, batch: Batch<E>, grouping: Grouping, part_count: Size) {
  // Each part's start is counted two places on, and moves back one as the part is filled.
  @starts = List.filled(part_count + 2, u32(0))
  edit starts = @starts[..]
  var places = [u32(0); chunk_size]
  for chunk in batch.edges.chunks(chunk_size) {
    for k, edit part in places[..chunk.size] { part = grouping.part_of(chunk[k], u32(part_count)) }
    for part in places[..chunk.size] { starts[Int(part) + 2] += 1 }
  }

  for part in 2..starts.size { starts[part] += starts[part - 1] }
  filler = batch.edges.first() else return
  @batch.edges.grow_to(batch.edges.size, filler)
  @batch.counts.make_room_for(batch.counts)
  edit edges = @batch.edges[..]
  for first in 0..batch.edges.size by chunk_size {
    chunk = batch.edges[first..].first_items(chunk_size)
    edit own = places[..chunk.size]
    for k, edit part in own { part = grouping.part_of(chunk[k], u32(part_count)) }
    for k, edit place in own {
      edit start = starts[Int(place) + 1]
      place = start
      start += 1
      edges[place] = chunk[k]
    }

    @batch.counts.scatter(batch.counts, first, own)
  }
}

const chunk_size = 512

pub fn Batch.add_part<E: Edge>(edit self, shelves: [Shelf<E>], part: Size) {
  for shelf in shelves {
    @add_range(shelf.batch, shelf.starts[part], shelf.starts[part + 1])
  }
}

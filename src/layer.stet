// All the edges that can be reached at one cell, with their counts.
import big { Nat }
import parallel
import ./batch { Batch }
import ./counts
import ./edge { Edge, Rows }

// An edge may be listed more than once, and then its counts add up.
pub type Layer<E: Edge> { pub batches: List<Batch<E>> }

pub fn Layer.new<E: Edge>(take batch: Batch<E>) -> Layer<E> { Layer { batches: [batch] } }

pub fn Layer.size<E: Edge>(self) -> Size { @batches.sum(batch => Int(batch.edges.size)) }

// Returns roughly how much memory it takes.
pub fn Layer.bytes<E: Edge>(self) -> Int {
  @batches.sum(batch => 8 * batch.edges.size + batch.counts.bytes())
}

pub fn Layer.count_where<E: Edge>(self, is_wanted: pure fn(E) -> Bool) -> Nat {
  counts.sum(parallel.map(@batches, batch => batch.count_where(is_wanted)))
}

// It doesn't depend on the edges' order.
pub fn Layer.fingerprint<E: Edge>(self) -> u64 {
  parallel.reduce(@batches, u64(0), (sum, batch) => sum +% batch.fingerprint(), (a, b) => a +% b)
}

pub fn Layer.change_edges<E: Edge>(edit self, change: pure fn(E) -> E) {
  @batches.parallel_each((_, edit batch) => {
    for edit each_edge in batch.edges { each_edge = change(each_edge) }
  })
}

// Merges each edge with its upside-down image. One that's its own image is counted twice.
pub fn Layer.fold_evenly<E: Edge>(edit self, width: Rows) {
  @batches.parallel_each((_, edit batch) => {
    var symmetric = Batch.empty<E>()
    for slot in 0..batch.edges.size {
      image = batch.edges[slot].flipped(width)
      if image == batch.edges[slot] { symmetric.add_range(batch, slot, slot + 1) }
      if image > batch.edges[slot] { batch.edges[slot] = image }
    }

    batch.add_range(symmetric, 0, symmetric.edges.size)
  })
}

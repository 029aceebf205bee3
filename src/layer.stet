// All the edges that can be reached at one cell, with their counts.
import big { Nat }
import parallel
import ./batch { Batch }
import ./counts
import ./edge { Edge, Rows, word_bits }

// An edge may be listed more than once, and then its counts add up.
pub type Layer<E: Edge> { pub batches: List<Batch<E>> }

pub fn Layer.new<E: Edge>(take batch: Batch<E>) -> Layer<E> { Layer { batches: [batch] } }

pub fn Layer.size<E: Edge>(self) -> Size { @batches.sum(batch => Int(batch.edges.size)) }

// Returns roughly how much memory it takes.
pub fn Layer.bytes<E: Edge>(self) -> Int {
  @batches.sum(batch => 8 * batch.edges.size + batch.counts.bytes())
}

// Returns roughly how much memory the next column would take if it were compiled.
pub fn Layer.compiled_bytes<E: Edge>(self, rows: Int) -> Int { 8 * @size() * rows }

// Returns about how long each edge takes to cross a column, as measured, if each limb takes 1.
pub fn Layer.crossing_cost<E: Edge>(self, span: Int) -> Int {
  8 * span.ceil_div(word_bits) + @bytes() / (8 * @size() + 8)
}

// The same, to compile the column. That's done on one core, so a large layer loses more by it.
pub fn Layer.compiling_cost<E: Edge>(self, span: Int) -> Int {
  8 * span.ceil_div(word_bits) + 32 + min(@size() >> 6, 160)
}

pub fn Layer.count_where<E: Edge>(self, is_wanted: pure fn(E) -> Bool) -> Nat {
  counts.sum(parallel.map(@batches, batch => batch.count_where(is_wanted)))
}

// It doesn't depend on the edges' order.
pub fn Layer.fingerprint<E: Edge>(self) -> u64 {
  parallel.reduce(@batches, u64(0), (sum, batch) => sum +% batch.fingerprint(), (a, b) => a +% b)
}

pub fn Layer.change_edges<E: Edge>(edit self, change: pure fn(E) -> E) {
  @batches.parallel_each((_, edit batch) => {
    for edit each_edge in batch.edges { each_edge = change(each_edge) }
  })
}

// Merges each edge with its upside-down image. One that's its own image is counted twice.
pub fn Layer.fold_evenly<E: Edge>(edit self, width: Rows) {
  @batches.parallel_each((_, edit batch) => {
    var symmetric = Batch.empty<E>()
    for slot in 0..batch.edges.size {
      image = batch.edges[slot].flipped(width)
      if image == batch.edges[slot] { symmetric.add_range(batch, slot, slot + 1) }
      if image > batch.edges[slot] { batch.edges[slot] = image }
    }

    batch.add_range(symmetric, 0, symmetric.edges.size)
  })
}

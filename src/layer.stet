// One step of the sweep: cover one cell in every way, and merge the edges that come out equal.
import parallel
import ./counts { Slot, Sums }
import ./edge { Edge }
import ./lookahead { Lookahead, lanes }
import ./trellis { Moves }

// The edges that can be reached at one cell, sorted and all different. The number of ways to reach
// `edges[i]` is in the slot `slots[i]`.
pub data Layer<E: Edge> { edges: List<E> = [], slots: List<Slot> = [] }

// The next layer, and the sums that work out its counts. An edge that's reached in just one way
// needs no sum, and keeps its slot.
pub data Step<E: Edge> { layer: Layer<E>, sums: Sums }

// One way to reach an edge of the next layer.
data Link<E: Edge> { edge: E, source: Slot }

// The edges `from..to` of a layer, and a mask to place on each of them.
data Stream<E: Edge> { tile: E, from: Int, to: Int }

// The sums get the slots from `first_slot` on. The work is divided by ranges of the next layer's
// edges, into parts of about `part_size` links, so that each fits in a core's cache.
pub fn Layer.step<E: Edge>(self, moves: Moves<E>, first_slot: Slot, part_size: Size) -> Step<E> {
  if @edges.is_empty() { return Step { layer: Layer {}, sums: Sums {} } }

  nothing = @edges[0].skip(Size.max_items())
  streams = @streams(moves, nothing)
  pivots = @pivots(streams, part_size)
  parts = parallel.filled_by(pivots.size + 1, part => {
    narrowed = streams.map(stream => Stream {
      tile: stream.tile,
      from: if part == 0 { stream.from } else { @first_landing(stream, pivots[part - 1]) },
      to: if part == pivots.size { stream.to } else { @first_landing(stream, pivots[part]) },
    })

    group(@sorted_links(narrowed, moves.lookahead), first_slot)
  })

  join(parts, first_slot, nothing)
}

// The last stream has the covered edges.
fn Layer.streams<E: Edge>(self, moves: Moves<E>, nothing: E) -> List<Stream<E>> {
  open_count = @edges.partition_point(edge => edge.is_open())
  var streams = moves.tiles.map(tile => Stream { tile, from: 0, to: open_count })
  streams.push(Stream { tile: nothing, from: open_count, to: @edges.size })
  streams
}

// Returns where the stream's edges start to land on `next` or above.
fn Layer.first_landing<E: Edge>(self, stream: Stream<E>, next: E) -> Int {
  stream.from
    + @edges[stream.from..stream.to].partition_point(edge => edge.lands_before(stream.tile, next))
}

const samples_per_part = 32

// Returns sorted edges that divide the next layer about evenly, going by a sample of its links.
fn Layer.pivots<E: Edge>(self, streams: [Stream<E>], part_size: Size) -> List<E> {
  // An odd gap doesn't fall into step with the patterns in the edges' low bits.
  gap = (part_size / samples_per_part) | 1
  per_part = part_size.ceil_div(gap)
  var samples = List<E>()
  for stream in streams {
    for i in stream.from + gap / 2..stream.to by gap {
      if not @edges[i].overlaps(stream.tile) { samples.push(@edges[i].after(stream.tile)) }
    }
  }

  samples.sort()
  List.filled_by(samples.size / (per_part + 1), part => samples[(part + 1) * per_part])
}

fn Layer.sorted_links<E: Edge>(self, streams: [Stream<E>], lookahead: Lookahead?) -> List<Link<E>> {
  var links = List<Link<E>>()
  for stream in streams[..streams.size - 1] { @add_links(edit links, stream) }

  // Only a new tile can make a gap, so the covered edges don't need testing again.
  if lookahead is some(ahead) { drop_hopeless(edit links, ahead) }
  @add_links(edit links, streams[streams.size - 1])
  links.sort_with((a, b) => a.edge < b.edge)
  links
}

fn Layer.add_links<E: Edge>(self, edit links: List<Link<E>>, stream: Stream<E>) {
  slots = @slots[stream.from..stream.to]
  for i, edge in @edges[stream.from..stream.to] {
    if not edge.overlaps(stream.tile) {
      links.push(Link { edge: edge.after(stream.tile), source: slots[i] })
    }
  }
}

fn drop_hopeless<E: Edge>(edit links: List<Link<E>>, lookahead: Lookahead) {
  var kept = 0
  for start in 0..links.size by lanes {
    size = min(lanes, links.size - start)
    var edges = [u64(0); lanes]
    for k in 0..size { edges[k] = links[start + k].edge.nearest() }
    hopeful = lookahead.hopeful(edges)
    for k in 0..size {
      links.swap(kept, start + k)
      kept += Int((hopeful >> k) & 1)
    }
  }

  links.truncate(kept)
}

// Makes one edge of each run of equal ones.
fn group<E: Edge>(links: [Link<E>], first_slot: Slot) -> Step<E> {
  var layer = Layer<E> {}, sums = Sums {}, start = 0
  layer.edges.reserve(links.size)
  layer.slots.reserve(links.size)
  while start < links.size {
    var end = start + 1
    while end < links.size and links[end].edge == links[start].edge { end += 1 }
    layer.edges.push(links[start].edge)
    if end == start + 1 {
      layer.slots.push(links[start].source)
    } else {
      layer.slots.push(Slot(first_slot + sums.count()))
      for link in links[start..end] { sums.terms.push(link.source) }
      sums.finish_sum()
    }

    start = end
  }

  Step { layer, sums }
}

// Each part numbered its own sums from `first_slot`, so they're renumbered as they're copied.
fn join<E: Edge>(parts: [Step<E>], first_slot: Slot, filler: E) -> Step<E> {
  edge_bounds = running_totals(parts.map(part => part.layer.edges.size))
  sum_bounds = running_totals(parts.map(part => part.sums.count()))
  term_bounds = running_totals(parts.map(part => part.sums.terms.size))

  var edges = List.filled(edge_bounds[parts.size], filler)
  parallel.parts(edit edges, edge_bounds, (k, edit own) => {
    for i, edge in parts[k].layer.edges { own[i] = edge }
  })

  var slots = List.filled(edges.size, Slot(0))
  parallel.parts(edit slots, edge_bounds, (k, edit own) => {
    earlier_sums = Slot(sum_bounds[k])
    for i, slot in parts[k].layer.slots {
      own[i] = slot + if slot < first_slot { 0 } else { earlier_sums }
    }
  })

  var starts = List.filled(sum_bounds[parts.size] + 1, u32(0))
  parallel.parts(edit starts[1..], sum_bounds, (k, edit own) => {
    earlier_terms = u32(term_bounds[k])
    for i, start in parts[k].sums.starts[1..] { own[i] = start + earlier_terms }
  })

  var terms = List.filled(term_bounds[parts.size], Slot(0))
  parallel.parts(edit terms, term_bounds, (k, edit own) => own.copy_from(parts[k].sums.terms))

  Step { layer: Layer { edges, slots }, sums: Sums { starts, terms } }
}

fn running_totals(sizes: [Size]) -> List<Int> {
  var totals: List<Int> = [0]
  for i, size in sizes { totals.push(totals[i] + size) }
  totals
}

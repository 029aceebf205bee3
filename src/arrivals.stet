// The edges that are on their way to each level of a trellis, and how equal ones are merged.
import masks
import ./edge { Edge, Rows }
import ./lookahead { Lookahead, lanes }
import ./trellis { Link, Node }

// Each level has a range of the two lists, from its start to the next, and is filled up to its
// end.
pub type Arrivals<E: Edge> {
  edges: List<E> = [],
  sources: List<Node> = [],
  starts: List<u32> = [0],
  ends: List<u32> = [],
  room: Int = 0,  // Every level has at least this much.
  scratch: Scratch = Scratch {},
}

data Scratch {
  places: List<u32> = [],
  nodes: List<Node> = [],
  unlucky: List<u32> = [],
  table: List<u32> = [],
}

pub fn Arrivals.new<E: Edge>() -> Arrivals<E> { Arrivals {} }

pub fn Arrivals.reset<E: Edge>(edit self, levels: Size, filler: E) {
  @starts.grow_to(levels + 1, @starts[@starts.size - 1])
  @ends.clear()
  @ends.extend(@starts[..levels])
  @room = 0
  @edges.grow_to(1, filler)
  @sources.grow_to(1, 0)
}

// This has to come before that many arrivals.
inline fn Arrivals.reserve<E: Edge>(edit self, count: Size) {
  if @room < count { @make_room(count) }
  @room -= count
}

fn Arrivals.make_room<E: Edge>(edit self, count: Size) {
  if @least_room() < count { @spread(count) }
  @room = @least_room()
}

fn Arrivals.least_room<E: Edge>(self) -> Int {
  var least = Int.max_value()
  for level, end in @ends { least = min(least, Int(@starts[level + 1] - end)) }
  least
}

// Gives each level room for some more arrivals, and for half as many again as it has.
fn Arrivals.spread<E: Edge>(edit self, count: Size) {
  var starts: List<u32> = [0]
  for level in 0..@starts.size - 1 {
    wanted = if @ends.get(level) is some(end) {
      Int(end - @starts[level]) * 3 / 2 + 2 * count
    } else {
      0
    }

    starts.push(starts[level] + max(u32(wanted), @starts[level + 1] - @starts[level]))
  }

  @edges.grow_to(starts[starts.size - 1], @edges[0])
  @sources.grow_to(@edges.size, 0)
  for level in reverse 0..@ends.size {
    shift = starts[level] - @starts[level]
    for at in reverse @starts[level]..@ends[level] {
      @edges.swap(at, at + shift)
      @sources[at + shift] = @sources[at]
    }

    @ends[level] += shift
  }

  @starts = starts
}

// Sends an edge to the first of some levels at which it's open, or else to the last.
inline fn arrive<E: Edge>(
  edit edges: [E],
  edit sources: [Node],
  edit ends: [u32],
  edge: E,
  source: Node,
) {
  require ends.size > 0, sources.size == edges.size

  leap = min(edge.covered_run(), ends.size - 1)
  at = ends[leap]
  ends[leap] = at + 1
  edges[at] = edge.skip(leap)
  sources[at] = source
}

// Sends on some entries, whose nodes start at `first`.
pub simd fn Arrivals.enter<E: Edge>(edit self, entries: [E], first: Node) {
  @reserve(entries.size)
  for i, entry in entries {
    arrive(edit @edges, edit @sources, edit @ends, entry, first + Node(i))
  }
}

// Sends the hopeful ones among some new edges to the levels from `level` on.
pub simd fn Arrivals.send<E: Edge>(
  edit self,
  level: Size,
  placed: [E],
  from: [Node],
  ahead: Lookahead?,
) {
  require from.size == placed.size, level < @ends.size

  @reserve(placed.size)
  edit edges = @edges[..]
  edit sources = @sources[..edges.size]
  edit ends = @ends[level..]
  filter = ahead else {
    for i, each_edge in placed {
      arrive(edit edges, edit sources, edit ends, each_edge, from[i])
    }

    return
  }

  var words = [u64(0); lanes]
  for start in 0..placed.size by lanes {
    block = placed[start..].first_items(lanes)
    block_sources = from[start..start + block.size]
    for k, each_edge in block { words[k] = each_edge.nearest() }
    var hopeful = filter.hopeful(words) & lookahead.first_lanes(block.size)
    while hopeful != 0 {
      k = masks.first_set_bit(hopeful)
      hopeful = masks.clear_first_set_bit(hopeful)
      arrive(edit edges, edit sources, edit ends, block[k], block_sources[k])
    }
  }
}

// Replaces each edge at a level with its upside-down image, if that's greater.
pub fn Arrivals.fold<E: Edge>(edit self, level: Size, width: Rows) {
  E.fold_all(edit @edges[@starts[level]..@ends[level]], width)
}

// Adds a node for each different edge that has arrived at a level, and a link for each arrival.
pub fn Arrivals.merge<E: Edge>(
  edit self,
  level: Size,
  edit nodes: List<E>,
  edit links: List<Link>,
) {
  (start, end) = (Int(@starts[level]), Int(@ends[level]))
  size = end - start
  if size == 0 { return }

  @ends[level] = @starts[level]
  @scratch.places.grow_to(size, 0)
  @scratch.nodes.grow_to(size, 0)
  @scratch.unlucky.grow_to(size, 0)
  @scratch.table.grow_to(1 << table_bits(size), 0)
  first = nodes.size
  nodes.grow_by(size, @edges[0])
  links.grow_by(size, Link { source: 0, target: 0 })
  found = number(
    @edges[start..end],
    @sources[start..end],
    edit nodes,
    Node(first),
    edit links.last_items(size),
    edit @scratch,
  )
  nodes.truncate(found)
}

type TableBits = Int where 1 <= it <= 32

fn table_bits(arrivals: Size) -> TableBits { min(u64(2 * arrivals + 1).bit_width(), 32) }

// Numbers the different edges from `first` on, and returns the next number.
//
// The first arrival at each place of a hash table owns it, and those with the same edge share its
// node. The unlucky others try again among themselves, with another hash. No branch depends on the
// data, which makes this several times faster than probing.
simd fn number<E: Edge>(
  edges: [E],
  sources: [Node],
  edit merged: [E],
  first: Node,
  edit links: [Link],
  edit scratch: Scratch,
) -> Int {
  require sources.size == edges.size, links.size == edges.size
  require edges.size <= merged.size <= u32.max_value()

  edit places = scratch.places[..edges.size]
  edit nodes = scratch.nodes[..edges.size]
  edit unlucky = scratch.unlucky[..edges.size]
  edit table = scratch.table[..]
  shift = 64 - table_bits(edges.size)
  for i, each_edge in edges { places[i] = u32(each_edge.digest() >> shift) }
  for i in reverse 0..edges.size { table[places[i]] = u32(i) }

  var next = Int(first), left = 0
  for i, each_edge in edges {
    owner = table[places[i]]
    merged[next] = each_edge
    nodes[i] = Node(next)
    next += Int(owner == i)
    links[i] = Link { source: sources[i], target: nodes[owner] }
    unlucky[left] = u32(i)
    left += Int(edges[owner] != each_edge)
  }

  var salt: u64 = 0
  while left > 0 {
    salt = edge.mix(~salt)
    for i in reverse unlucky[..left] {
      places[i] = u32(edge.mix(edges[i].digest() ^ salt) >> shift)
      table[places[i]] = i
    }

    for at in 0..replace(edit left, 0) {
      i = unlucky[at]
      owner = table[places[i]]
      merged[next] = edges[i]
      nodes[i] = Node(next)
      next += Int(owner == i)
      links[i].target = nodes[owner]
      unlucky[left] = i
      left += Int(edges[owner] != edges[i])
    }
  }

  next
}

// Every way to cover a few cells in a row, as a graph in which equal edges are merged.
//
// An edge has a node only where it's open, and leaps over the cells that it already covers. So the
// nodes come in levels, one for each cell, and a last one for the edges that are past them all.
import masks
import ./edge { Edge }
import ./lookahead { Lookahead, lanes }

// What can happen at one cell: an open edge takes any of the tiles that doesn't overlap it. The
// lookahead is for the next cell.
pub data Moves<E: Edge> { tiles: List<E>, lookahead: Lookahead? = none }

pub type Node = u32

// One way to reach the target: by placing a tile on the source, unless that's an entry.
pub data Link { source: Node, target: Node }

// A link whose target has no node yet.
data Arrival<E: Edge> { edge: E, source: Node }

// A trellis can be built again and again, and keeps its memory in between.
pub type Trellis<E: Edge> {
  pub readonly edges: List<E> = [],     // Each node's edge. The entries come before the levels.
  pub readonly starts: List<Int> = [],  // Each level's first node.
  pub readonly links: List<Link> = [],  // They're in the order of their targets' levels.
  pub readonly exits: List<Node> = [],  // The last level, without its hopeless edges.
  arrivals: List<List<Arrival<E>>> = [],
  table: List<Node> = [],
}

pub fn Trellis.new<E: Edge>() -> Trellis<E> { Trellis {} }

// The entries needn't be sorted, or different from each other.
pub fn Trellis.of<E: Edge>(entries: [E], moves: [Moves<E>]) -> Trellis<E> {
  var trellis = Trellis.new<E>()
  trellis.build(entries, moves)
  trellis
}

pub fn Trellis.build<E: Edge>(edit self, entries: [E], moves: [Moves<E>]) {
  @edges.clear()
  @starts.clear()
  @links.clear()
  @exits.clear()
  @table.clear()
  @arrivals.grow_to(moves.size + 1, [])

  @edges.extend(entries)
  edit arrivals = @arrivals[..moves.size + 1]
  for node, entry in entries { arrive(edit arrivals, entry, Node(node)) }
  for level in 0..=moves.size {
    first = @edges.size
    @starts.push(first)
    if arrivals[level].is_empty() { continue }
    merge(arrivals[level], edit @edges, edit @links, edit @table)
    arrivals[level].clear()
    branch(@edges, first, moves, level, edit arrivals[level + 1..], edit @exits)
  }
}

// Returns the cell at which a node is open, or none for an entry.
pub fn Trellis.level_of<E: Edge>(self, node: Node) -> Size? {
  Size.of(@starts.partition_point(start => start <= node) - 1)
}

// Sends an edge to the first of these levels at which it's open, or else to the last.
inline fn arrive<E: Edge>(edit levels: [List<Arrival<E>>], edge: E, source: Node) {
  leap = min(edge.covered_run(), levels.size - 1)
  levels[leap].push(Arrival { edge: edge.skip(leap), source })
}

// Adds a node for each different edge, and a link for each arrival.
fn merge<E: Edge>(
  arrivals: [Arrival<E>],
  edit edges: List<E>,
  edit links: List<Link>,
  edit table: List<Node>,
) {
  first = edges.size
  table_bits = u64(3 * arrivals.size).bit_width()
  table.grow_to(1 << table_bits, 0)
  edges.grow_by(arrivals.size, arrivals[0].edge)
  links.grow_by(arrivals.size, Link { source: 0, target: 0 })
  end = find_targets(
    arrivals,
    Node(first),
    edit edges,
    edit links.last_items(arrivals.size),
    edit table,
    table_bits,
  )

  edges.truncate(end)
}

// Numbers the different edges from `first` on, and returns the next number. A place in the hash
// table is free if its node is from before `first`, so it needn't be cleared between levels.
fn find_targets<E: Edge>(
  arrivals: [Arrival<E>],
  first: Node,
  edit edges: [E],
  edit links: [Link],
  edit table: [Node],
  table_bits: Int,
) -> Node {
  require links.size == arrivals.size, 1 <= table_bits < 63

  var next = first
  for i, arrival in arrivals {
    var place = Int(arrival.edge.digest() >> (64 - table_bits)), found = table[place]
    while (found >= first) & (edges[found] != arrival.edge) {
      place = (place + 1) & ((1 << table_bits) - 1)
      found = table[place]
    }

    // Whether an edge is new can't be predicted, so this doesn't branch on it.
    target = if found < first { next } else { found }
    next += Node(Int(found < first))
    table[place] = target
    edges[target] = arrival.edge
    links[i] = Link { source: arrival.source, target }
  }

  next
}

// Places each tile on the hopeful edges from `first` on, or lists them as exits at the last level.
simd fn branch<E: Edge>(
  edges: [E],
  first: Size,
  moves: [Moves<E>],
  level: Size,
  edit later: [List<Arrival<E>>],
  edit exits: List<Node>,
) {
  var words = [u64(0); lanes]
  for start in first..edges.size by lanes {
    block = edges[start..].first_items(lanes)
    for k, edge in block { words[k] = edge.nearest() }

    var hopeful = u64.max_value() >> (lanes - block.size)
    if level > 0 and moves[level - 1].lookahead is some(ahead) { hopeful &= ahead.hopeful(words) }

    if level == moves.size {
      each_bit(hopeful, k => exits.push(Node(start + k)))
      continue
    }

    for tile in moves[level].tiles {
      near = tile.nearest()
      each_bit(hopeful & masks.bitmask_x64(k => (words[k] & near) == 0), k => {
        if not block[k].overlaps(tile) { arrive(edit later, block[k].after(tile), Node(start + k)) }
      })
    }
  }
}

inline fn each_bit(bits: u64, visit: fn(Int)) {
  var rest = bits
  while rest != 0 {
    visit(masks.first_set_bit(rest))
    rest = masks.clear_first_set_bit(rest)
  }
}

// Returns the links that lie on a path to any of the exits, in order.
pub fn links_toward(exits: [Node], links: [Link], node_count: Size) -> List<Link> {
  var leads_there = List.filled(node_count, false), found = List<Link>()
  for exit in exits { leads_there[exit] = true }
  for link in reverse links {
    if not leads_there[link.target] { continue }
    leads_there[link.source] = true
    found.push(link)
  }

  found.reverse()
  found
}

// Puts edges in groups by the cells that some moves can't touch. The moves never merge two edges
// from different groups.
pub data Grouping { rows: Size, untouched: u64 }

pub fn Grouping.new<E: Edge>(moves: [Moves<E>]) -> Grouping {
  var touched: u64 = 0
  for row, at_row in moves {
    for tile in at_row.tiles { touched |= tile.skip(moves.size - row).nearest() }
  }

  Grouping { rows: moves.size, untouched: ~touched }
}

pub inline fn Grouping.of<E: Edge>(self, edge: E) -> u64 { edge.skip(@rows).nearest() & @untouched }

// Spreads the groups evenly over some parts.
pub inline fn Grouping.part_of<E: Edge>(self, member: E, part_count: Size) -> Int {
  Int(edge.mix(@of(member)).mul_high(u64(part_count)))
}

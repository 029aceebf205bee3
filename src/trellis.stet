// Every way to cover a few cells in a row, as a graph in which equal edges are merged.
//
// An edge has a node only where it's open, and leaps over the cells that it already covers. So the
// nodes come in levels, one for each cell, and a last one for the edges that are past them all.
import masks
import ./arrivals { Arrivals }
import ./edge { Edge, Rows }
import ./lookahead { Lookahead, lanes }

// What can happen at one cell: an open edge takes any of the tiles that doesn't overlap it. The
// lookahead is for the next cell.
//
// At the bottom of a column of `fold_width` rows, each edge may be merged with its upside-down
// image. The greater of the two stands for both. It has more of its first cells covered, which
// keeps the number of edges near half all through the next column.
pub data Moves<E: Edge> { tiles: List<E>, lookahead: Lookahead? = none, fold_width: Rows? = none }

pub type Node = u32

// One way to reach the target: by placing a tile on the source, unless that's an entry.
pub data Link { source: Node, target: Node }

// New edges wait here until there are enough to fill the lookahead's lanes.
data Queue<E: Edge> { edges: List<E> = [], sources: List<Node> = [] }

const queue_size = 4 * lanes

// A trellis can be built again and again, and keeps its memory in between.
pub type Trellis<E: Edge> {
  pub readonly edges: List<E> = [],     // Each node's edge. The entries come before the levels.
  pub readonly starts: List<Int> = [],  // Each level's first node.
  pub readonly links: List<Link> = [],  // They're in the order of their targets' levels.
  queue: Queue<E> = Queue {},
  arrivals: Arrivals<E>,
}

pub fn Trellis.new<E: Edge>() -> Trellis<E> { Trellis { arrivals: Arrivals.new<E>() } }

// The entries needn't be sorted, or different from each other.
pub fn Trellis.of<E: Edge>(entries: [E], moves: [Moves<E>]) -> Trellis<E> {
  var trellis = Trellis.new<E>()
  trellis.build(entries, moves)
  trellis.arrivals = Arrivals.new<E>()  // This frees their memory.
  trellis
}

pub fn Trellis.build<E: Edge>(edit self, entries: [E], moves: [Moves<E>]) {
  @edges.clear()
  @starts.clear()
  @links.clear()
  filler = entries.first() else {
    @starts.grow_to(moves.size + 1, 0)
    return
  }

  @queue.edges.grow_to(queue_size, filler)
  @queue.sources.grow_to(queue_size, 0)
  @arrivals.reset(moves.size + 1, filler)
  for batch in entries.chunks(4 * lanes) {
    @arrivals.enter(batch, Node(@edges.size))
    @edges.extend(batch)
  }

  for level in 0..=moves.size {
    first = @edges.size
    @starts.push(first)
    if level > 0 and moves[level - 1].fold_width is some(width) { @arrivals.fold(level, width) }
    @arrivals.merge(level, edit @edges, edit @links)
    if level < moves.size and first < @edges.size {
      branch(@edges, first, moves[level], level + 1, edit @queue, edit @arrivals)
    }
  }
}

// The exits are the nodes of the last level.
pub fn Trellis.first_exit<E: Edge>(self) -> Size { @starts[@starts.size - 1] }

// Returns the cell at which a node is open, or none for an entry.
pub fn Trellis.level_of<E: Edge>(self, node: Node) -> Size? {
  Size.of(@starts.partition_point(start => start <= node) - 1)
}

// Places each tile on the edges from `first` on, and sends the results to the levels from `level`
// on.
simd fn branch<E: Edge>(
  edges: [E],
  first: Size,
  moves: Moves<E>,
  level: Size,
  edit queue: Queue<E>,
  edit arrivals: Arrivals<E>,
) {
  require edges.size <= u32.max_value()

  edit placed = queue.edges[..queue_size]
  edit sources = queue.sources[..queue_size]
  var words = [u64(0); lanes], count = 0
  for start in first..edges.size by lanes {
    block = edges[start..].first_items(lanes)
    for k, edge in block { words[k] = edge.nearest() }
    for tile in moves.tiles {
      near = tile.nearest()
      var fitting = lookahead.clear_of(words, near) & lookahead.first_lanes(block.size)
      while fitting != 0 {
        k = masks.first_set_bit(fitting)
        fitting = masks.clear_first_set_bit(fitting)
        if block[k].overlaps_far(tile) { continue }
        placed[count] = block[k].after(tile)
        sources[count] = Node(start + k)
        count += 1
      }

      if count > queue_size - lanes {
        kept = count % lanes
        arrivals.send(level, placed[kept..count], sources[kept..count], moves.lookahead)
        count = kept
      }
    }
  }

  arrivals.send(level, placed[..count], sources[..count], moves.lookahead)
}

// Returns the links that lie on a path to any of the exits, in order.
pub fn links_toward(exits: [Node], links: [Link], node_count: Size) -> List<Link> {
  var leads_there = List.filled(node_count, false), found = List<Link>()
  for exit in exits { leads_there[exit] = true }
  for link in reverse links {
    if not leads_there[link.target] { continue }
    leads_there[link.source] = true
    found.push(link)
  }

  found.reverse()
  found
}

// Puts edges in groups by the cells that some moves can't touch. The moves never merge two edges
// from different groups.
pub data Grouping { rows: Size, untouched: u64 }

pub fn Grouping.new<E: Edge>(moves: [Moves<E>]) -> Grouping {
  var touched: u64 = 0
  for row, at_row in moves {
    for tile in at_row.tiles { touched |= tile.skip(moves.size - row).nearest() }
  }

  Grouping { rows: moves.size, untouched: ~touched }
}

pub inline fn Grouping.of<E: Edge>(self, edge: E) -> u64 { edge.skip(@rows).nearest() & @untouched }

// Spreads the groups evenly over some parts.
pub inline fn Grouping.part_of<E: Edge>(self, member: E, part_count: u32) -> u32 {
  u32(((edge.mix(@of(member)) >> 32) * part_count) >> 32)
}

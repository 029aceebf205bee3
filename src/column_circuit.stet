// Compiles one column of a cycle or a stretch, with its edges in an order that suits the circuit.
import ./circuit { Circuit }
import ./edge { Edge }
import ./trellis { Grouping, Moves, Node, Trellis }

// Returns a column's circuit, and its exits in the order that it leaves their counts in.
pub fn compile<E: Edge>(entries: [E], moves: [Moves<E>], next: Grouping) -> (Circuit, List<E>)? {
  paths = Trellis.of(entries, moves)
  exits = arranged(paths.edges[paths.first_exit()..], next)
  nodes = exits.positions.map(position => position + Node(paths.first_exit()))
  (try Circuit.compile(entries.size, paths.links, nodes, ranks(paths, moves)), exits.edges)
}

// Returns the grouping that suits the entries of a column with these moves.
pub fn entry_grouping<E: Edge>(moves: [Moves<E>]) -> Grouping {
  Grouping(moves[..moves.size / stage_count])
}

// With this, arranging edges just sorts them, which suits any column.
pub const ungrouped = Grouping { rows: 0, untouched: 0 }

// Some edges in a new order, and where each was before.
pub data Arrangement<E: Edge> { edges: List<E>, positions: List<u32> }

// Keeps each group together, in the order in which a circuit takes them.
pub fn arranged<E: Edge>(edges: [E], grouping: Grouping) -> Arrangement<E> {
  var order = List.filled_by(edges.size, i => (edge.mix(grouping.of(edges[i])), edges[i], u32(i)))
  order.sort()
  Arrangement { edges: order.map(item => item.1), positions: order.map(item => item.2) }
}

const stage_count = 2
const part_size = 256

// Orders the nodes so that a circuit works on a few counts at a time. The column is cut into
// stages. Within one, edges that differ in the cells that it can't touch never meet, so each group
// of edges goes through the whole stage before the next group starts.
fn ranks<E: Edge>(paths: Trellis<E>, moves: [Moves<E>]) -> List<u32> {
  var found = List.filled(paths.edges.size, u32(0))
  part_count = paths.starts[0] / part_size + 1
  last_level = (u32(1) << u64(moves.size).bit_width()) - 1
  for stage in 0..stage_count {
    (from, to) = (moves.size * stage / stage_count, moves.size * (stage + 1) / stage_count)
    whole_stage = Grouping(moves[from..to])
    for level in from + 1..=to {
      grouping = Grouping { ..whole_stage, rows: to - level }
      for node in paths.starts[level]..(paths.starts.get(level + 1) else paths.edges.size) {
        part = stage * part_count + grouping.part_of(paths.edges[node], u32(part_count))
        found[node] = u32(part * (last_level + 1) + level)
      }
    }
  }

  // A fold merges edges from different groups, so an exit goes at the end of its last source's.
  first_exit = paths.starts[moves.size]
  found[first_exit..].fill(0)
  for link in paths.links {
    if link.target >= first_exit {
      found[link.target] = max(found[link.target], found[link.source] | last_level)
    }
  }

  found
}

// Along a long board the same edges soon come round again. The columns in between are compiled
// once, and from then on the sweep only has to add.
import parallel
import ./bands { Bands }
import ./batch { Batch }
import ./circuit { Circuit }
import ./counts { Counts }
import ./edge { Edge }
import ./move_table { Terrain }
import ./trellis { Grouping, Moves, Node, Trellis }

// Each circuit leads from its own entries to the next one's, and the last to the first's.
// Any flat edges come first among the entries.
//
// A stretch is only run once. It ends in one more list of edges, and has no terrains to match.
pub type Cycle<E: Edge> {
  pub readonly entries: List<Frozen<List<E>>>,
  pub readonly terrains: List<Terrain>,
  pub readonly circuits: List<Circuit>,
  first_grouping: Grouping,
}

// The entries are all different.
pub data Column<E: Edge> { entries: List<E>, terrain: Terrain, moves: Frozen<List<Moves<E>>> }

// Returns none unless the columns really do come round, and each can be compiled.
pub fn Cycle.compile<E: Edge>(columns: [Column<E>]) -> Cycle<E>? {
  groupings = columns.map(column => Grouping(column.moves.value[..column.moves.size / stage_count]))
  entries = parallel.filled_by(columns.size, i => arranged(columns[i].entries, groupings[i]).edges)
  compiled = parallel.filled_by(columns.size, i => {
    next = (i + 1) % columns.size
    (circuit, exits) = try compile_column(entries[i], columns[i].moves.value, groupings[next])
    if exits == entries[next] { circuit } else { none }
  })

  var circuits = List<Circuit>()
  for found in take compiled { circuits.push(try found) }
  var kept = List<Frozen<List<E>>>()
  for edges in take entries { kept.push(Frozen.of(edges)) }
  Cycle {
    entries: kept,
    terrains: columns.map(column => column.terrain),
    circuits,
    first_grouping: groupings[0],
  }
}

// Returns a column's circuit, and its exits in the order that it leaves their counts in.
pub fn compile_column<E: Edge>(
  entries: [E],
  moves: [Moves<E>],
  next: Grouping,
) -> (Circuit, List<E>)? {
  paths = Trellis.of(entries, moves)
  exits = arranged(paths.edges[paths.first_exit()..], next)
  nodes = exits.positions.map(position => position + Node(paths.first_exit()))
  (try Circuit.compile(entries.size, paths.links, nodes, ranks(paths, moves)), exits.edges)
}

// With this, arranging edges just sorts them, which suits any column.
pub const ungrouped = Grouping { rows: 0, untouched: 0 }

// Each list of edges is sorted.
pub fn Cycle.stretch<E: Edge>(
  take entries: List<Frozen<List<E>>>,
  take circuits: List<Circuit>,
) -> Cycle<E> {
  require entries.size == circuits.size + 1

  Cycle { entries, terrains: [], circuits, first_grouping: ungrouped }
}

// Returns the batch's counts in the order of the first entries, or none if it has other edges.
pub fn Cycle.admit<E: Edge>(self, batch: Batch<E>) -> Bands? {
  order = arranged(batch.edges, @first_grouping)
  if order.edges != @entries[0].value { return none }

  var counts = Counts([])
  counts.add_picked(batch.counts, order.positions)
  Bands(counts, @circuits.map(column => column.limb_bits).min() else panic("it has a column"))
}

// Returns the most flat edges that any of its columns has.
pub fn Cycle.flat_count<E: Edge>(self) -> Size {
  @entries.map(edges => edges.value.partition_point(entry => edge.is_flat(entry))).max()
    else panic("it has a column")
}

// Some edges in a new order, and where each was before.
data Arrangement<E: Edge> { edges: List<E>, positions: List<u32> }

// Keeps each group together, in the order in which a circuit takes them.
fn arranged<E: Edge>(edges: [E], grouping: Grouping) -> Arrangement<E> {
  var order = List.filled_by(edges.size, i => (edge.mix(grouping.of(edges[i])), edges[i], u32(i)))
  order.sort()
  Arrangement { edges: order.map(item => item.1), positions: order.map(item => item.2) }
}

const stage_count = 2
const part_size = 256

// Orders the nodes so that a circuit works on a few counts at a time. The column is cut into
// stages. Within one, edges that differ in the cells that it can't touch never meet, so each group
// of edges goes through the whole stage before the next group starts.
fn ranks<E: Edge>(paths: Trellis<E>, moves: [Moves<E>]) -> List<u32> {
  var found = List.filled(paths.edges.size, u32(0))
  part_count = paths.starts[0] / part_size + 1
  last_level = (u32(1) << u64(moves.size).bit_width()) - 1
  for stage in 0..stage_count {
    (from, to) = (moves.size * stage / stage_count, moves.size * (stage + 1) / stage_count)
    whole_stage = Grouping(moves[from..to])
    for level in from + 1..=to {
      grouping = Grouping { ..whole_stage, rows: to - level }
      for node in paths.starts[level]..(paths.starts.get(level + 1) else paths.edges.size) {
        part = stage * part_count + grouping.part_of(paths.edges[node], u32(part_count))
        found[node] = u32(part * (last_level + 1) + level)
      }
    }
  }

  // A fold merges edges from different groups, so an exit goes at the end of its last source's.
  first_exit = paths.starts[moves.size]
  found[first_exit..].fill(0)
  for link in paths.links {
    if link.target >= first_exit {
      found[link.target] = max(found[link.target], found[link.source] | last_level)
    }
  }

  found
}

// Returns roughly how much memory it takes.
pub fn Cycle.bytes<E: Edge>(self) -> Int {
  @circuits.sum(column => Int(column.bytes()) + 8 * column.exit_count())
}

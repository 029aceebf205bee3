// Along a long board the same edges soon come round again. The columns in between are compiled
// once, and from then on the sweep only has to add.
import parallel
import ./circuit { Circuit, LimbBits }
import ./edge { Edge }
import ./trellis { Grouping, Moves, Node, Trellis }

// Each circuit leads from its own sorted entries to the next one's, and the last to the first's.
pub type Cycle<E: Edge> {
  pub readonly entries: List<List<E>>,
  pub readonly terrains: List<Terrain>,
  pub readonly circuits: List<Circuit>,
}

// All that a column's moves depend on: which cells are open, from its top on, and whether it merges
// its exits with their images.
pub data Terrain { is_open: List<Bool>, is_folded: Bool }

// The entries are sorted.
pub data Column<E: Edge> { entries: List<E>, terrain: Terrain, moves: Frozen<List<Moves<E>>> }

// Returns none unless the columns really do come round, and each can be compiled.
pub fn Cycle.compile<E: Edge>(columns: [Column<E>]) -> Cycle<E>? {
  compiled = parallel.filled_by(
    columns.size,
    i => compile_column(columns[i], columns[(i + 1) % columns.size].entries),
  )
  var circuits = List<Circuit>()
  for found in take compiled { circuits.push(try found) }
  Cycle {
    entries: columns.map(column => column.entries),
    terrains: columns.map(column => column.terrain),
    circuits,
  }
}

fn compile_column<E: Edge>(column: Column<E>, next_entries: [E]) -> Circuit? {
  paths = Trellis.of(column.entries, column.moves.value)
  var exits = List<(E, Node)>()
  for node in paths.first_exit()..paths.edges.size { exits.push((paths.edges[node], Node(node))) }
  exits.sort()
  if exits.map(((edge, _)) => edge) != next_entries { return none }
  Circuit.compile(
    column.entries.size,
    paths.links,
    exits.map(((_, node)) => node),
    ranks(paths, column.moves.value),
  )
}

const stage_count = 2
const part_size = 128

// Orders the nodes so that a circuit works on a few counts at a time. The column is cut into
// stages. Within one, edges that differ in the cells that it can't touch never meet, so each group
// of edges goes through the whole stage before the next group starts.
fn ranks<E: Edge>(paths: Trellis<E>, moves: [Moves<E>]) -> List<u32> {
  var found = List.filled(paths.edges.size, u32(0))
  part_count = paths.starts[0] / part_size + 1
  last_level = (u32(1) << u64(moves.size).bit_width()) - 1
  for stage in 0..stage_count {
    (from, to) = (moves.size * stage / stage_count, moves.size * (stage + 1) / stage_count)
    whole_stage = Grouping(moves[from..to])
    for level in from + 1..=to {
      grouping = Grouping { ..whole_stage, rows: to - level }
      for node in paths.starts[level]..(paths.starts.get(level + 1) else paths.edges.size) {
        part = stage * part_count + grouping.part_of(paths.edges[node], u32(part_count))
        found[node] = u32(part * (last_level + 1) + level)
      }
    }
  }

  // A fold merges edges from different groups, so an exit goes at the end of its last source's.
  first_exit = paths.starts[moves.size]
  found[first_exit..].fill(0)
  for link in paths.links {
    if link.target >= first_exit {
      found[link.target] = max(found[link.target], found[link.source] | last_level)
    }
  }

  found
}

pub fn Cycle.limb_bits<E: Edge>(self) -> LimbBits {
  @circuits.map(column => column.limb_bits).min() else panic("a cycle has a column")
}

// Returns roughly how much memory it takes.
pub fn Cycle.bytes<E: Edge>(self) -> Int {
  @circuits.sum(column => Int(column.bytes()) + 8 * column.exit_count())
}

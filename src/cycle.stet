// Along a long board the same edges soon come round again. The columns in between are compiled
// once, and from then on the sweep only has to add.
import parallel
import ./circuit { Circuit }
import ./column_circuit { arranged, entry_grouping }
import ./edge { Edge }
import ./move_table { Terrain }
import ./trellis { Grouping, Moves }

// Each circuit leads from its own entries to the next one's, and the last to the first's.
pub type Cycle<E: Edge> {
  pub readonly entries: List<Frozen<List<E>>>,
  pub readonly terrains: List<Terrain>,
  pub readonly circuits: List<Circuit>,
  pub readonly first_grouping: Grouping,  // How the first entries are arranged.
}

// The entries are all different.
pub data Column<E: Edge> { entries: List<E>, terrain: Terrain, moves: Frozen<List<Moves<E>>> }

// Returns none unless the columns really do come round, and each can be compiled.
pub fn Cycle.compile<E: Edge>(columns: [Column<E>]) -> Cycle<E>? {
  groupings = columns.map(column => entry_grouping(column.moves.value))
  entries = parallel.filled_by(columns.size, i => arranged(columns[i].entries, groupings[i]).edges)
  compiled = parallel.filled_by(columns.size, i => {
    next = (i + 1) % columns.size
    (circuit, exits) =
      try column_circuit.compile(entries[i], columns[i].moves.value, groupings[next])
    if exits == entries[next] { circuit } else { none }
  })

  var circuits = List<Circuit>()
  for found in take compiled { circuits.push(try found) }
  var kept = List<Frozen<List<E>>>()
  for edges in take entries { kept.push(Frozen.of(edges)) }
  Cycle {
    entries: kept,
    terrains: columns.map(column => column.terrain),
    circuits,
    first_grouping: groupings[0],
  }
}

// Returns roughly how much memory it takes.
pub fn Cycle.bytes<E: Edge>(self) -> Int {
  @circuits.sum(column => Int(column.bytes()) + 8 * column.exit_count())
}

// Notices when the sweep's edges come round again, and compiles and keeps the cycles that would
// pay.
import ./crew { Crew }
import ./cycle { Column, Cycle }
import ./edge { Edge }
import ./lap { Lap }
import ./layer { Layer }
import ./move_table { MoveTable, Terrain }
import ./tuning { Tuning }

// Columns with the same signature probably have the same entries, and the same moves.
data Signature { fingerprint: u64, terrain: Terrain }

pub type CycleFinder<E: Edge> {
  tuning: Tuning,
  last_seen: Map<Signature, Int> = Map(),             // The latest column that had each signature.
  cycles: Map<Signature, Frozen<Cycle<E>>?> = Map(),  // It has none where one couldn't be compiled.
  spare_bytes: Int,
}

pub fn CycleFinder.new<E: Edge>(tuning: Tuning) -> CycleFinder<E> {
  CycleFinder { tuning, spare_bytes: tuning.cycle_bytes }
}

// Returns a lap on a cycle that probably starts with these edges.
pub fn CycleFinder.find<E: Edge>(
  edit self,
  layer: Layer<E>,
  column: Int,
  edit table: MoveTable<E>,
  edit crew: Crew<E>,
) -> Lap<E>? {
  column_bytes = layer.compiled_bytes(table.board.width)
  if column_bytes >= @tuning.cycle_bytes { return none }

  signature = Signature { fingerprint: layer.fingerprint(), terrain: table.terrain(column) }
  period = column - (@last_seen.get(signature) else column)
  @last_seen[signature] = column

  if not @cycles.has(signature) {
    if period < 1 or column_bytes >= @spare_bytes / period { return none }

    least_columns = @tuning.least_laps * (period + compiling_overhead(layer))
    if lap_end(table, column, period) - column < least_columns { return none }
    @cycles[signature] = @compile(layer, column, period, edit table, edit crew)
  }

  found = try (try @cycles.get(signature))
  for phase, terrain in found.terrains {
    if table.terrain(column + phase) != terrain { return none }
  }

  Lap { track: :cycle(found), start: column, end: lap_end(table, column, found.circuits.size) }
}

// Compiling takes as long as crossing a few columns, or dozens if the layer overflows the cache.
const least_overhead = 2
const most_overhead = 32
const edges_in_cache = 1 << 15

fn compiling_overhead<E: Edge>(layer: Layer<E>) -> Int {
  min(least_overhead + layer.size() / edges_in_cache, most_overhead)
}

// Returns the first column whose terrain may not be that of a period earlier. The board's end is no
// obstacle, since a tile that sticks out past it is in no total.
fn lap_end<E: Edge>(table: MoveTable<E>, start: Int, period: Int) -> Int {
  change = table.board.first_change(start + period, period) else return table.board.length
  max(change - table.span.ceil_div(table.board.width), start + period)
}

fn CycleFinder.compile<E: Edge>(
  edit self,
  take layer: Layer<E>,
  start: Int,
  period: Int,
  edit table: MoveTable<E>,
  edit crew: Crew<E>,
) -> Frozen<Cycle<E>>? {
  var columns = List<Column<E>>()
  for column in start..start + period {
    if columns.last() is some(previous) { crew.cross(edit layer, previous.moves.value) }
    columns.push(Column {
      entries: crew.merged(copy layer).edges,
      terrain: table.terrain(column),
      moves: table.moves(column),
    })
  }

  crew.rest()
  compiled = try Cycle.compile(columns)
  @spare_bytes -= compiled.bytes()
  Frozen.of(compiled)
}

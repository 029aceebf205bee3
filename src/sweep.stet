// Sweeps across a board column by column, carrying the number of ways to reach each edge.
//
// The first cell that's still open always gets the next tile, so each tiling is built in exactly
// one way.
import big { Nat }
import cores
import ./bands { Bands, Detail }
import ./batch { Batch }
import ./board { Board }
import ./circuit { Circuit }
import ./counts { Counts }
import ./crew { Crew }
import ./cycle { Cycle }
import ./edge { Edge }
import ./lap { Lap, Stretch }
import ./layer { Layer }
import ./move_table { MoveTable, Terrain }
import ./puzzle { Puzzle }
import ./route { Placement, Route }
import ./stock { Stock }
import ./tally { Meter }
import ./trellis { Moves }
import ./tuning { Tuning }

// All the edges that can be reached by covering the columns before `column`, with the number of
// ways to reach each.
pub data Frontier<E: Edge> { column: Int, form: Form<E> }

pub type Form<E: Edge> = listed(Layer<E>) | compiled(Lap<E>, Bands)

// Frontiers with the same signature probably have the same edges, and the same moves ahead.
data Signature { fingerprint: u64, terrain: Terrain }

pub type Sweep<E: Edge> {
  pub table: MoveTable<E>,
  pub readonly tuning: Tuning,
  pub crew: Crew<E>,
  last_seen: Map<Signature, Int>,
  cycles: Map<Signature, Frozen<Cycle<E>>?>,  // It has none where one couldn't be compiled.
  spare_bytes: Int,
  scattered: Columns,  // Where there may be stretches.
  stock: Stock<E>,
  credit: Int,  // What it may spend on compiling for the stock, as `Layer.crossing_cost` measures.
}

pub fn Sweep.new<E: Edge>(puzzle: Puzzle, tuning: Tuning = Tuning {}) -> Sweep<E> {
  claim identical(result.table.board, puzzle.board) and result.table.tiles == puzzle.usable_tiles()

  Sweep {
    table: MoveTable.new<E>(puzzle),
    tuning,
    crew: Crew.new<E>(cores.count(), tuning.part_size),
    last_seen: Map(),
    cycles: Map(),
    spare_bytes: tuning.cycle_bytes,
    scattered: scattered_columns(puzzle.board),
    stock: Stock.new<E>(puzzle.span()),
    credit: 0,
  }
}

pub fn Sweep.start<E: Edge>(self) -> Frontier<E> {
  Frontier {
    column: 0,
    form: :listed(Layer(Batch { edges: [@table.first_edge()], counts: Counts([Nat.from_u64(1)]) })),
  }
}

// Returns the number of tilings that end exactly at the frontier.
pub fn Frontier.total<E: Edge>(self, meter: Meter) -> Nat {
  match @form {
    :listed(layer) => layer.count_where(last => ends_tiling(last, meter))
    :compiled(lap, counts) => {
      var total = Nat.zero()
      for slot, last in lap.edges(@column) {
        if not edge.is_flat(last) { break }
        if ends_tiling(last, meter) { total = total.add(counts.get(slot)) }
      }

      total
    }
  }
}

// Returns the edges that those tilings end with, in order.
pub fn Frontier.endings<E: Edge>(self, meter: Meter) -> List<E> {
  var found = match @form {
    :listed(layer) =>
      layer.batches.flat_map(batch => batch.edges.filter(last => ends_tiling(last, meter)))
    :compiled(lap, _) => lap.edges(@column).filter(last => ends_tiling(last, meter))
  }

  found.sort()
  found.dedup()
  found
}

// An edge that has passed an upper bound is never reached.
inline fn ends_tiling<E: Edge>(last: E, meter: Meter) -> Bool {
  edge.is_flat(last) and meter.is_met(at => last.tally_word(at))
}

pub fn Sweep.skip_to<E: Edge>(edit self, edit frontier: Frontier<E>, end: Int) {
  while frontier.column < end {
    @advance(edit frontier, end, _ => :nothing, (take _) => {})
  }
}

// Moves the frontier on to the column `end`, and reports the totals on the way, a few at a time.
pub fn Sweep.report_to<E: Edge, F>(
  edit self,
  edit frontier: Frontier<E>,
  end: Int,
  report: fn([Nat]) fails F,
) {
  meter = @table.meter
  while frontier.column < end {
    @advance(
      edit frontier,
      end,
      lap => :first_counts(lap.flat_count()),
      (take passed) => { report(passed.map(each_one => each_one.total(meter.value))) },
    )

    if frontier.form is :listed(_) { report([frontier.total(meter.value)]) }
  }
}

// Returns this frontier, and each later one up to the column `last`.
fn Sweep.frontiers<E: Edge>(edit self, take frontier: Frontier<E>, last: Int) -> List<Frontier<E>> {
  var found: List<Frontier<E>> = [frontier]
  while frontier.column < last {
    @advance(edit frontier, last, _ => :all_counts, (take passed) => found.append(passed))
    if frontier.form is :listed(_) { found.push(frontier) }
  }

  found
}

// Moves listed edges on by one column. In a lap it goes as far as it can toward `end`, and gives
// `visit` each frontier that it reaches, a few at a time, with the counts that `detail` asks for.
fn Sweep.advance<E: Edge, F>(
  edit self,
  edit frontier: Frontier<E>,
  end: Int,
  detail: fn(Lap<E>) -> Detail,
  visit: fn(take List<Frontier<E>>) fails F,
) {
  @change_form(edit frontier, end)
  match edit frontier.form {
    :listed(layer) => {
      @cross(edit layer, frontier.column)
      frontier.column += 1
    }
    :compiled(lap, counts) => {
      var column = frontier.column
      frontier.column = min(end, lap.end)
      steps = frontier.column - column
      counts.run(lap.circuits(), lap.phase(column), steps, detail(lap), (take reports) => {
        var passed = List<Frontier<E>>()
        for after in take reports {
          column += 1
          passed.push(Frontier { column, form: :compiled(lap, after) })
        }

        visit(passed)
      })
    }
  }
}

fn Sweep.cross<E: Edge>(edit self, edit layer: Layer<E>, column: Int) {
  moves = @table.moves(column)
  @crew.cross(edit layer, moves.value)
}

// Lists the edges again, if it's at the end of a lap.
pub fn Frontier.finish_lap<E: Edge>(edit self) {
  if @form is :compiled(lap, counts) and @column == lap.end {
    @form = :listed(Layer(Batch { edges: lap.edges(lap.end).list(), counts: counts.counts() }))
  }
}

// Leaves a lap at its end, and enters another if that would pay.
fn Sweep.change_form<E: Edge>(edit self, edit frontier: Frontier<E>, end: Int) {
  frontier.finish_lap()
  :listed(layer) = frontier.form else return
  lap = @find_stretch(layer, frontier.column, end)
    else @find_lap(layer, frontier.column)
    else return
  if lap.admit(@crew.merged(layer)) is some(counts) { frontier.form = :compiled(lap, counts) }
}

data Columns { start: Int, end: Int }

fn scattered_columns(board: Board) -> Columns {
  if board.period is some(period) and not board.holes.is_empty() {
    // If the holes repeat many times, a cycle is better, and it takes a few repeats to find one.
    return Columns {
      start: if board.length >= 8 * period { 3 * period } else { 0 },
      end: board.length,
    }
  }

  Columns { start: 0, end: board.irregular_length() }
}

// Returns a stretch that starts with these edges, if there's a hole in reach.
//
// There's no telling whether a column will come back often enough to be worth compiling. So the
// sweep only spends on that a share of what its plain crossings cost, and all that the stock saves.
fn Sweep.find_stretch<E: Edge>(edit self, layer: Layer<E>, start: Int, end: Int) -> Lap<E>? {
  if not @scattered.start <= start < @scattered.end { return none }
  if least_columns * layer.compiled_bytes(@table.board.width) >= @tuning.stock_bytes { return none }

  @credit += layer.crossing_cost(@table.span)
  if @credit < 8 * @tuning.stretch_caution * layer.compiling_cost(@table.span) { return none }
  if not @table.terrain(start).is_open.has(false) { return none }
  @lay_stretch(layer, start, min(min(end, @scattered.end), start + longest_stretch))
}

const longest_stretch = 2048

// The stock is only used if it has room for more than this many columns.
const least_columns = 32

// A stretch stops compiling when it has filled one part in this many of the stock.
const stretches_to_fill = 8

// Strings columns together from the stock, and compiles those that it lacks. It stops early if it
// runs out of credit, or has compiled so much that the totals would be held up.
fn Sweep.lay_stretch<E: Edge>(edit self, layer: Layer<E>, start: Int, end: Int) -> Lap<E>? {
  if @stock.bytes > @tuning.stock_bytes { @stock = Stock.new<E>(@table.span) }
  most_bytes = @stock.bytes + @tuning.stock_bytes / stretches_to_fill
  saving = @tuning.stretch_caution * layer.crossing_cost(@table.span)
  cost = @tuning.stretch_caution * layer.compiling_cost(@table.span)

  var at = @stock.id_of(@crew.merged(copy layer).edges.sorted())
  var boundaries: List<Frozen<List<E>>> = [@stock.lists[at]], circuits = List<Circuit>()
  for column in start..end {
    terrain = @table.terrain(column)
    var known = @stock.get(at, terrain)
    if known is none and @credit >= cost and @stock.bytes < most_bytes {
      @credit -= cost
      moves = @table.moves(column)
      known = @stock.add(at, terrain, moves.value)
    }

    compiled = known else break
    @credit += saving
    at = compiled.exits
    boundaries.push(@stock.lists[at])
    circuits.push(compiled.circuit)
  }

  if circuits.is_empty() { return none }
  Lap {
    start,
    end: start + circuits.size,
    track: :stretch(Frozen.of(Stretch { boundaries, circuits })),
  }
}

// Returns a cycle that probably starts with these edges.
fn Sweep.find_lap<E: Edge>(edit self, layer: Layer<E>, column: Int) -> Lap<E>? {
  likely_bytes = layer.compiled_bytes(@table.board.width)
  if likely_bytes >= @tuning.cycle_bytes { return none }

  signature = Signature { fingerprint: layer.fingerprint(), terrain: @table.terrain(column) }
  period = column - (@last_seen.get(signature) else column)
  @last_seen[signature] = column

  if not @cycles.has(signature) {
    if period < 1 or likely_bytes >= @spare_bytes / period { return none }

    // Compiling a column takes as long as crossing several, or dozens if it overflows the cache.
    overhead = 2 + min(layer.size() >> 15, 30)
    if @lap_end(column, period) - column < @tuning.least_laps * (period + overhead) { return none }
    @cycles[signature] = @compile_cycle(layer, column, period)
  }

  found = try (try @cycles.get(signature))
  for phase, terrain in found.terrains {
    if @table.terrain(column + phase) != terrain { return none }
  }

  Lap { track: :cycle(found), start: column, end: @lap_end(column, found.circuits.size) }
}

// Returns the first column whose terrain may not be that of a period earlier. The board's end is no
// obstacle, since a tile that sticks out past it is in no total.
fn Sweep.lap_end<E: Edge>(self, start: Int, period: Int) -> Int {
  change = @table.board.first_change(start + period, period) else return @table.board.length
  max(change - @table.span.ceil_div(@table.board.width), start + period)
}

fn Sweep.compile_cycle<E: Edge>(
  edit self,
  take layer: Layer<E>,
  start: Int,
  period: Int,
) -> Frozen<Cycle<E>>? {
  var columns = List<cycle.Column<E>>()
  for column in start..start + period {
    if column > start { @cross(edit layer, column - 1) }
    columns.push(cycle.Column {
      entries: @crew.merged(copy layer).edges,
      terrain: @table.terrain(column),
      moves: @table.moves(column),
    })
  }

  @crew.rest()
  compiled = try Cycle.compile(columns)
  @spare_bytes -= compiled.bytes()
  Frozen.of(compiled)
}

// All that's needed to retrace a route across one column.
pub data Crossing<E: Edge> { column: Int, moves: Frozen<List<Moves<E>>>, entries: Entries<E> }

// Each edge is listed once.
pub type Entries<E: Edge> = listed(Batch<E>) | compiled(Lap<E>, Bands)

// Returns the crossings of the columns from the frontier's to `last`.
pub fn Sweep.crossings<E: Edge>(
  edit self,
  take first: Frontier<E>,
  last: Int,
) -> List<Crossing<E>> {
  frontiers = @frontiers(first, last)
  var found = List<Crossing<E>>()
  for frontier in take frontiers {
    entries: Entries<E> = match take frontier.form {
      :listed(layer) => :listed(@crew.merged(layer))
      :compiled(lap, counts) => :compiled(lap, counts)
    }

    found.push(Crossing { column: frontier.column, moves: @table.moves(frontier.column), entries })
  }

  found
}

pub fn Crossing.retrace<E: Edge>(self, edit route: Route<E>) -> List<Placement> {
  match @entries {
    :listed(batch) => route.retrace(batch.edges, slot => batch.counts.get(slot), @moves.value)
    :compiled(lap, counts) =>
      route.retrace(lap.edges(@column), slot => counts.get(slot), @moves.value)
  }
}

// Sweeps across a board column by column, carrying the number of ways to reach each edge.
//
// The first cell that's still open always gets the next tile, so each tiling is built in exactly
// one way.
import big { Nat }
import cores
import ./bands { Bands, Detail }
import ./batch { Batch }
import ./counts { Counts }
import ./crew { Crew }
import ./cycle_finder { CycleFinder }
import ./edge { Edge }
import ./lap { Lap }
import ./layer { Layer }
import ./move_table { MoveTable }
import ./puzzle { Puzzle }
import ./route { Placement, Route }
import ./stretch_finder { StretchFinder }
import ./tally { Meter }
import ./trellis { Moves }
import ./tuning { Tuning }

// All the edges that can be reached by covering the columns before `column`, with the number of
// ways to reach each.
pub data Frontier<E: Edge> { column: Int, form: Form<E> }

pub type Form<E: Edge> = listed(Layer<E>) | compiled(Lap<E>, Bands)

pub type Sweep<E: Edge> {
  pub table: MoveTable<E>,
  pub readonly tuning: Tuning,
  pub crew: Crew<E>,
  cycles: CycleFinder<E>,
  stretches: StretchFinder<E>,
}

pub fn Sweep.new<E: Edge>(puzzle: Puzzle, tuning: Tuning = Tuning {}) -> Sweep<E> {
  claim identical(result.table.board, puzzle.board) and result.table.tiles == puzzle.usable_tiles()

  table = MoveTable.new<E>(puzzle)
  Sweep {
    tuning,
    crew: Crew.new<E>(cores.count(), tuning.part_size),
    cycles: CycleFinder.new<E>(tuning),
    stretches: StretchFinder.new<E>(table, tuning),
    table,
  }
}

pub fn Sweep.start<E: Edge>(self) -> Frontier<E> {
  Frontier {
    column: 0,
    form: :listed(Layer(Batch { edges: [@table.first_edge()], counts: Counts([Nat.from_u64(1)]) })),
  }
}

// Returns the number of tilings that end exactly at the frontier.
pub fn Frontier.total<E: Edge>(self, meter: Meter) -> Nat {
  match @form {
    :listed(layer) => layer.count_where(last => ends_tiling(last, meter))
    :compiled(lap, counts) => {
      var total = Nat.zero()
      for slot, last in lap.edges(@column) {
        if not edge.is_flat(last) { break }
        if ends_tiling(last, meter) { total = total.add(counts.get(slot)) }
      }

      total
    }
  }
}

// Returns the edges that those tilings end with, in order.
pub fn Frontier.endings<E: Edge>(self, meter: Meter) -> List<E> {
  var found = match @form {
    :listed(layer) =>
      layer.batches.flat_map(batch => batch.edges.filter(last => ends_tiling(last, meter)))
    :compiled(lap, _) => lap.edges(@column).filter(last => ends_tiling(last, meter))
  }

  found.sort()
  found.dedup()
  found
}

// An edge that has passed an upper bound is never reached.
inline fn ends_tiling<E: Edge>(last: E, meter: Meter) -> Bool {
  edge.is_flat(last) and meter.is_met(at => last.tally_word(at))
}

pub fn Sweep.skip_to<E: Edge>(edit self, edit frontier: Frontier<E>, end: Int) {
  while frontier.column < end {
    @advance(edit frontier, end, _ => :nothing, (take _) => {})
  }
}

// Moves the frontier on to the column `end`, and reports the totals on the way, a few at a time.
pub fn Sweep.report_to<E: Edge, F>(
  edit self,
  edit frontier: Frontier<E>,
  end: Int,
  report: fn([Nat]) fails F,
) {
  meter = @table.meter
  while frontier.column < end {
    @advance(
      edit frontier,
      end,
      lap => :first_counts(lap.flat_count()),
      (take passed) => { report(passed.map(each_one => each_one.total(meter.value))) },
    )

    if frontier.form is :listed(_) { report([frontier.total(meter.value)]) }
  }
}

// Returns this frontier, and each later one up to the column `last`.
fn Sweep.frontiers<E: Edge>(edit self, take frontier: Frontier<E>, last: Int) -> List<Frontier<E>> {
  var found: List<Frontier<E>> = [frontier]
  while frontier.column < last {
    @advance(edit frontier, last, _ => :all_counts, (take passed) => found.append(passed))
    if frontier.form is :listed(_) { found.push(frontier) }
  }

  found
}

// Moves listed edges on by one column. In a lap it goes as far as it can toward `end`, and gives
// `visit` each frontier that it reaches, a few at a time, with the counts that `detail` asks for.
fn Sweep.advance<E: Edge, F>(
  edit self,
  edit frontier: Frontier<E>,
  end: Int,
  detail: fn(Lap<E>) -> Detail,
  visit: fn(take List<Frontier<E>>) fails F,
) {
  @change_form(edit frontier, end)
  match edit frontier.form {
    :listed(layer) => {
      @cross(edit layer, frontier.column)
      frontier.column += 1
    }
    :compiled(lap, counts) => {
      var column = frontier.column
      frontier.column = min(end, lap.end)
      steps = frontier.column - column
      counts.run(lap.circuits(), lap.phase(column), steps, detail(lap), (take reports) => {
        var passed = List<Frontier<E>>()
        for after in take reports {
          column += 1
          passed.push(Frontier { column, form: :compiled(lap, after) })
        }

        visit(passed)
      })
    }
  }
}

fn Sweep.cross<E: Edge>(edit self, edit layer: Layer<E>, column: Int) {
  moves = @table.moves(column)
  @crew.cross(edit layer, moves.value)
}

// Lists the edges again, if it's at the end of a lap.
pub fn Frontier.finish_lap<E: Edge>(edit self) {
  if @form is :compiled(lap, counts) and @column == lap.end {
    @form = :listed(Layer(Batch { edges: lap.edges(lap.end).list(), counts: counts.counts() }))
  }
}

// Leaves a lap at its end, and enters another if that would pay.
fn Sweep.change_form<E: Edge>(edit self, edit frontier: Frontier<E>, end: Int) {
  frontier.finish_lap()
  :listed(layer) = frontier.form else return
  lap = @stretches.find(layer, frontier.column, end, edit @table, edit @crew)
    else @cycles.find(layer, frontier.column, edit @table, edit @crew)
    else return
  if lap.admit(@crew.merged(layer)) is some(counts) { frontier.form = :compiled(lap, counts) }
}

// All that's needed to retrace a route across one column.
pub data Crossing<E: Edge> { column: Int, moves: Frozen<List<Moves<E>>>, entries: Entries<E> }

// Each edge is listed once.
pub type Entries<E: Edge> = listed(Batch<E>) | compiled(Lap<E>, Bands)

// Returns the crossings of the columns from the frontier's to `last`.
pub fn Sweep.crossings<E: Edge>(
  edit self,
  take first: Frontier<E>,
  last: Int,
) -> List<Crossing<E>> {
  frontiers = @frontiers(first, last)
  var found = List<Crossing<E>>()
  for frontier in take frontiers {
    entries: Entries<E> = match take frontier.form {
      :listed(layer) => :listed(@crew.merged(layer))
      :compiled(lap, counts) => :compiled(lap, counts)
    }

    found.push(Crossing { column: frontier.column, moves: @table.moves(frontier.column), entries })
  }

  found
}

pub fn Crossing.retrace<E: Edge>(self, edit route: Route<E>) -> List<Placement> {
  match @entries {
    :listed(batch) => route.retrace(batch.edges, slot => batch.counts.get(slot), @moves.value)
    :compiled(lap, counts) =>
      route.retrace(lap.edges(@column), slot => counts.get(slot), @moves.value)
  }
}

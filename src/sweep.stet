// Sweeps across a board column by column, carrying the number of ways to reach each edge.
//
// The first cell that's still open always gets the next tile, so each tiling is built in exactly
// one way.
import big { Nat }
import cores
import ./bands { Detail }
import ./batch { Batch }
import ./counts { Counts }
import ./crew { Crew }
import ./cycle_finder { CycleFinder }
import ./edge { Edge }
import ./frontier { Frontier }
import ./lap { Lap }
import ./layer { Layer }
import ./move_table { MoveTable }
import ./puzzle { Puzzle }
import ./stretch_finder { StretchFinder }
import ./tuning { Tuning }

pub type Sweep<E: Edge> {
  pub table: MoveTable<E>,
  pub readonly tuning: Tuning,
  pub crew: Crew<E>,
  cycles: CycleFinder<E>,
  stretches: StretchFinder<E>,
}

pub fn Sweep.new<E: Edge>(puzzle: Puzzle, tuning: Tuning = Tuning {}) -> Sweep<E> {
  claim identical(result.table.board, puzzle.board) and result.table.tiles == puzzle.usable_tiles()

  table = MoveTable.new<E>(puzzle)
  Sweep {
    tuning,
    crew: Crew.new<E>(cores.count(), tuning.part_size),
    cycles: CycleFinder.new<E>(tuning),
    stretches: StretchFinder.new<E>(table, tuning),
    table,
  }
}

pub fn Sweep.start<E: Edge>(self) -> Frontier<E> {
  Frontier {
    column: 0,
    form: :listed(Layer(Batch { edges: [@table.first_edge()], counts: Counts([Nat.from_u64(1)]) })),
  }
}

pub fn Sweep.skip_to<E: Edge>(edit self, edit frontier: Frontier<E>, end: Int) {
  while frontier.column < end {
    @advance(edit frontier, end, _ => :nothing, (take _) => {})
  }
}

// Moves the frontier on to the column `end`, and reports the totals on the way, a few at a time.
pub fn Sweep.report_to<E: Edge, F>(
  edit self,
  edit frontier: Frontier<E>,
  end: Int,
  report: fn([Nat]) fails F,
) {
  meter = @table.meter
  while frontier.column < end {
    @advance(
      edit frontier,
      end,
      lap => :first_counts(lap.flat_count()),
      (take passed) => { report(passed.map(each_one => each_one.total(meter.value))) },
    )

    if frontier.form is :listed(_) { report([frontier.total(meter.value)]) }
  }
}

// Returns this frontier, and each later one up to the column `last`.
pub fn Sweep.frontiers<E: Edge>(
  edit self,
  take frontier: Frontier<E>,
  last: Int,
) -> List<Frontier<E>> {
  var found: List<Frontier<E>> = [frontier]
  while frontier.column < last {
    @advance(edit frontier, last, _ => :all_counts, (take passed) => found.append(passed))
    if frontier.form is :listed(_) { found.push(frontier) }
  }

  found
}

// Moves listed edges on by one column. In a lap it goes as far as it can toward `end`, and gives
// `visit` each frontier that it reaches, a few at a time, with the counts that `detail` asks for.
fn Sweep.advance<E: Edge, F>(
  edit self,
  edit frontier: Frontier<E>,
  end: Int,
  detail: fn(Lap<E>) -> Detail,
  visit: fn(take List<Frontier<E>>) fails F,
) {
  @change_form(edit frontier, end)
  match edit frontier.form {
    :listed(layer) => {
      moves = @table.moves(frontier.column)
      @crew.cross(edit layer, moves.value)
      frontier.column += 1
    }
    :compiled(lap, counts) => {
      var column = frontier.column
      frontier.column = min(end, lap.end)
      steps = frontier.column - column
      counts.run(lap.circuits(), lap.phase(column), steps, detail(lap), (take reports) => {
        var passed = List<Frontier<E>>()
        for after in take reports {
          column += 1
          passed.push(Frontier { column, form: :compiled(lap, after) })
        }

        visit(passed)
      })
    }
  }
}

// Leaves a lap at its end, and enters another if that would pay.
fn Sweep.change_form<E: Edge>(edit self, edit frontier: Frontier<E>, end: Int) {
  frontier.finish_lap()
  :listed(layer) = frontier.form else return
  lap = @stretches.find(layer, frontier.column, end, edit @table, edit @crew)
    else @cycles.find(layer, frontier.column, edit @table, edit @crew)
    else return
  if lap.admit(@crew.merged(layer)) is some(counts) { frontier.form = :compiled(lap, counts) }
}

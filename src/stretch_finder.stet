// Decides where a stretch would pay, and strings its columns together from the stock.
//
// There's no telling whether a column will come back often enough to be worth compiling. So the
// sweep only spends on that a share of what its plain crossings cost, and all that the stock saves.
import ./board { Board }
import ./circuit { Circuit }
import ./crew { Crew }
import ./edge { Edge }
import ./lap { Lap, Stretch }
import ./layer { Layer }
import ./move_table { MoveTable }
import ./stock { Stock }
import ./tuning { Tuning }

// If the holes repeat many times, a cycle is better, and it takes a few repeats to find one.
const many_repeats = 8
const repeats_to_find_cycle = 3

// A stretch only starts if the stock could hold a good few columns, and there's credit for several.
const columns_to_hold = 32
const columns_to_afford = 8

// No totals come out while a stretch is laid. So it has at most this many columns, and stops
// compiling when it has filled one of this many shares of the stock.
const longest_stretch = 2048
const stock_shares = 8

data Columns { start: Int, end: Int }

pub type StretchFinder<E: Edge> {
  tuning: Tuning,
  scattered: Columns,  // Where there may be stretches.
  stock: Stock<E>,
  credit: Int = 0,  // What it may spend on compiling, as `Layer.crossing_cost` measures.
}

pub fn StretchFinder.new<E: Edge>(table: MoveTable<E>, tuning: Tuning) -> StretchFinder<E> {
  StretchFinder {
    tuning,
    scattered: scattered_columns(table.board),
    stock: Stock.new<E>(table.span),
  }
}

fn scattered_columns(board: Board) -> Columns {
  if board.period is some(period) and not board.holes.is_empty() {
    return Columns {
      start: if board.length >= many_repeats * period { repeats_to_find_cycle * period } else { 0 },
      end: board.length,
    }
  }

  Columns { start: 0, end: board.irregular_length() }
}

// Returns a lap on a stretch that starts with these edges, if there's a hole in reach. It doesn't
// go past the column `end`.
pub fn StretchFinder.find<E: Edge>(
  edit self,
  layer: Layer<E>,
  start: Int,
  end: Int,
  edit table: MoveTable<E>,
  edit crew: Crew<E>,
) -> Lap<E>? {
  if not @scattered.start <= start < @scattered.end { return none }
  if columns_to_hold * layer.compiled_bytes(table.board.width) >= @tuning.stock_bytes {
    return none
  }

  @credit += layer.crossing_cost(table.span)
  if @credit < columns_to_afford * @price(layer, table.span) { return none }
  if not table.terrain(start).is_open.has(false) { return none }

  wanted = Columns { start, end: min(min(end, @scattered.end), start + longest_stretch) }
  stretch = try @lay(layer, wanted, edit table, edit crew)
  Lap { start, end: start + stretch.circuits.size, track: :stretch(Frozen.of(stretch)) }
}

// Returns the credit that it takes to compile a column.
fn StretchFinder.price<E: Edge>(self, layer: Layer<E>, span: Int) -> Int {
  @tuning.stretch_caution * layer.compiling_cost(span)
}

// Takes the columns from the stock, and compiles those that it lacks. It stops early if it runs out
// of credit, or has filled its share of the stock.
fn StretchFinder.lay<E: Edge>(
  edit self,
  layer: Layer<E>,
  wanted: Columns,
  edit table: MoveTable<E>,
  edit crew: Crew<E>,
) -> Stretch<E>? {
  if @stock.bytes > @tuning.stock_bytes { @stock = Stock.new<E>(table.span) }
  most_bytes = @stock.bytes + @tuning.stock_bytes / stock_shares
  saving = @tuning.stretch_caution * layer.crossing_cost(table.span)
  price = @price(layer, table.span)

  var at = @stock.id_of(crew.merged(copy layer).edges.sorted())
  var boundaries: List<Frozen<List<E>>> = [@stock.lists[at]], circuits = List<Circuit>()
  for column in wanted.start..wanted.end {
    terrain = table.terrain(column)
    var known = @stock.get(at, terrain)
    if known is none and @credit >= price and @stock.bytes < most_bytes {
      @credit -= price
      moves = table.moves(column)
      known = @stock.add(at, terrain, moves.value)
    }

    compiled = known else break
    @credit += saving
    at = compiled.exits
    boundaries.push(@stock.lists[at])
    circuits.push(compiled.circuit)
  }

  if circuits.is_empty() { none } else { Stretch { boundaries, circuits } }
}

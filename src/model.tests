// Slow and obvious ways to list and count tilings, for tests to compare with. They share no code
// with the sweep, and turn the shapes by themselves.
import random
import ./board { Board }
import ./limits { LimitOptions, Range, Rule }
import ./puzzle { Puzzle }
import ./shapes
import ./tile { Cell, Tile, Turns }

// A column and a row.
pub type Square = (Int, Int)

// A sorted list of pieces, each of which is a sorted list of squares.
pub type Tiling = List<List<Square>>

pub table Shape | picture: Str {
  monomino      | "x"
  domino        | "xx"
  bar           | "xxx"
  corner        | "xx/x."
  block         | "xx/xx"
  hook          | "xxx/x.."
  tee           | "xxx/.x."
  skew          | ".xx/xx."
  cup           | "x.x/xxx"
}

pub type Width = Int where 1 <= it <= 6
pub type Length = Int where 1 <= it <= 12

// A puzzle that a test can generate.
pub data Sample {
  width: Width,
  length: Length,
  shape: Shape,
  more_shapes: (Shape?, Shape?),
  turns: Turns,
  holes: (u8?, u8?, u8?),
  period: Width?,
}

// Generated values lean toward tiny boards, so tests also use these, which are spread evenly.
pub fn Sample.from_seed(seed: Int) -> Sample {
  var rng = random.new(u64(seed))
  picked = List.filled_by(3, _ => Shape.all[rng.below(Shape.all.size)])
  holes = List.filled_by(3, _ => u8.of(rng.below(400)))
  Sample {
    width: 1 + rng.below(6),
    length: 1 + rng.below(12),
    shape: picked[0],
    more_shapes: (picked[1], picked[2]),
    turns: Turns.all[rng.below(3)],
    holes: (holes[0], holes[1], holes[2]),
    period: Width.of(rng.below(20)),
  }
}

fn Sample.shapes(self) -> List<Shape> {
  [@shape] + [@more_shapes.0, @more_shapes.1].filter_map(shape => shape)
}

// Shortens the board to at most 16 cells, so that all of its tilings can be listed.
pub fn Sample.small(self) -> Sample { Sample { ..self, length: min(@length, 16 / @width) } }

fn Sample.first_holes(self) -> List<Square> {
  [@holes.0, @holes.1, @holes.2].filter_map(hole => hole).map(hole => {
    (Int(hole) / @width % (@period else @length), Int(hole) % @width)
  })
}

// Returns the sample in the form that the real code takes.
pub fn Sample.puzzle(self, limited: [Limit] = []) -> Puzzle {
  holes = Set.of(@first_holes().map(((column, row)) => Cell { column, row }))
  board = Board { width: @width, length: @length, holes, period: @period.map(n => shapes.Side(n)) }
  named = @shapes().flat_map(shape => shapes.parse(shape.picture))
  options = LimitOptions {
    together: limited.filter(limit => not limit.is_each).map(limit => limit.value()),
    separately: limited.filter(limit => limit.is_each).map(limit => limit.value()),
  }

  Puzzle(board, named, @turns, options.rules(named, @turns))
}

// Returns the sample as a command line.
pub fn Sample.arguments(self) -> Text {
  var words = @shapes().map(shape => "{shape.picture}")
  words.push("-w {@width} -l {@length} --turns {@turns.name}")
  for (column, row) in @first_holes() {
    if column < @length { words.push("--hole {row + 1},{column + 1}") }
  }

  if @period is some(period) { words.push("--repeat {period}") }
  words.join(" ")
}

// Returns every tiling of the sample's first columns.
pub fn Sample.tilings(self, length: Int) -> Set<Tiling> {
  free = @free_squares(length)
  Set.of(covers(free, @placements(free)))
}

// Counts the tilings of the first columns, by keeping the ways to reach each set of free squares.
pub fn Sample.total(self, length: Int) -> i128 {
  all_free = @free_squares(length)
  placements = @placements(all_free)
  var ways = Map<List<Square>, i128>()
  ways[all_free] = 1
  for square in all_free {
    pieces = placements.filter(piece => piece[0] == square)
    var next = Map<List<Square>, i128>()
    for free, count in ways {
      if not free.has(square) { next.get_or_insert(free, 0) += count }
      for piece in pieces {
        if piece.all(other => free.has(other)) {
          next.get_or_insert(free.filter(other => not piece.has(other)), 0) += count
        }
      }
    }

    ways = next
  }

  ways.values().sum()
}

fn Sample.free_squares(self, length: Int) -> List<Square> {
  var free = List<Square>()
  for column in 0..length {
    for row in 0..@width {
      if not @first_holes().has((column % (@period else length), row)) { free.push((column, row)) }
    }
  }

  free
}

fn Sample.placements(self, free: [Square]) -> List<List<Square>> {
  // The Set drops the repeats that a symmetric shape gives.
  var placements = Set<List<Square>>()
  for squares in @shapes().flat_map(shape => turned(shape.picture, @turns)) {
    for (column, row) in free {
      placed = squares.map(((x, y)) => (x - squares[0].0 + column, y - squares[0].1 + row))
      if placed.all(square => free.has(square)) { placements.add(placed.sorted()) }
    }
  }

  placements.keys()
}

fn turned(picture: Str, turns: Turns) -> List<List<Square>> {
  var squares = List<Square>()
  for y, line in picture.split('/').list() {
    for x, symbol in line.bytes {
      if symbol == 'x' { squares.push((x, y)) }
    }
  }

  rotations = [
    squares,
    squares.map(((x, y)) => (-y, x)),
    squares.map(((x, y)) => (-x, -y)),
    squares.map(((x, y)) => (y, -x)),
  ].list()

  match turns {
    :fixed => [squares]
    :rotate => rotations
    :free => rotations + rotations.map(each_turn => each_turn.map(((x, y)) => (-x, y)))
  }
}

fn covers(free: [Square], placements: [List<Square>]) -> List<Tiling> {
  last = free.last() else return [[]]
  var found = List<Tiling>()
  for piece in placements {
    if not piece.has(last) or not piece.all(square => free.has(square)) { continue }
    for rest in covers(free.filter(square => not piece.has(square)), placements) {
      found.push((rest + [piece]).sorted())
    }
  }

  found
}

// A --use or an --each.
pub data Limit { is_each: Bool, shapes: List<Shape>, least: Int, most: Int? }

// Returns one to three limits. They may overlap, and may name a shape twice.
pub fn Sample.some_limits(self, seed: Int) -> List<Limit> {
  var rng = random.new(~u64(seed))
  List.filled_by([1, 1, 2, 3][rng.below(4)], _ => {
    picked = List.filled_by(1 + rng.below(3), _ => @shapes()[rng.below(@shapes().size)])
    range = some_range(edit rng)
    Limit {
      is_each: rng.below(2) == 0,
      shapes: picked,
      least: range.least,
      most: range.most.map(most => Int(most)),
    }
  })
}

fn some_range(edit rng: random.Rng) -> Range {
  least = [0, 0, 0, 1, 1, 2, 3][rng.below(7)]
  Range { least, most: if rng.below(4) == 0 { none } else { least + rng.below(5) } }
}

pub fn Limit.arguments(self) -> Text { "{if @is_each { "--each" } else { "--use" }} {@value()}" }

fn Limit.value(self) -> Text {
  range = match @most {
    none => "{@least}.."
    some(most) if most == @least => "{most}"
    some(most) if @least == 0 => "..{most}"
    some(most) => "{@least}..{most}"
  }

  words = @shapes.map(shape => shape.picture).join(",")
  "{words}={range}"
}

pub fn Limit.is_met_by(self, tiling: Tiling, turns: Turns) -> Bool {
  counts: List<Int> = if @is_each {
    @shapes.map(shape => tiling.count(piece => is_piece_of(piece, shape.picture, turns)))
  } else {
    [tiling.count(piece => @shapes.any(shape => is_piece_of(piece, shape.picture, turns)))]
  }

  counts.all(count => count >= @least and not (@most is some(most) and count > most))
}

fn is_piece_of(piece: [Square], picture: Str, turns: Turns) -> Bool {
  turned(picture, turns).any(squares => from_first(squares.sorted()) == from_first(piece))
}

fn from_first(squares: [Square]) -> List<Square> {
  squares.map(((x, y)) => (x - squares[0].0, y - squares[0].1))
}

table Named | picture: Str  | turns: Turns {
  i3        | "x/x/x"       | :free
  l3        | "xx/.x"       | :free
  i4        | "x/x/x/x"     | :free
  j4        | "x../xxx"     | :rotate
  l4        | "..x/xxx"     | :rotate
  o4        | "xx/xx"       | :free
  s4        | "x./xx/.x"    | :rotate
  t4        | ".x./xxx"     | :free
  z4        | ".x/xx/x."    | :rotate
  f5        | "x../xxx/.x." | :free
  i5        | "x/x/x/x/x"   | :free
  l5        | "xxxx/x..."   | :free
  n5        | "xx../.xxx"   | :free
  p5        | "xxx/xx."     | :free
  t5        | "x../xxx/x.." | :free
  u5        | "xx/x./xx"    | :free
  v5        | "xxx/x../x.." | :free
  w5        | "xx./.xx/..x" | :free
  x5        | ".x./xxx/.x." | :free
  y5        | "xxxx/.x.."   | :free
  z5        | "x../xxx/..x" | :free
}

// Reads the board a cell at a time, and gives each piece its letter when it's first met.
pub fn in_letters(board: Board, pieces: [List<Cell>]) -> Text {
  var given = Map<Cell, Char>(), used = 0, lines = List<Text>()
  for row in 0..board.width {
    var line = ""
    for column in 0..board.length {
      cell = Cell { column, row }
      if not given.has(cell) and pieces.first_where(piece => piece.has(cell)) is some(piece) {
        squares = piece.map(part => (part.column, part.row)).sorted()
        named = Named.all.first_where(shape => is_piece_of(squares, shape.picture, shape.turns))
        alphabet = "abcdefghijklmnopqrstuvwxyz"
        capital = if named is some(shape) { shape.name[..1].upper_ascii() } else { "" }
        choices = "{capital}{alphabet[used..]}{alphabet[..used]}0123456789"
        beside = squares
          .flat_map(((x, y)) => [(x - 1, y), (x + 1, y), (x, y - 1), (x, y + 1)].list())
          .filter_map(((x, y)) => given.get(Cell { column: x, row: y }))
        letter = choices.bytes.filter(choice => not beside.has(Char(choice)))[0]
        for part in piece { given[part] = Char(letter) }
        if alphabet.bytes.find(letter) is some(at) { used = at + 1 }
      }

      line.push_char(given.get(cell) else '.')
    }

    lines.push(line)
  }

  lines.join("\n")
}

// A small puzzle, with the shapes that the lookahead, folds and seams treat specially:
// whole families, alone or with larger shapes, and odd shapes that may have no symmetry.
pub fn varied_puzzle(seed: Int) -> Puzzle {
  var rng = random.new(u64(seed))
  width = 2 + rng.below(5)
  length = min(3 + rng.below(14), 42 / width)
  var holes = Set<Cell>()
  for _ in 0..[0, 0, 1, 2][rng.below(4)] {
    hole = Cell { column: rng.below(length), row: rng.below(width) }
    holes.add(hole)
    if rng.below(2) == 0 { holes.add(Cell { ..hole, row: width - 1 - hole.row }) }
  }

  words = ["domino", "trominoes", "tetrominoes", "pentominoes", "1x2", "L3", "L4", "P5"]
  var named = shapes.parse(words[seed % words.size])
  for _ in 0..rng.below(4) { named.push(:drawn(grown(edit rng, 2 + rng.below(6)))) }
  Puzzle(Board { width, length, holes }, named, Turns.all[rng.below(3)])
}

// A long board with many holes. They may repeat, or be the same upside down from some column on.
pub fn scattered_puzzle(seed: Int) -> Puzzle {
  var rng = random.new(u64(seed))
  var board = Board { width: 1 + rng.below(4), length: 60 + rng.below(100) }
  if rng.below(4) == 0 { board.period = 5 + rng.below(40) }
  mirrored_from = [0, 30, 1000][rng.below(3)]
  for _ in 0..1 + rng.below((board.period else board.length) / 4) {
    hole = Cell { column: rng.below(board.period else board.length), row: rng.below(board.width) }
    board.holes.add(hole)
    if hole.column >= mirrored_from {
      board.holes.add(Cell { ..hole, row: board.width - 1 - hole.row })
    }
  }

  var named = shapes.parse(["domino", "trominoes", "L4", "2x2"][seed % 4])
  if rng.below(6) > 0 { named.append(shapes.parse("x")) }
  Puzzle(board, named, Turns.all[rng.below(3)])
}

// Gives a puzzle one or two limits. Each is on some of its tiles, and perhaps on their other turns,
// so it may or may not be the same upside down.
pub fn with_limits(puzzle: Puzzle, seed: Int) -> Puzzle {
  var rng = random.new(~u64(seed))
  rules = List.filled_by(1 + rng.below(2), _ => {
    picked = List.filled_by(1 + rng.below(2), _ => puzzle.tiles[rng.below(puzzle.tiles.size)])
    group = tile.orientations(picked, Turns.all[rng.below(3)])
      .filter(each_tile => puzzle.tiles.has(each_tile))
      .map(each_tile => shapes.Shape.drawn(each_tile))
    Rule { groups: [group], range: some_range(edit rng) }
  })

  Puzzle(puzzle.board, puzzle.tiles.map(each_tile => shapes.Shape.drawn(each_tile)), :fixed, rules)
}

// Puts a small puzzle's cells on a square board, from the row `top` down. All the rest is holes, so
// it has the same tilings.
pub fn walled_in(puzzle: Puzzle, side: shapes.Side, top: Int) -> Puzzle {
  holes = List
    .filled_by(side * side, i => Cell { column: i / side, row: i % side })
    .filter(cell => not puzzle.board.is_open(Cell { ..cell, row: cell.row - top }))
  named = puzzle.tiles.map(each_tile => shapes.Shape.drawn(each_tile))
  Puzzle(Board { width: side, length: side, holes: Set.of(holes) }, named, :fixed)
}

fn grown(edit rng: random.Rng, squares: Int) -> Tile {
  var cells: List<Cell> = [Cell { column: 0, row: 0 }]
  while cells.size < squares {
    cells.push_unique(cells[rng.below(cells.size)].neighbors()[rng.below(4)])
  }

  Tile(cells)
}

// Counts the tilings of a puzzle's first columns, with a bit for each cell of the board. Unlike the
// other models, it takes the puzzle's word for the orientations, and for those in each limit.
pub fn total_by_bits(puzzle: Puzzle, length: Int) -> i128 {
  width = puzzle.board.width
  var bits = Map<Cell, u64>()
  for at in 0..width * length {
    cell = Cell { column: at / width, row: at % width }
    if not puzzle.board.holes.has(cell) { bits[cell] = u64(1) << at }
  }

  var ways = Map.of_pairs([((u64(0), List.filled(puzzle.quotas.size, 0)), i128(1))])
  for cell, bit in bits {
    pieces = puzzle.tiles.filter_map(each_tile => {
      found = each_tile.cells.filter_map(offset => bits.get(cell.plus(offset)))
      if found.size == each_tile.cells.size {
        (found.sum(), puzzle.quotas.map(quota => Int(quota.tiles.has(each_tile))))
      } else {
        none
      }
    })

    var next = Map<(u64, List<Int>), i128>()
    for (covered, used), count in ways {
      if (covered & bit) != 0 {
        next.get_or_insert((covered, used), 0) += count
        continue
      }

      for (piece, adds) in pieces {
        if (covered & piece) != 0 { continue }
        now_used = List.filled_by(used.size, i => used[i] + adds[i])
        next.get_or_insert((covered | piece, now_used), 0) += count
      }
    }

    ways = next
  }

  for i, quota in puzzle.quotas {
    ways.retain((key, _) => key.1[i] >= quota.range.least)
    if quota.range.most is some(most) { ways.retain((key, _) => key.1[i] <= most) }
  }

  ways.values().sum()
}

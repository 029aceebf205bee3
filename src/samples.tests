// Makes random puzzles for tests. The slow models that give their answers are in src/model.tests.
import random
import ./board { Board }
import ./limits { LimitOptions, Range, Rule }
import ./puzzle { Puzzle }
import ./shapes
import ./tile { Cell, Tile, Turns }

pub table Shape | picture: Str {
  monomino      | "x"
  domino        | "xx"
  bar           | "xxx"
  corner        | "xx/x."
  block         | "xx/xx"
  hook          | "xxx/x.."
  tee           | "xxx/.x."
  skew          | ".xx/xx."
  cup           | "x.x/xxx"
}

pub type Width = Int where 1 <= it <= 6
pub type Length = Int where 1 <= it <= 12

// A puzzle that a test can generate.
pub data Sample {
  width: Width,
  length: Length,
  shape: Shape,
  more_shapes: (Shape?, Shape?),
  turns: Turns,
  holes: (u8?, u8?, u8?),
  period: Width?,
}

// Generated values lean toward tiny boards, so tests also use these, which are spread evenly.
pub fn Sample.from_seed(seed: Int) -> Sample {
  var rng = random.new(u64(seed))
  picked = List.filled_by(3, _ => Shape.all[rng.below(Shape.all.size)])
  holes = List.filled_by(3, _ => u8.of(rng.below(400)))
  Sample {
    width: 1 + rng.below(6),
    length: 1 + rng.below(12),
    shape: picked[0],
    more_shapes: (picked[1], picked[2]),
    turns: Turns.all[rng.below(3)],
    holes: (holes[0], holes[1], holes[2]),
    period: Width.of(rng.below(20)),
  }
}

pub fn Sample.shapes(self) -> List<Shape> {
  [@shape] + [@more_shapes.0, @more_shapes.1].filter_map(shape => shape)
}

// Shortens the board to at most 16 cells, so that all of its tilings can be listed.
pub fn Sample.small(self) -> Sample { Sample { ..self, length: min(@length, 16 / @width) } }

// Returns the column and the row of each hole, before any repeats.
pub fn Sample.first_holes(self) -> List<(Int, Int)> {
  [@holes.0, @holes.1, @holes.2].filter_map(hole => hole).map(hole => {
    (Int(hole) / @width % (@period else @length), Int(hole) % @width)
  })
}

// Returns the sample in the form that the real code takes.
pub fn Sample.puzzle(self, limited: [Limit] = []) -> Puzzle {
  holes = Set.of(@first_holes().map(((column, row)) => Cell { column, row }))
  board = Board { width: @width, length: @length, holes, period: @period.map(n => shapes.Side(n)) }
  named = @shapes().flat_map(shape => shapes.parse(shape.picture))
  options = LimitOptions {
    together: limited.filter(limit => not limit.is_each).map(limit => limit.value()),
    separately: limited.filter(limit => limit.is_each).map(limit => limit.value()),
  }

  Puzzle(board, named, @turns, options.rules(named, @turns))
}

// Returns the sample as a command line.
pub fn Sample.arguments(self) -> Text {
  var words = @shapes().map(shape => "{shape.picture}")
  words.push("-w {@width} -l {@length} --turns {@turns.name}")
  for (column, row) in @first_holes() {
    if column < @length { words.push("--hole {row + 1},{column + 1}") }
  }

  if @period is some(period) { words.push("--repeat {period}") }
  words.join(" ")
}

// A --use or an --each.
pub data Limit { is_each: Bool, shapes: List<Shape>, least: Int, most: Int? }

// Returns one to three limits. They may overlap, and may name a shape twice.
pub fn Sample.some_limits(self, seed: Int) -> List<Limit> {
  var rng = random.new(~u64(seed))
  List.filled_by([1, 1, 2, 3][rng.below(4)], _ => {
    picked = List.filled_by(1 + rng.below(3), _ => @shapes()[rng.below(@shapes().size)])
    range = some_range(edit rng)
    Limit {
      is_each: rng.below(2) == 0,
      shapes: picked,
      least: range.least,
      most: range.most.map(most => Int(most)),
    }
  })
}

fn some_range(edit rng: random.Rng) -> Range {
  least = [0, 0, 0, 1, 1, 2, 3][rng.below(7)]
  Range { least, most: if rng.below(4) == 0 { none } else { least + rng.below(5) } }
}

pub fn Limit.arguments(self) -> Text { "{if @is_each { "--each" } else { "--use" }} {@value()}" }

fn Limit.value(self) -> Text {
  range = match @most {
    none => "{@least}.."
    some(most) if most == @least => "{most}"
    some(most) if @least == 0 => "..{most}"
    some(most) => "{@least}..{most}"
  }

  words = @shapes.map(shape => shape.picture).join(",")
  "{words}={range}"
}

// A small puzzle, with the shapes that the lookahead, folds and seams treat specially:
// whole families, alone or with larger shapes, and odd shapes that may have no symmetry.
pub fn varied_puzzle(seed: Int) -> Puzzle {
  var rng = random.new(u64(seed))
  width = 2 + rng.below(5)
  length = min(3 + rng.below(14), 42 / width)
  var holes = Set<Cell>()
  for _ in 0..[0, 0, 1, 2][rng.below(4)] {
    hole = Cell { column: rng.below(length), row: rng.below(width) }
    holes.add(hole)
    if rng.below(2) == 0 { holes.add(Cell { ..hole, row: width - 1 - hole.row }) }
  }

  words = ["domino", "trominoes", "tetrominoes", "pentominoes", "1x2", "L3", "L4", "P5"]
  var named = shapes.parse(words[seed % words.size])
  for _ in 0..rng.below(4) { named.push(:drawn(grown(edit rng, 2 + rng.below(6)))) }
  Puzzle(Board { width, length, holes }, named, Turns.all[rng.below(3)])
}

// A long board with many holes. They may repeat, or be the same upside down from some column on.
pub fn scattered_puzzle(seed: Int) -> Puzzle {
  var rng = random.new(u64(seed))
  var board = Board { width: 1 + rng.below(4), length: 60 + rng.below(100) }
  if rng.below(4) == 0 { board.period = 5 + rng.below(40) }
  mirrored_from = [0, 30, 1000][rng.below(3)]
  for _ in 0..1 + rng.below((board.period else board.length) / 4) {
    hole = Cell { column: rng.below(board.period else board.length), row: rng.below(board.width) }
    board.holes.add(hole)
    if hole.column >= mirrored_from {
      board.holes.add(Cell { ..hole, row: board.width - 1 - hole.row })
    }
  }

  var named = shapes.parse(["domino", "trominoes", "L4", "2x2"][seed % 4])
  if rng.below(6) > 0 { named.append(shapes.parse("x")) }
  Puzzle(board, named, Turns.all[rng.below(3)])
}

// Gives a puzzle one or two limits. Each is on some of its tiles, and perhaps on their other turns,
// so it may or may not be the same upside down.
pub fn with_limits(puzzle: Puzzle, seed: Int) -> Puzzle {
  var rng = random.new(~u64(seed))
  rules = List.filled_by(1 + rng.below(2), _ => {
    picked = List.filled_by(1 + rng.below(2), _ => puzzle.tiles[rng.below(puzzle.tiles.size)])
    group = tile.orientations(picked, Turns.all[rng.below(3)])
      .filter(each_tile => puzzle.tiles.has(each_tile))
      .map(each_tile => shapes.Shape.drawn(each_tile))
    Rule { groups: [group], range: some_range(edit rng) }
  })

  Puzzle(puzzle.board, puzzle.tiles.map(each_tile => shapes.Shape.drawn(each_tile)), :fixed, rules)
}

// Puts a small puzzle's cells on a square board, from the row `top` down. All the rest is holes, so
// it has the same tilings.
pub fn walled_in(puzzle: Puzzle, side: shapes.Side, top: Int) -> Puzzle {
  holes = List
    .filled_by(side * side, i => Cell { column: i / side, row: i % side })
    .filter(cell => not puzzle.board.is_open(Cell { ..cell, row: cell.row - top }))
  named = puzzle.tiles.map(each_tile => shapes.Shape.drawn(each_tile))
  Puzzle(Board { width: side, length: side, holes: Set.of(holes) }, named, :fixed)
}

fn grown(edit rng: random.Rng, squares: Int) -> Tile {
  var cells: List<Cell> = [Cell { column: 0, row: 0 }]
  while cells.size < squares {
    cells.push_unique(cells[rng.below(cells.size)].neighbors()[rng.below(4)])
  }

  Tile(cells)
}

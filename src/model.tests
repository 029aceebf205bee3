// A slow and obvious way to list tilings, for tests to compare with. It shares no code with the
// sweep, and turns the shapes by itself.
import ./board { Board }
import ./shapes
import ./sweep { Puzzle }
import ./tile { Cell, Turns }

// A column and a row.
pub type Square = (Int, Int)

// A sorted list of pieces, each of which is a sorted list of squares.
pub type Tiling = List<List<Square>>

pub table Shape | picture: Str {
  monomino      | "x"
  domino        | "xx"
  bar           | "xxx"
  corner        | "xx/x."
  block         | "xx/xx"
  hook          | "xxx/x.."
  tee           | "xxx/.x."
  skew          | ".xx/xx."
  cup           | "x.x/xxx"
}

pub type Width = Int where 1 <= it <= 4
pub type Length = Int where 1 <= it <= 9

// A small puzzle that a test can generate.
pub data Sample {
  width: Width,
  longest: Length,
  shape: Shape,
  more_shapes: (Shape?, Shape?),
  turns: Turns,
  holes: (u8?, u8?, u8?),
  period: Width?,
}

fn Sample.shapes(self) -> List<Shape> {
  [@shape] + [@more_shapes.0, @more_shapes.1].filter_map(shape => shape)
}

// The board has at most 16 cells, so that all of its tilings can be listed.
pub fn Sample.length(self) -> Int { min(@longest, 16 / @width) }

fn Sample.first_holes(self) -> List<Square> {
  [@holes.0, @holes.1, @holes.2].filter_map(hole => hole).map(hole => {
    (Int(hole) / @width % (@period else @length()), Int(hole) % @width)
  })
}

// Returns the sample in the form that the real code takes.
pub fn Sample.puzzle(self) -> Puzzle {
  holes = Set.of(@first_holes().map(((column, row)) => Cell { column, row }))
  Puzzle {
    board: Board {
      width: @width,
      length: @length(),
      holes,
      period: @period.map(n => shapes.Side(n)),
    },
    tiles: tile.orientations(@shapes().flat_map(shape => shapes.parse(shape.picture)), @turns),
  }
}

// Returns every tiling of the sample's first columns.
pub fn Sample.tilings(self, length: Int) -> Set<Tiling> {
  var free = List<Square>()
  for column in 0..length {
    for row in 0..@width {
      if not @first_holes().has((column % (@period else length), row)) { free.push((column, row)) }
    }
  }

  // The Set drops the repeats that a symmetric shape gives.
  var placements = Set<List<Square>>()
  for squares in @shapes().flat_map(shape => turned(shape, @turns)) {
    for (column, row) in free {
      placed = squares.map(((x, y)) => (x - squares[0].0 + column, y - squares[0].1 + row))
      if placed.all(square => free.has(square)) { placements.add(placed.sorted()) }
    }
  }

  Set.of(covers(free, placements.keys()))
}

fn turned(shape: Shape, turns: Turns) -> List<List<Square>> {
  var squares = List<Square>()
  for y, line in shape.picture.split('/').list() {
    for x, symbol in line.bytes {
      if symbol == 'x' { squares.push((x, y)) }
    }
  }

  rotations = [
    squares,
    squares.map(((x, y)) => (-y, x)),
    squares.map(((x, y)) => (-x, -y)),
    squares.map(((x, y)) => (y, -x)),
  ].list()

  match turns {
    :fixed => [squares]
    :rotate => rotations
    :free => rotations + rotations.map(each_turn => each_turn.map(((x, y)) => (-x, y)))
  }
}

fn covers(free: [Square], placements: [List<Square>]) -> List<Tiling> {
  last = free.last() else return [[]]
  var found = List<Tiling>()
  for piece in placements {
    if not piece.has(last) or not piece.all(square => free.has(square)) { continue }
    for rest in covers(free.filter(square => not piece.has(square)), placements) {
      found.push((rest + [piece]).sorted())
    }
  }

  found
}

// Reads the words that name shapes on the command line.
import ./tile { Cell, Extent, Tile, Turns, is_orientation }

// No side of a board or a rectangle is longer than this, so an area always fits in an Int.
pub type Side = Int where 1 <= it <= 1_000_000_000, "has to be from 1 to 1,000,000,000"

// A rectangle is kept as its sides, since it may have far too many squares to list.
pub type Shape = drawn(Tile) | rectangle(rows: Side, columns: Side)

// The tile has just the shape's squares, as it's named.
pub spec fn Shape.is_tile(self, whole: Tile) -> Bool {
  match self {
    :drawn(drawn) => whole == drawn
    :rectangle(rows, columns) => whole.cells.size == rows * columns
      and every cell: Cell { whole.cells.has(cell) == cell.is_within(rows, columns) }
  }
}

pub spec fn Shape.has_orientation(self, turned: Tile, turns: Turns) -> Bool {
  any whole: Tile { @is_tile(whole) and is_orientation(turned, whole, turns) }
}

pub fn Shape.tile(self) -> Tile {
  claim @is_tile(result)

  match self {
    :drawn(whole) => whole
    :rectangle(rows, columns) => Tile.rectangle(rows, columns)
  }
}

pub fn Shape.area(self) -> Int {
  match self {
    :drawn(whole) => whole.cells.size
    :rectangle(rows, columns) => rows * columns
  }
}

fn Shape.extent(self) -> Extent {
  claim every whole: Tile {
    if @is_tile(whole) { whole.spans(result) }
  }

  match self {
    :drawn(whole) => Extent { rows: whole.width(), columns: whole.length() }
    :rectangle(rows, columns) => {
      prove every whole: Tile {
        if @is_tile(whole) { whole.cells.has(Cell { column: columns - 1, row: rows - 1 }) }
      }

      Extent { rows, columns }
    }
  }
}

// Returns the extents of the shape's orientations.
pub fn Shape.extents(self, turns: Turns) -> List<Extent> {
  claim every turned: Tile {
    if @has_orientation(turned, turns) {
      any extent in result { turned.spans(extent) }
    }
  }

  as_named = @extent()
  prove every turned: Tile {
    every whole: Tile {
      if whole.spans(as_named) and is_orientation(turned, whole, turns) {
        turned.spans(as_named) or (turns is not :fixed and turned.spans(as_named.transposed()))
      }
    }
  } by {
    tile.turn_extent(whole, as_named, turns, turned)
  }

  if turns is :fixed { [as_named] } else { [as_named, as_named.transposed()] }
}

// Two shapes have the same form just if `turns` lets one become the other. It doesn't list a
// rectangle's squares.
pub fn Shape.standard_form(self, turns: Turns) -> Shape {
  Extent { rows, columns } = @extent()
  if @area() == rows * columns {
    if turns is :fixed { return :rectangle(rows, columns) }
    return :rectangle(min(rows, columns), max(rows, columns))
  }

  turned = tile.orientations([@tile()], turns)
  :drawn(turned.min_by(each_tile => each_tile.cells) else panic("a shape has an orientation"))
}

pub table ShapeError | message: Str {
  unknown            | "isn't a shape. Give a name such as L4, a size such as 2x3 or a picture such as xx/x."
  empty              | "has no squares"
  empty_row          | empty_row_message
  disconnected       | "isn't in one piece"
}

// The name of the polyominoes with 1 square, with 2, and so on.
const families: List<Text> = [
  "monomino", "domino", "tromino", "tetromino", "pentomino", "hexomino", "heptomino",
]

const pictures: Map<Text, Text> = Map.of_pairs([
  ("i3", "xxx"),
  ("l3", "x./xx"),
  ("i4", "xxxx"),
  ("j4", ".x/.x/xx"),
  ("l4", "x./x./xx"),
  ("o4", "xx/xx"),
  ("s4", ".xx/xx."),
  ("t4", "xxx/.x."),
  ("z4", "xx./.xx"),
  ("f5", ".xx/xx./.x."),
  ("i5", "xxxxx"),
  ("l5", "x./x./x./xx"),
  ("n5", ".x/.x/xx/x."),
  ("p5", "xx/xx/x."),
  ("t5", "xxx/.x./.x."),
  ("u5", "x.x/xxx"),
  ("v5", "x../x../xxx"),
  ("w5", "x../xx./.xx"),
  ("x5", ".x./xxx/.x."),
  ("y5", ".x/xx/.x/.x"),
  ("z5", "xx./.x./.xx"),
])

pub type Capital = u8 where 'A' <= it <= 'Z'

// Returns the capital letter of the tile's name, as it lies, or none if its shape has no name.
pub fn letter_of(shape: Tile) -> Capital? { capitals.get(shape) }

const capitals: Map<Tile, Capital> = letter_each_orientation()

fn letter_each_orientation() -> Map<Tile, Capital> {
  var letters = Map<Tile, Capital>()
  for name, text in pictures {
    picture = Picture.parse(text) catch _ { panic("a name has a picture") }

    // A tetromino's mirror image has a name of its own, unless it's one of its rotations.
    turns = if picture.squares.size == 4 { Turns.rotate } else { Turns.free }
    for turned in tile.orientations([Tile(picture.squares)], turns) {
      letters[turned] = name.upper_ascii()[0]
    }
  }

  letters
}

// Returns the shapes that a word stands for: a whole family, or a single shape.
pub fn parse(word: Str) -> List<Shape> {
  name = word.lower_ascii()
  if families.find_where(family => name == family or name == "{family}es") is some(index) {
    return polyominoes(index + 1).map(member => Shape.drawn(member))
  }

  if parse_rectangle(name) is some(rectangle) { return [rectangle] }

  picture = Picture.parse(pictures.get(name) else name) catch e {
    match e {
      :bad_symbol => fail ShapeError.unknown
      :empty_row => fail ShapeError.empty_row
    }
  }

  if picture.squares.is_empty() { fail ShapeError.empty }
  shape = Tile(picture.squares)
  if not shape.is_connected() { fail ShapeError.disconnected }
  [:drawn(shape)]
}

// Reads ROWSxCOLUMNS.
fn parse_rectangle(word: Str) -> Shape? {
  (before, after) = word.cut('x')
  rows = try Side.of(try before.to_int())
  columns = try Side.of(try (try after).to_int())
  :rectangle(rows, columns)
}

// Returns how many squares the smallest tiles have, if those are a whole family. The tiles have to
// be different.
pub fn smallest_family(tiles: [Tile]) -> Size? {
  squares = try tiles.map(tile => tile.cells.size).min()
  count = tiles.count(tile => tile.cells.size == squares)

  // Each family has at least twice the tiles of the one before, which saves listing a large one.
  if squares > families.size or count < 1 << (squares - 1) { return none }
  if count == polyominoes(squares).size { squares } else { none }
}

// Returns every polyomino of this many squares, in every orientation.
fn polyominoes(square_count: Int) -> List<Tile> {
  if square_count <= 1 { return [Tile([Cell { column: 0, row: 0 }])] }

  var grown = Set<Tile>()
  for smaller in polyominoes(square_count - 1) {
    for cell in smaller.cells {
      for neighbor in cell.neighbors() {
        if not smaller.cells.has(neighbor) { grown.add(Tile(smaller.cells + [neighbor])) }
      }
    }
  }

  grown.keys()
}

pub data Picture { rows: Int, columns: Int, squares: List<Cell> }

const line_ends = ascii_set("\r\n")

pub type PictureError = bad_symbol | empty_row

// This follows the name of a shape or an option.
pub const empty_row_message = "has an empty row. A row of holes is written with periods"

// A row ends with a slash, a line break, or a slash and then a line break. A CR is left before each
// slash if those were put in place of a Windows file's LFs.
fn rows_in(text: Str) -> List<Str> {
  text.trim_chars(line_ends)
    .lines()
    .flat_map(line => line.trim_suffix("/").split('/').map(row => row.trim_suffix("\r")))
}

// Reads rows that have x or # for a square, and a period for a gap.
pub fn Picture.parse(text: Str) -> Picture {
  var picture = Picture { rows: 0, columns: 0, squares: [] }
  for row, line in rows_in(text) {
    if line.is_empty() { fail PictureError.empty_row }
    for column, symbol in line.bytes {
      match symbol {
        'x' | 'X' | '#' => picture.squares.push(Cell { column, row })
        '.' => {}
        else => fail PictureError.bad_symbol
      }
    }

    picture.rows = row + 1
    picture.columns = max(picture.columns, line.size)
  }

  picture
}

// Writes a tile in the form that `parse` reads, with one row on each line.
pub fn picture_of(shape: Tile) -> Text {
  rows = shape.cells.map(cell => cell.row).sorted()
  top = rows[0]
  var lines = List.filled(rows[rows.size - 1] - top + 1, List.filled(shape.length(), u8('.')))
  for cell in shape.cells { lines[cell.row - top][cell.column] = 'x' }
  lines.map(line => line.utf8_lossy()).join("\n")
}

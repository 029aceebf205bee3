// Draws a tiling as the outlines of its pieces.
import ./tile { Cell }
import ./tiling { Tiling }

// Neighbors that are parts of the same thing have no line between them.
type Part = piece(Int) | hole | outside

// A cell takes this many characters, including the line on its left.
pub const cell_characters = 4

// The index has a bit for each line that meets here: 1 up, 2 right, 4 down and 8 left.
const junctions: List<Text> = [
  " ", "╵", "╶", "└", "╷", "│", "┌", "├", "╴", "┘", "─", "┴", "┐", "┤", "┬", "┼",
]

// A board that's longer than `band_columns` is cut into bands, one below the other.
pub fn draw(tiling: Tiling, band_columns: Size) -> Text {
  require band_columns > 0

  grid = Grid(tiling)
  var bands = List<Text>()
  for from in 0..tiling.board.length by band_columns {
    bands.push(grid.band(from, min(from + band_columns, tiling.board.length)))
  }

  bands.join("\n\n")
}

type Grid { width: Int, parts: List<Part> }

fn Grid.new(tiling: Tiling) -> Grid {
  width = tiling.board.width
  var parts = List.filled(width * tiling.board.length, Part.hole)
  for number, piece in tiling.pieces {
    for cell in piece { parts[cell.column * width + cell.row] = :piece(number) }
  }

  Grid { width, parts }
}

fn Grid.part(self, column: Int, row: Int) -> Part {
  if 0 <= row < @width { @parts.get(column * @width + row) else :outside } else { :outside }
}

fn Grid.has_line_above(self, column: Int, row: Int) -> Bool {
  @part(column, row - 1) != @part(column, row)
}

fn Grid.has_line_left(self, column: Int, row: Int) -> Bool {
  @part(column - 1, row) != @part(column, row)
}

fn Grid.band(self, from: Int, to: Int) -> Text {
  var lines = List<Text>()
  for row in 0..=@width {
    var above = "", through = ""
    for column in from..=to {
      above.add(@top_left_corner(column, row))
      through.add(if @has_line_left(column, row) { "│" } else { @shade(column, row) })
      if column == to { break }
      inside = @shade(column, row).repeat(cell_characters - 1)
      above.add(if @has_line_above(column, row) { "─".repeat(cell_characters - 1) } else { inside })
      through.add(inside)
    }

    lines.push(above.trim_end())
    if row < @width { lines.push(through.trim_end()) }
  }

  lines.join("\n")
}

fn Grid.top_left_corner(self, column: Int, row: Int) -> Text {
  arms = Int(@has_line_left(column, row - 1))
    + 2 * Int(@has_line_above(column, row))
    + 4 * Int(@has_line_left(column, row))
    + 8 * Int(@has_line_above(column - 1, row))
  if arms == 0 { @shade(column, row) } else { junctions[arms] }
}

fn Grid.shade(self, column: Int, row: Int) -> Text {
  if @part(column, row) is :hole { "░" } else { " " }
}

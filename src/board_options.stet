// Builds a board from the command line's options.
import cli
import ./board { Board }
import ./shapes { Picture, Side }
import ./tile { Cell }

pub data BoardOptions {
  width: Side?,       // the number of rows
  length: Side?,      // the number of columns
  holes: List<Text>,  // a cell to leave uncovered, counting from 1,1 at the top left
  picture: Text?,     // the board's first columns, as in xxx/x.x/xxx, where a period is a hole
  period: Side?,      // repeat the holes every N columns
}

pub BoardOptions is cli.Cli {
  width as "-w --width ROWS"
  length as "-l --length COLUMNS"
  holes as "--hole ROW,COLUMN"
  picture as "--board PICTURE"
  period as "--repeat N"
}

pub table BoardError | message: Str {
  no_width           | "the board needs --width, or a picture after --board"
  no_length          | "the board needs --length, or a picture after --board"
  bad_picture        | "--board needs rows of x and . with a slash between them, as in xxx/x.x/xxx"
  other_width        | "--width isn't the number of rows in --board"
  bad_hole           | "--hole needs a row and a column, as in 2,5"
  hole_off_board     | "a hole is off the board"
  hole_past_period   | "with --repeat N, the holes have to be in the first N columns"
}

pub fn BoardOptions.board(self) -> Board {
  // The board is the one in the picture. A gap is a hole, and a square is only a hole if --hole
  // names it, or the cell that it repeats.
  claim if succeeds and @picture is some(text) and Picture.parse(text) returns some(picture) {
    every cell: Cell {
      if result.has(cell) and cell.column < picture.columns {
        result.is_open(cell) == (picture.squares.has(cell) and not @lists_hole(cell))
      }
    }
  }

  var holes = Set.of(@holes.map(text => parse_hole(text) else fail BoardError.bad_hole))
  var width = @width, length = @length
  if @picture is some(text) {
    picture = Picture.parse(text) else fail BoardError.bad_picture
    rows = Side.of(picture.rows) else fail BoardError.bad_picture
    columns = Side.of(picture.columns) else fail BoardError.bad_picture
    if width is some(given) and given != rows { fail BoardError.other_width }
    width = rows
    length = length else columns
    holes.extend(gaps(picture))
  }

  board = Board {
    width: width else fail BoardError.no_width,
    length: length else fail BoardError.no_length,
    holes,
    period: @period,
  }

  for hole in board.holes {
    if not board.has(hole) { fail BoardError.hole_off_board }
    if @period is some(period) and hole.column >= period { fail BoardError.hole_past_period }
  }

  board
}

spec fn BoardOptions.lists_hole(self, cell: Cell) -> Bool {
  column = if @period is some(period) { cell.column % period } else { cell.column }
  any text in @holes { parse_hole(text) == Cell { ..cell, column } }
}

fn parse_hole(text: Str) -> Cell? {
  (before, after) = text.cut(',')
  row = try Size.of(try before.to_int())
  column = try Size.of(try (try after).to_int())
  Cell { column: column - 1, row: row - 1 }
}

// A row that's shorter than the longest has gaps at its end.
fn gaps(picture: Picture) -> List<Cell> {
  squares = Set.of(picture.squares)
  List
    .filled_by(picture.rows * picture.columns, i => Cell {
      column: i / picture.rows,
      row: i % picture.rows,
    })
    .filter(cell => not squares.has(cell))
}

// Builds a board from the command line's options.
import cli
import ./board { Board }
import ./shapes { Picture, Side }
import ./tile { Cell, Tile }

pub data BoardOptions {
  width: Side?,       // the number of rows
  length: Side?,      // the number of columns
  holes: List<Text>,  // a cell to leave uncovered, counting from 1,1 at the top left
  picture: Text?,     // the board's first columns, as in xxx/x.x/xxx, where a period is a hole
  period: Side?,      // repeat the holes every N columns
}

pub BoardOptions is cli.Cli {
  width as "-w --width ROWS"
  length as "-l --length COLUMNS"
  holes as "--hole ROW,COLUMN"
  picture as "--board PICTURE"
  period as "--repeat N"
}

pub table BoardError | message: Str {
  no_width           | "the board needs --width, or a picture after --board"
  no_length          | "the board needs --length, or a picture after --board"
  bad_picture        | "--board needs rows of x and . with a slash between them, as in xxx/x.x/xxx"
  empty_row          | "--board {shapes.empty_row_message}"
  other_width        | "--width isn't the number of rows in --board"
  bad_hole           | "--hole needs a row and a column, as in 2,5"
  hole_off_board     | "a hole is off the board"
  hole_past_period   | "with --repeat N, the holes have to be in the first N columns"
}

// The picture's first column that isn't the same as the one a period before it, counting from 0.
pub data BrokenRepeat { period: Side, column: Int }

pub fn BrokenRepeat.message(self) -> Text {
  "--board doesn't follow --repeat {@period} at column {@column + 1}"
}

pub fn BoardOptions.board(self) -> Board {
  // The board is the one in the picture. A gap is a hole, and a square is only a hole if --hole
  // names it, or the cell that it repeats.
  claim if succeeds and @picture is some(text) and Picture.parse(text) returns picture {
    every cell: Cell {
      if result.has(cell) and cell.column < picture.columns {
        result.is_open(cell) == (picture.squares.has(cell) and not @lists_hole(cell))
      }
    }
  }

  listed = @holes.map(text => parse_hole(text) else fail BoardError.bad_hole)
  var width = @width, length = @length, drawn = List<Cell>()
  if @picture is some(text) {
    picture = Picture.parse(text) catch e {
      match e {
        :bad_symbol => fail BoardError.bad_picture
        :empty_row => fail BoardError.empty_row
      }
    }

    rows = Side.of(picture.rows) else fail BoardError.bad_picture
    columns = Side.of(picture.columns) else fail BoardError.bad_picture
    if width is some(given) and given != rows { fail BoardError.other_width }
    if @period is some(period) and first_break(picture, period) is some(column) {
      fail BrokenRepeat { period, column }
    }

    width = rows
    length = length else columns
    drawn = gaps(picture)
  }

  board = Board {
    width: width else fail BoardError.no_width,
    length: length else fail BoardError.no_length,
    holes: Set.of(listed + drawn.filter(hole => @is_before_repeats(hole))),
    period: @period,
  }

  for hole in listed {
    if not board.has(hole) { fail BoardError.hole_off_board }
    if not @is_before_repeats(hole) { fail BoardError.hole_past_period }
  }

  if not drawn.all(hole => board.has(hole)) { fail BoardError.hole_off_board }
  board
}

fn BoardOptions.is_before_repeats(self, cell: Cell) -> Bool {
  if @period is some(period) { cell.column < period } else { true }
}

spec fn BoardOptions.lists_hole(self, cell: Cell) -> Bool {
  column = if @period is some(period) { cell.column % period } else { cell.column }
  any text in @holes { parse_hole(text) == Cell { ..cell, column } }
}

fn parse_hole(text: Str) -> Cell? {
  (before, after) = text.cut(',')
  row = try Size.of(try before.to_int())
  column = try Size.of(try (try after).to_int())
  Cell { column: column - 1, row: row - 1 }
}

// A row that's shorter than the longest has gaps at its end.
fn gaps(picture: Picture) -> List<Cell> {
  claim every cell: Cell {
    result.has(cell)
      == (cell.is_within(picture.rows, picture.columns) and not picture.squares.has(cell))
  }

  squares = Set.of(picture.squares)
  Tile.rectangle(picture.rows, picture.columns).cells.filter(cell => not squares.has(cell))
}

// Returns the first column that isn't the same as the one a period before it. Up to there the
// picture repeats its first columns, so it's enough to compare with those.
fn first_break(picture: Picture, period: Side) -> Int? {
  claim result is not none or every cell: Cell {
    if cell.is_within(picture.rows, picture.columns) {
      picture.squares.has(cell)
        == picture.squares.has(Cell { ..cell, column: cell.column % period })
    }
  }

  squares = Set.of(picture.squares)
  for column in period..picture.columns {
    for row in 0..picture.rows {
      if squares.has(Cell { column, row }) != squares.has(Cell { column: column % period, row }) {
        return column
      }
    }
  }

  none
}

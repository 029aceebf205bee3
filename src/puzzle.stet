// A board, and the tiles that may go on it.
import ./board { Board }
import ./shapes { Side }
import ./tile { Cell, Tile }

// The tiles are all different, as `tile.orientations` gives them.
pub data Puzzle { board: Board, tiles: List<Tile> }

// The number of edges grows exponentially with the width, so a board that has more rows than
// columns is swept on its side.
pub fn Puzzle.is_upright(self) -> Bool { @board.width > @board.length }

pub fn Puzzle.with_length(self, length: Side) -> Puzzle {
  Puzzle { ..self, board: Board { ..@board, length } }
}

pub fn Puzzle.transposed(self) -> Puzzle {
  Puzzle { board: @board.transposed(), tiles: @tiles.map(tile => tile.transposed()) }
}

// Returns the first column from which the puzzle is the same upside down, or its length.
pub fn Puzzle.symmetric_from(self) -> Int {
  tiles = Set.of(@usable_tiles())
  if not tiles.all(tile => tiles.has(tile.upside_down())) { return @board.length }

  lopsided = @board.holes.filter_map(hole => {
    if @board.holes.has(Cell { ..hole, row: @board.width - 1 - hole.row }) {
      none
    } else {
      hole.column + 1
    }
  })

  last = lopsided.max() else return 0
  if @board.period is none { last } else { @board.length }
}

// Returns false if no set of tiles has the area of this many columns without holes.
pub fn Puzzle.suits_area(self, length: Int) -> Bool {
  var unit = 0
  for tile in @tiles { unit = unit.gcd(tile.cells.size) }
  unit > 0 and @board.width * length % unit == 0
}

// Returns how many bits an edge needs.
pub fn Puzzle.span(self) -> Int {
  (@usable_tiles().flat_map(tile => @board.distances(tile)).max() else 0) + 1
}

// Returns a length in which every tile has room, and the holes have time to repeat. A pattern in
// fewer totals than this may just not have met them yet.
pub fn Puzzle.longest_feature(self) -> Size {
  lengths = @tiles.filter(tile => tile.width() <= @board.width).map(tile => tile.length())
  max(lengths.max() else 1, @board.period else 1)
}

// They're sorted so that a tiling's number doesn't depend on the order in which shapes were named.
pub fn Puzzle.usable_tiles(self) -> List<Tile> {
  @tiles
    .filter(tile => tile.width() <= @board.width and tile.length() <= @board.length)
    .sorted_by(tile => tile.cells)
}

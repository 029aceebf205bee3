// Joins two parts of a plain board, so that the sweep only has to go halfway.
//
// Cut the board between two columns, and give the right part every tile that it has a cell of.
// Turned by half a circle, that part is a layer of the sweep. The left part has to end in notches
// that fit its edge exactly. The ways to do so come from the layer that's a seam's depth before the
// cut, where no tile reaches past the cut yet: each cell that's open in the seam takes a tile that
// stays inside it, or is left as a notch.
import big { Nat }
import ./board { Board }
import ./cell_mask { covers, nearer, reversed }
import ./counts
import ./crew { Crew }
import ./edge { Edge, Rows, top_bit, word_bits }
import ./layer { Layer }
import ./lookahead { Distance, Lookahead, Window }
import ./puzzle { Puzzle }
import ./tile { Cell, Motion, Tile, has_images }
import ./trellis { Moves }

// The strip is the columns before the cut that a tile from beyond it can reach.
pub type Seam { strip: Board, tiles: List<Tile>, is_folded: Bool }
  // The right part can be turned by half a circle, and no tile reaches across the whole strip.
  claim has_images(@tiles, Motion { mirrors_columns: true, mirrors_rows: true })
  claim every each_tile in @tiles {
    every cell in each_tile.cells { cell.column <= @strip.length }
  }
  claim if @is_folded { has_images(@tiles, Motion { mirrors_rows: true }) }

// Returns none unless the puzzle is the same from both ends at every length, and the seam fits in a
// word. A limit is on both parts together, so it rules out a seam.
pub fn Seam.of(puzzle: Puzzle) -> Seam? {
  claim if result is some(seam) {
    puzzle.board.holes.is_empty()
      and puzzle.binding_quotas().is_empty()
      and seam.strip.width == puzzle.board.width
      and seam.tiles == puzzle.usable_tiles()
  }

  tiles = puzzle.usable_tiles()
  if not puzzle.board.holes.is_empty() or not tile.has_half_turns(tiles) { return none }
  if not puzzle.binding_quotas().is_empty() { return none }

  depth = depth_of(tiles)
  if not 0 < depth * puzzle.board.width < word_bits { return none }
  Seam {
    strip: Board { width: puzzle.board.width, length: depth },
    tiles,
    is_folded: puzzle.symmetric_from() == 0,
  }
}

// Returns the most columns that a tile has after its first.
fn depth_of(tiles: [Tile]) -> Int {
  claim every each_tile in tiles {
    every cell in each_tile.cells { cell.column <= result }
  }

  var depth = 0
  for each_tile in tiles { depth = max(depth, each_tile.length() - 1) }
  depth
}

pub fn Seam.depth(self) -> Int { @strip.length }

// Returns about how many columns could be swept in the time that a join takes, as measured.
pub fn Seam.cost(self) -> Int { @depth().pow(3) / 3 }

// `left` is the layer at the seam's start. Returns the total of the board that has each of the
// other layers' columns after the cut.
pub fn Seam.join(
  self,
  edit crew: Crew<u64>,
  take left: Layer<u64>,
  take rights: List<Layer<u64>>,
) -> List<Nat> {
  moves = @moves()
  crew.cross(edit left, moves)

  // No tile fits after the last move, so the cells that are still open are notches too.
  window = @window(moves.size)
  left.change_edges(each_edge => facing(each_edge, window))
  if not @is_folded { return crew.products(left, rights) }

  // A pair of images has twice its count on both sides, but only stands for two edges.
  left.fold_evenly(Rows(@strip.width))
  crew.products(left, rights).map(twice => counts.half(twice))
}

// Returns the one edge of the right part that fits this edge of the left.
inline fn facing(edge: u64, window: Window) -> u64 {
  // Half a turn reverses the order of the seam's cells. It then covers just those that are left.
  claim every cell in 0..64 {
    covers(result, cell)
      == (cell < window.size and covers(window.uncovered(edge), window.size - 1 - cell))
  }

  nearer(reversed(window.uncovered(edge)), word_bits - window.size)
}

fn Seam.window(self, passed: Int) -> Window {
  Window { size: Distance(@strip.width * @strip.length), passed: Distance(passed) }
}

// A notch is recorded by covering the cell that's a whole seam further on.
fn Seam.moves(self) -> List<Moves<u64>> {
  size = @window(0).size
  notch = top_bit | (top_bit >> size)
  var moves = List.filled_by(size, passed => {
    inner = @strip.fitting(@tiles, @strip.cell_after(Cell { column: 0, row: 0 }, passed))
    Moves {
      tiles: inner.map(tile => u64.covering(@strip.distances(tile), size)) + [notch],
      lookahead: Lookahead.in_seam(@strip, @tiles, @window(passed + 1)),
    }
  })

  while moves.last()?.tiles.size == 1 { moves.pop() }
  moves
}

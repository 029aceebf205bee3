// Joins two parts of a plain board, so that the sweep only has to go halfway.
//
// Cut the board between two columns, and give the right part every tile that it has a cell of.
// Turned by half a circle, that part is a layer of the sweep. The left part has to end in notches
// that fit its edge exactly. The ways to do so come from the layer that's a seam's depth before the
// cut, where no tile reaches past the cut yet: each cell that's open in the seam takes a tile that
// stays inside it, or is left as a notch.
import big { Nat }
import ./board { Board }
import ./crew { Crew }
import ./edge { Edge, Rows, top_bit, word_bits }
import ./layer { Layer }
import ./lookahead { Distance, Lookahead, Window }
import ./puzzle { Puzzle }
import ./tile { Cell, Tile }
import ./trellis { Moves }

// The strip is the columns before the cut that a tile from beyond it can reach.
pub type Seam { strip: Board, tiles: List<Tile>, is_folded: Bool }

// Returns none unless the puzzle is the same from both ends at every length, and the seam fits in a
// word.
pub fn Seam.of(puzzle: Puzzle) -> Seam? {
  tiles = puzzle.usable_tiles()
  known = Set.of(tiles)
  if not puzzle.board.holes.is_empty()
      or not tiles.all(tile => known.has(tile.rotated().rotated())) {
    return none
  }

  depth = (try tiles.map(tile => tile.length()).max()) - 1
  if not 0 < depth * puzzle.board.width < word_bits { return none }
  Seam {
    strip: Board { width: puzzle.board.width, length: depth },
    tiles,
    is_folded: puzzle.symmetric_from() == 0,
  }
}

pub fn Seam.depth(self) -> Int { @strip.length }

// Returns about how many columns could be swept in the time that a join takes, as measured.
pub fn Seam.cost(self) -> Int { @depth().pow(3) / 3 }

// `left` is the layer at the seam's start. Returns the total of the board that has each of the
// other layers' columns after the cut.
pub fn Seam.join(
  self,
  edit crew: Crew<u64>,
  take left: Layer<u64>,
  take rights: List<Layer<u64>>,
) -> List<Nat> {
  moves = @moves()
  crew.cross(edit left, moves)

  // No tile fits after the last move, so the cells that are still open are notches too.
  window = @window(moves.size)
  left.change_edges(
    each_edge => window.uncovered(each_edge).reverse_bits() <<% (word_bits - window.size)
  )
  if not @is_folded { return crew.products(left, rights) }

  // A pair of images has twice its count on both sides, but only stands for two edges.
  left.fold_evenly(Rows(@strip.width))
  crew.products(left, rights).map(twice => twice.shr(1))
}

fn Seam.window(self, passed: Int) -> Window {
  Window { size: Distance(@strip.width * @strip.length), passed: Distance(passed) }
}

// A notch is recorded by covering the cell that's a whole seam further on.
fn Seam.moves(self) -> List<Moves<u64>> {
  size = @window(0).size
  notch = top_bit | (top_bit >> size)
  var moves = List.filled_by(size, passed => {
    inner = @strip.fitting(@tiles, @strip.cell_after(Cell { column: 0, row: 0 }, passed))
    Moves {
      tiles: inner.map(tile => u64.covering(@strip.distances(tile), size)) + [notch],
      lookahead: Lookahead.in_seam(@strip, @tiles, @window(passed + 1)),
    }
  })

  while moves.last()?.tiles.size == 1 { moves.pop() }
  moves
}

// Spots edges that can't lead to a tiling, because they leave a gap that no tile can fill. With
// pentominoes, that's most of them.
//
// It looks at no more than the nearest 64 cells, as one word, and supposes that the cells beyond
// are free. So it may keep a hopeless edge, but never drops a useful one.
import masks
import ./board { Board }
import ./edge { top_bit, word_bits }
import ./tile { Cell, Tile }

pub type Distance = u8 where it < word_bits

// A tile, and the cells where it can be anchored without crossing the board's top or bottom.
pub data Pattern { distances: List<Distance>, anchors: u64 }

pub type Lookahead =
  // Some tile has to fit each gap. `blocked` has the holes, and the cells past the board's end.
  | gaps(patterns: List<Pattern>, blocked: u64)
  // The edge has to grow into the goal, and these masks are all that can still be placed.
  | toward(goal: u64, placements: List<u64>)

// Returns the test for edges at the cell `from`. It only looks for holes in `span` cells.
pub fn Lookahead.new(board: Board, tiles: [Tile], from: Cell, span: Int) -> Lookahead {
  cells = List.filled_by(word_bits, distance => board.cell_after(from, distance))
  patterns = tiles.map(tile => Pattern {
    distances: board.distances(tile).filter_map(distance => Distance.of(distance)),
    anchors: mask_where(
      cells,
      anchor => tile.cells.all(cell => 0 <= anchor.row + cell.row < board.width),
    ),
  })

  :gaps(patterns, mask_where(cells.first_items(span), cell => not board.is_open(cell)))
}

fn mask_where(cells: [Cell], is_wanted: fn(Cell) -> Bool) -> u64 {
  var mask: u64 = 0
  for distance, cell in cells {
    if is_wanted(cell) { mask |= top_bit >> distance }
  }

  mask
}

// Edges are tested side by side, one in each lane of a vector.
pub const lanes = 64

// Returns a bit for each edge that may still lead to a tiling, with the first edge's lowest.
pub simd fn Lookahead.hopeful(self, edges: [u64; lanes]) -> u64 {
  gaps = match self {
    :gaps(patterns, blocked) => unfillable_gaps(edges, patterns, blocked)
    :toward(goal, placements) => out_of_reach(edges, goal, placements)
  }

  masks.bitmask_x64(k => gaps[k] == 0)
}

inline fn out_of_reach(edges: [u64; lanes], goal: u64, placements: [u64]) -> [u64; lanes] {
  var missing = [goal; lanes]
  for k in 0..lanes { missing[k] &= ~edges[k] }
  for mask in placements {
    for k in 0..lanes {
      missing[k] = if (edges[k] & mask) == 0 { missing[k] & ~mask } else { missing[k] }
    }
  }

  missing
}

// Returns the gaps in each edge that no tile can cover. Only the cells before an edge's last
// covered one count as gaps, since a shorter board might end before the others.
inline fn unfillable_gaps(edges: [u64; lanes], patterns: [Pattern], blocked: u64) -> [u64; lanes] {
  var taken = [u64(0); lanes], gaps = [u64(0); lanes]
  for k in 0..lanes {
    taken[k] = edges[k] | blocked
    gaps[k] = ~taken[k] & from_last_covered(edges[k])
  }

  for pattern in patterns {
    var anchors = [pattern.anchors; lanes]
    for distance in pattern.distances {
      for k in 0..lanes { anchors[k] &= ~(taken[k] <<% distance) }
    }

    for distance in pattern.distances {
      for k in 0..lanes { gaps[k] &= ~(anchors[k] >> distance) }
    }
  }

  gaps
}

// Returns the edge's lowest bit that's set, and all the bits above it.
inline fn from_last_covered(edge: u64) -> u64 { edge | (0 -% edge) }

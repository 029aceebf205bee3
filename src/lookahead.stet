// Spots edges that can't lead to a tiling, because they leave a gap that no tile can fill. With
// pentominoes, that's most of them.
//
// It looks at no more than the nearest 64 cells, as one word, and supposes that the cells beyond
// are free. So it may keep a hopeless edge, but never drops a useful one.
import ./board { Board }
import ./edge { top_bit, word_bits }
import ./tile { Cell, Tile }

pub type Distance = u8 where it < word_bits

// A tile, and the cells where it can be anchored without crossing the board's top or bottom.
pub data Pattern { distances: List<Distance>, anchors: u64 }

// Which of the nearest cells can be covered, and which are at the top of a column.
pub data Grid { width: Distance, open: u64, tops: u64 }

// A seam's cells, and how many the sweep has passed. Its edge has the others, and then the notches.
pub data Window { size: Distance, passed: Distance } where passed <= size

// Returns the seam's cells that no tile covers, from its first on.
pub inline fn Window.uncovered(self, edge: u64) -> u64 {
  notches = edge <<% (@size - @passed)
  notches | ((~edge >> @passed) & ~(u64.max_value() >> @size))
}

pub type Lookahead =
  // Some tile has to fit each gap. `blocked` has the holes, and the cells past the board's end.
  | gaps(patterns: List<Pattern>, blocked: u64)
  // The pockets that are walled in need an area that the tiles can add up to. Bit n is for area n.
  | pockets(grid: Grid, areas: u64)
  // Each cell of a seam that isn't covered needs a tile that can still be placed, from either side.
  | seam(patterns: List<Pattern>, window: Window)
  // The edge has to grow into the goal, and these masks are all that can still be placed.
  | toward(goal: u64, placements: List<u64>)

// Returns the test for edges at the cell `from`, or none if no test would pay. It only looks for
// holes in `span` cells. If the smallest tiles are a whole family, `family` is their area.
pub fn Lookahead.at(
  board: Board,
  tiles: [Tile],
  family: Size?,
  from: Cell,
  span: Int,
) -> Lookahead? {
  cells = List.filled_by(word_bits, distance => board.cell_after(from, distance))
  blocked = mask_where(cells.first_items(span), cell => not board.is_open(cell))

  squares = family else return :gaps(patterns_at(board, tiles, cells), blocked)

  // A whole family has a tile for any gap that a larger tile would fit.
  members = tiles.filter(tile => tile.cells.size == squares)
  is_alone = members.size == tiles.size
  if squares == 1 or (squares == 2 and is_alone) { return none }

  // Its tiles are slow to try one by one, but with mixed sizes nearly any area is right.
  width = Distance.of(board.width) else return :gaps(patterns_at(board, members, cells), blocked)
  if squares <= 4 and not is_alone { return :gaps(patterns_at(board, members, cells), blocked) }

  var areas: u64 = 1
  for area in Set.of(tiles.map(tile => tile.cells.size)) {
    for sum in area..word_bits { areas |= ((areas >> (sum - area)) & 1) << sum }
  }

  :pockets(Grid { width, open: ~blocked, tops: mask_where(cells, cell => cell.row == 0) }, areas)
}

pub fn Lookahead.in_seam(strip: Board, tiles: [Tile], window: Window) -> Lookahead {
  cells =
    List.filled_by(window.size, distance => strip.cell_after(Cell { column: 0, row: 0 }, distance))
  var patterns = patterns_at(strip, tiles, cells)
  for i, edit pattern in patterns {
    crossing = mask_where(cells, anchor => anchor.column + tiles[i].length() > strip.length)
    pattern.anchors &= crossing | (u64.max_value() >> window.passed)
  }

  :seam(patterns, window)
}

fn patterns_at(board: Board, tiles: [Tile], cells: [Cell]) -> List<Pattern> {
  tiles.map(tile => Pattern {
    distances: board.distances(tile).filter_map(distance => Distance.of(distance)),
    anchors: mask_where(
      cells,
      anchor => tile.cells.all(cell => 0 <= anchor.row + cell.row < board.width),
    ),
  })
}

fn mask_where(cells: [Cell], is_wanted: fn(Cell) -> Bool) -> u64 {
  var mask: u64 = 0
  for distance, cell in cells {
    if is_wanted(cell) { mask |= top_bit >> distance }
  }

  mask
}

// Edges are tested side by side, one in each lane of a vector.
pub const lanes = 64

// Returns a bit for each edge that may still lead to a tiling, with the first edge's lowest.
pub simd fn Lookahead.hopeful(self, edges: [u64; lanes]) -> u64 {
  gaps = match self {
    :gaps(patterns, blocked) => unfillable_gaps(edges, patterns, blocked)
    :pockets(grid, areas) => misfit_pockets(edges, grid, areas)
    :seam(patterns, window) => unfillable_notches(edges, patterns, window)
    :toward(goal, placements) => out_of_reach(edges, goal, placements)
  }

  clear_of(gaps, u64.max_value())
}

// Returns 1 for each edge whose pockets have the wrong area. They're the free cells that stay dry
// in a flood from beyond the edge.
inline fn misfit_pockets(edges: [u64; lanes], grid: Grid, areas: u64) -> [u64; lanes] {
  last_column = (u64(1) << grid.width) - 1
  var free = [u64(0); lanes], wet = [u64(0); lanes]
  for k in 0..lanes {
    free[k] = grid.open & ~edges[k]
    wet[k] = free[k] & (~from_last_covered(edges[k]) | last_column)
  }

  loop {
    var newly_wet: u64 = 0
    for k in 0..lanes {
      once = flood(wet[k], free[k], grid)
      wet[k] = flood(once, free[k], grid)
      newly_wet |= wet[k] ^ once
    }

    if newly_wet == 0 { break }
  }

  for k in 0..lanes {
    free[k] = (~areas >> ((free[k] ^ wet[k]).count_ones() % word_bits)) & 1
  }

  free
}

// Spreads to the left, up, down and to the right.
inline fn flood(take wet: u64, free: u64, grid: Grid) -> u64 {
  wet |= (wet <<% grid.width) & free
  wet |= ((wet & ~grid.tops) <<% 1) & free
  wet |= (wet >> 1) & ~grid.tops & free
  wet | ((wet >> grid.width) & free)
}

inline fn out_of_reach(edges: [u64; lanes], goal: u64, placements: [u64]) -> [u64; lanes] {
  var missing = [goal; lanes]
  for k in 0..lanes { missing[k] &= ~edges[k] }
  for mask in placements {
    for k in 0..lanes {
      missing[k] = if (edges[k] & mask) == 0 { missing[k] & ~mask } else { missing[k] }
    }
  }

  missing
}

// Returns the gaps in each edge that no tile can cover. Only the cells before an edge's last
// covered one count as gaps, since a shorter board might end before the others.
inline fn unfillable_gaps(edges: [u64; lanes], patterns: [Pattern], blocked: u64) -> [u64; lanes] {
  var taken = [u64(0); lanes], gaps = [u64(0); lanes]
  for k in 0..lanes {
    taken[k] = edges[k] | blocked
    gaps[k] = ~taken[k] & from_last_covered(edges[k])
  }

  unfillable(gaps, taken, patterns)
}

inline fn unfillable_notches(
  edges: [u64; lanes],
  patterns: [Pattern],
  window: Window,
) -> [u64; lanes] {
  var taken = [u64(0); lanes], gaps = [u64(0); lanes]
  for k in 0..lanes {
    gaps[k] = window.uncovered(edges[k])
    taken[k] = ~gaps[k] & ~(u64.max_value() >> window.size)
  }

  unfillable(gaps, taken, patterns)
}

inline fn unfillable(
  take gaps: [u64; lanes],
  taken: [u64; lanes],
  patterns: [Pattern],
) -> [u64; lanes] {
  for pattern in patterns {
    var anchors = [pattern.anchors; lanes]
    for distance in pattern.distances {
      for k in 0..lanes { anchors[k] &= ~(taken[k] <<% distance) }
    }

    for distance in pattern.distances {
      for k in 0..lanes { gaps[k] &= ~(anchors[k] >> distance) }
    }
  }

  gaps
}

// Returns the edge's lowest bit that's set, and all the bits above it.
inline fn from_last_covered(edge: u64) -> u64 { edge | (0 -% edge) }

pub inline fn first_lanes(count: Size) -> u64 { u64.max_value() >> (lanes - count) }

// Returns a bit for each word that has none of the mask's bits.
pub inline fn clear_of(words: [u64; lanes], mask: u64) -> u64 {
  var bits = [u64(0); 8]
  for row in 0..lanes / 8 {
    for k in 0..8 {
      bits[k] = if (words[8 * row + k] & mask) == 0 {
        bits[k] | (u64(1) << (8 * row + k))
      } else {
        bits[k]
      }
    }
  }

  var found: u64 = 0
  for k in 0..8 { found |= bits[k] }
  found
}

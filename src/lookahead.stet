// Spots edges that can't lead to a tiling, because they leave a gap that no tile can fill. With
// pentominoes, that's most of them.
//
// It looks at no more than the nearest 64 cells, as one word, and supposes that the cells beyond
// are free. So it may keep a hopeless edge, but never drops a useful one.
part proofs/lookahead

import masks
import ./board { Board }
import ./cell_mask { covers, covers_a_cell, either, farther, nearer, with_cell, without }
import ./edge { word_bits }
import ./tile { Cell, Tile }

pub type Distance = u8 where it < word_bits

// A tile, and the cells where it can be anchored without crossing the board's top or bottom.
pub data Pattern { distances: List<Distance>, anchors: u64 }

// Which of the nearest cells can be covered, and which are at the top of a column.
pub data Grid { width: Distance, open: u64, tops: u64 }

// A seam's cells, and how many the sweep has passed. Its edge has the others, and then the notches.
pub data Window { size: Distance, passed: Distance } where passed <= size

// Returns the seam's cells that no tile covers, from its first on.
pub inline fn Window.uncovered(self, edge: u64) -> u64 {
  // Those are the notches, and the open cells that the sweep hasn't passed.
  claim every cell in 0..64 {
    covers(result, cell)
      == (covers(edge, cell + @size - @passed)
        or (@passed <= cell < @size and not covers(edge, cell - @passed)))
  }

  notches = nearer(edge, @size - @passed)
  ahead = without(farther(all_cells, @passed), farther(all_cells, @size))
  prove every cell in 0..64 { covers(all_cells, cell) } by bits
  either(notches, without(ahead, farther(edge, @passed)))
}

const all_cells = u64.max_value()

inline fn Window.covered(self, edge: u64) -> u64 { ~@uncovered(edge) & ~(u64.max_value() >> @size) }

pub type Lookahead =
  // Some tile has to fit each gap. `blocked` has the holes, and the cells past the board's end.
  | gaps(patterns: List<Pattern>, blocked: u64)
  // The pockets that are walled in need an area that the tiles can add up to. Bit n is for area n.
  | pockets(grid: Grid, areas: u64)
  // Each cell of a seam that isn't covered needs a tile that can still be placed, from either side.
  | seam(patterns: List<Pattern>, window: Window)
  // The edge has to grow into the goal, and these masks are all that can still be placed.
  | toward(goal: u64, placements: List<u64>)

// Why an edge may be dropped.
pub spec fn Lookahead.rules_out(self, edge: u64) -> Bool {
  match self {
    :gaps(patterns, blocked) => any gap in 0..64 {
      is_gap(edge, gap)
        and not covers(blocked, gap)
        and is_unfillable(gap, edge | blocked, patterns)
    }
    :pockets(grid, areas) => any pocket: u64 {
      grid.is_pocket(edge, pocket) and not has_bit(areas, pocket.count_ones())
    }
    :seam(patterns, window) => any gap in 0..64 {
      covers(window.uncovered(edge), gap) and is_unfillable(gap, window.covered(edge), patterns)
    }
    :toward(goal, placements) => any cell in 0..64 {
      covers(goal, cell) and is_out_of_reach(cell, edge, placements)
    }
  }
}

// Only the cells before an edge's last covered one count as gaps, since a shorter board might end
// before the others.
pub spec fn is_gap(edge: u64, cell: Int) -> Bool {
  not covers(edge, cell) and any later in 0..64 { later > cell and covers(edge, later) }
}

spec fn Pattern.fits(self, anchor: Int, taken: u64) -> Bool {
  covers(@anchors, anchor) and every distance in @distances { not covers(taken, anchor + distance) }
}

spec fn Pattern.misses(self, gap: Int, taken: u64) -> Bool {
  every distance in @distances { not @fits(gap - distance, taken) }
}

spec fn is_unfillable(gap: Int, taken: u64, patterns: [Pattern]) -> Bool {
  every pattern in patterns { pattern.misses(gap, taken) }
}

spec fn is_out_of_reach(cell: Int, edge: u64, placements: [u64]) -> Bool {
  not covers(edge, cell)
    and every mask in placements { (edge & mask) != 0 or not covers(mask, cell) }
}

// Some gaps whose free neighbors are all among them. They needn't be in one piece.
spec fn Grid.is_pocket(self, edge: u64, pocket: u64) -> Bool {
  every cell in 0..64 {
    if covers(pocket, cell) {
      covers(@open, cell)
        and is_gap(edge, cell)
        and cell + @width < 64
        and not @is_beside(cell, @open & ~edge & ~pocket)
    }
  }
}

spec fn Grid.is_beside(self, cell: Int, others: u64) -> Bool {
  covers(others, cell - @width)
    or covers(others, cell + @width)
    or (covers(others, cell - 1) and not covers(@tops, cell))
    or (covers(others, cell + 1) and not covers(@tops, cell + 1))
}

// Returns the test for edges at the cell `from`, or none if no test would pay. It only looks for
// holes in `span` cells. If the smallest tiles are a whole family, `family` is their area.
pub fn Lookahead.at(
  board: Board,
  tiles: [Tile],
  family: Size?,
  from: Cell,
  span: Int,
) -> Lookahead? {
  claim match result {
    none => true
    some(:pockets(grid, areas)) => grid == grid_at(board, from, span) and areas == areas_of(tiles)
    some(other) => if family is some(squares) {
      other == gaps_at(board, tiles.filter(tile => tile.cells.size == squares), from, span)
    } else {
      other == gaps_at(board, tiles, from, span)
    }
  }

  claim family is not none or result is not none

  squares = family else return gaps_at(board, tiles, from, span)

  // A whole family has a tile for any gap that a larger tile would fit.
  members = tiles.filter(tile => tile.cells.size == squares)
  is_alone = members.size == tiles.size
  if squares == 1 or (squares == 2 and is_alone) { return none }

  // Its tiles are slow to try one by one, but with mixed sizes nearly any area is right.
  if board.width >= word_bits or (squares <= 4 and not is_alone) {
    return gaps_at(board, members, from, span)
  }

  :pockets(grid_at(board, from, span), areas_of(tiles))
}

// How many steps after its anchor the sweep reaches a tile's cell.
spec fn steps_to(offset: Cell, board: Board) -> Int { offset.column * board.width + offset.row }

// The tile can be anchored this far from `from`, on open cells that the edge doesn't cover.
spec fn can_place(tile: Tile, anchor: Int, board: Board, from: Cell, edge: u64) -> Bool {
  board.has_room(tile, board.cell_after(from, anchor))
    and every offset in tile.cells { not covers(edge, anchor + steps_to(offset, board)) }
}

spec fn can_cover(gap: Int, tiles: [Tile], board: Board, from: Cell, edge: u64) -> Bool {
  any tile in tiles { can_lie_over(tile, gap, board, from, edge) }
}

spec fn can_lie_over(tile: Tile, gap: Int, board: Board, from: Cell, edge: u64) -> Bool {
  any anchor in 0..64 {
    can_place(tile, anchor, board, from, edge) and reaches(tile, gap - anchor, board)
  }
}

spec fn reaches(tile: Tile, distance: Int, board: Board) -> Bool {
  any offset in tile.cells { steps_to(offset, board) == distance }
}

// An edge has no gaps beyond its span.
spec fn is_open_gap(gap: Int, board: Board, from: Cell, span: Int, edge: u64) -> Bool {
  is_gap(edge, gap) and (gap >= span or board.is_open(board.cell_after(from, gap)))
}

fn gaps_at(board: Board, tiles: [Tile], from: Cell, span: Int) -> Lookahead {
  require 0 <= from.row < board.width, 0 <= from.column <= board.length

  // It only rules out an edge that has a gap which none of the tiles can cover, and isn't a hole.
  claim every edge: u64 {
    if result.rules_out(edge) {
      any gap in 0..64 {
        is_open_gap(gap, board, from, span, edge) and not can_cover(gap, tiles, board, from, edge)
      }
    }
  }

  cells = nearest_cells(board, from)
  (patterns, blocked) = (patterns_at(board, tiles, cells), blocked_among(board, cells, span))
  prove every edge: u64 {
    every gap in 0..64 {
      if is_unfillable(gap, edge | blocked, patterns) {
        not can_cover(gap, tiles, board, from, edge)
      }
    }
  } by {
    unfillable_on_board(gap, patterns, tiles, board, from, cells, edge, blocked)
  }

  :gaps(patterns, blocked)
}

fn grid_at(board: Board, from: Cell, span: Int) -> Grid {
  require board.width < word_bits
  claim result.width == board.width
  claim every distance in 0..64 {
    cell = board.cell_after(from, distance)
    covers(result.open, distance) == (distance >= span or board.is_open(cell))
      and covers(result.tops, distance) == (cell.row == 0)
  }

  cells = nearest_cells(board, from)
  Grid {
    width: Distance(board.width),
    open: without(u64.max_value(), blocked_among(board, cells, span)),
    tops: mask_where(cells, cell => cell.row == 0),
  }
}

// Bit n is set if some of the tiles have n squares in all.
fn areas_of(tiles: [Tile]) -> u64 {
  claim has_bit(result, 0)
  claim every sum in 0..64 {
    every tile in tiles {
      if has_bit(result, sum - tile.cells.size) { has_bit(result, sum) }
    }
  }

  sizes = Set.of(tiles.map(tile => tile.cells.size)).keys()
  var is_sum: List<Bool> = [true]
  for sum in 1..word_bits {
    invariant is_sum.size == sum and is_sum[0]
    invariant every less in 1..sum {
      every size in sizes {
        if 0 < size <= less and is_sum[less - size] { is_sum[less] }
      }
    }

    is_sum.push(sizes.any(size => size <= sum and is_sum[sum - size]))
  }

  prove every tile in tiles { sizes.has(tile.cells.size) }
  masks.bitmask_x64(sum => is_sum[sum])
}

spec fn are_nearest(cells: [Cell], board: Board, from: Cell) -> Bool {
  cells.size == 64
    and every distance in 0..64 { cells[distance] == board.cell_after(from, distance) }
}

fn nearest_cells(board: Board, from: Cell) -> List<Cell> {
  claim are_nearest(result, board, from)

  List.filled_by(word_bits, distance => board.cell_after(from, distance))
}

fn blocked_among(board: Board, cells: [Cell], span: Int) -> u64 {
  require cells.size == word_bits
  claim every distance in 0..64 {
    covers(result, distance) == (distance < span and not board.is_open(cells[distance]))
  }

  mask_where(cells.first_items(span), cell => not board.is_open(cell))
}

pub fn Lookahead.in_seam(strip: Board, tiles: [Tile], window: Window) -> Lookahead {
  cells =
    List.filled_by(window.size, distance => strip.cell_after(Cell { column: 0, row: 0 }, distance))
  var patterns = patterns_at(strip, tiles, cells)
  for i, edit pattern in patterns {
    crossing = mask_where(cells, anchor => anchor.column + tiles[i].length() > strip.length)
    pattern.anchors &= crossing | (u64.max_value() >> window.passed)
  }

  :seam(patterns, window)
}

spec fn is_pattern_of(pattern: Pattern, tile: Tile, board: Board, cells: [Cell]) -> Bool {
  (every distance: Distance {
    pattern.distances.has(distance) == reaches(tile, distance, board)
  })
    and every anchor in 0..cells.size {
      covers(pattern.anchors, anchor)
        == every offset in tile.cells { 0 <= cells[anchor].row + offset.row < board.width }
    }
}

fn patterns_at(board: Board, tiles: [Tile], cells: [Cell]) -> List<Pattern> {
  claim result.size == tiles.size
  claim every i in 0..tiles.size { is_pattern_of(result[i], tiles[i], board, cells) }

  tiles.map(tile => pattern_at(board, tile, cells))
}

fn pattern_at(board: Board, tile: Tile, cells: [Cell]) -> Pattern {
  claim is_pattern_of(result, tile, board, cells)

  Pattern {
    distances: board.distances(tile).filter_map(distance => Distance.of(distance)),
    anchors: mask_where(cells, anchor => stays_in_rows(tile, anchor, board)),
  }
}

fn stays_in_rows(tile: Tile, anchor: Cell, board: Board) -> Bool {
  claim never panics
  claim result == every offset in tile.cells { 0 <= anchor.row + offset.row < board.width }

  tile.cells.all(offset => 0 <= i128(anchor.row) + offset.row < board.width)
}

fn mask_where(cells: [Cell], is_wanted: pure fn(Cell) -> Bool) -> u64 {
  require cells.size <= word_bits
  claim every at in 0..64 {
    covers(result, at) == (at < cells.size and is_wanted(cells[at]))
  }

  var mask: u64 = 0
  for distance, cell in cells {
    invariant every at in 0..64 { covers(mask, at) == (at < distance and is_wanted(cells[at])) }

    if is_wanted(cell) { mask = with_cell(mask, distance) }
  }

  mask
}

// Edges are tested side by side, one in each lane of a vector.
pub const lanes = 64

// Returns a bit for each edge that may still lead to a tiling, with the first edge's lowest.
pub simd fn Lookahead.hopeful(self, edges: [u64; lanes]) -> u64 {
  claim every k in 0..lanes { has_bit(result, k) or @rules_out(edges[k]) }

  gaps = match self {
    :gaps(patterns, blocked) => unfillable_gaps(edges, patterns, blocked)
    :pockets(grid, areas) => misfit_pockets(edges, grid, areas)
    :seam(patterns, window) => unfillable_notches(edges, patterns, window)
    :toward(goal, placements) => out_of_reach(edges, goal, placements)
  }

  prove every k in 0..lanes { gaps[k] == 0 or @rules_out(edges[k]) } by { covers_a_cell(gaps[k]) }
  clear_of(gaps, u64.max_value())
}

// Returns 1 for each edge whose pockets have the wrong area.
inline fn misfit_pockets(edges: [u64; lanes], grid: Grid, areas: u64) -> [u64; lanes] {
  claim every k in 0..lanes {
    result[k] == 0 or Lookahead.pockets(grid, areas).rules_out(edges[k])
  }

  pockets = pockets_of(edges, grid)
  var misfits = [u64(0); lanes]
  for k in 0..lanes { misfits[k] = misfit(pockets[k], areas) }
  misfits
}

inline fn misfit(pocket: u64, areas: u64) -> u64 {
  claim result == 0 or not has_bit(areas, pocket.count_ones())

  (~areas >> (pocket.count_ones() % word_bits)) & 1
}

// Returns the free cells that stay dry in a flood from beyond each edge.
inline fn pockets_of(edges: [u64; lanes], grid: Grid) -> [u64; lanes] {
  claim every k in 0..lanes { grid.is_pocket(edges[k], result[k]) }

  var free = [u64(0); lanes], wet = [u64(0); lanes]
  for k in 0..lanes {
    free[k] = grid.open & ~edges[k]
    wet[k] = first_wet(edges[k], grid)
  }

  loop {
    invariant every k in 0..lanes { is_between(first_wet(edges[k], grid), wet[k], free[k]) }

    if not flood_twice(edit wet, free, grid) { break }
  }

  prove every k in 0..lanes { grid.is_pocket(edges[k], without(free[k], wet[k])) } by {
    flood_stops_at_pockets(wet[k], edges[k], grid)
  }

  var dry = [u64(0); lanes]
  for k in 0..lanes { dry[k] = without(free[k], wet[k]) }
  dry
}

// Returns true if the water may still be spreading.
inline fn flood_twice(edit wet: [u64; lanes], free: [u64; lanes], grid: Grid) -> Bool {
  claim every k in 0..lanes {
    wet[k] == flood(flood((old wet)[k], free[k], grid), free[k], grid)
  }

  claim result or every k in 0..lanes { wet[k] == flood((old wet)[k], free[k], grid) }

  var newly_wet: u64 = 0
  for k in 0..lanes {
    once = flood(wet[k], free[k], grid)
    wet[k] = flood(once, free[k], grid)
    newly_wet = with_changes(newly_wet, once, wet[k])
  }

  newly_wet != 0
}

inline fn with_changes(changes: u64, before: u64, after: u64) -> u64 {
  claim (result == 0) == (changes == 0 and before == after) by bits

  changes | (before ^ after)
}

inline fn first_wet(edge: u64, grid: Grid) -> u64 {
  claim every cell in 0..64 {
    covers(result, cell)
      == (covers(grid.open & ~edge, cell) and (not is_gap(edge, cell) or cell + grid.width >= 64))
  } by bits

  last_column = (u64(1) << grid.width) - 1
  grid.open & ~edge & (~from_last_covered(edge) | last_column)
}

// Spreads to the left, up, down and to the right.
inline fn flood(wet: u64, free: u64, grid: Grid) -> u64 {
  claim every cell in 0..64 {
    if covers(wet, cell) or (covers(free, cell) and grid.is_beside(cell, wet)) {
      covers(result, cell)
    } else {
      covers(free, cell) or not covers(result, cell)
    }
  }

  left = soak(wet, nearer(wet, grid.width), free)
  up = soak(left, nearer(without(left, grid.tops), 1), free)
  down = soak(up, without(farther(up, 1), grid.tops), free)
  soak(down, farther(down, grid.width), free)
}

inline fn soak(wet: u64, reached: u64, free: u64) -> u64 {
  claim every cell in 0..64 {
    covers(result, cell) == (covers(wet, cell) or (covers(reached, cell) and covers(free, cell)))
  } by bits

  wet | (reached & free)
}

inline fn out_of_reach(edges: [u64; lanes], goal: u64, placements: [u64]) -> [u64; lanes] {
  claim every k in 0..lanes {
    every cell in 0..64 {
      if covers(result[k], cell) {
        covers(goal, cell) and is_out_of_reach(cell, edges[k], placements)
      }
    }
  }

  var missing = [u64(0); lanes]
  for k in 0..lanes { missing[k] = without(goal, edges[k]) }
  for done, mask in placements {
    invariant every k in 0..lanes {
      every cell in 0..64 {
        if covers(missing[k], cell) {
          covers(goal, cell) and is_out_of_reach(cell, edges[k], placements[..done])
        }
      }
    }

    for k in 0..lanes {
      missing[k] = if (edges[k] & mask) == 0 { without(missing[k], mask) } else { missing[k] }
    }
  }

  missing
}

// Returns the gaps in each edge that no tile can cover.
inline fn unfillable_gaps(edges: [u64; lanes], patterns: [Pattern], blocked: u64) -> [u64; lanes] {
  claim every k in 0..lanes {
    every gap in 0..64 {
      if covers(result[k], gap) {
        is_gap(edges[k], gap)
          and not covers(blocked, gap)
          and is_unfillable(gap, edges[k] | blocked, patterns)
      }
    }
  }

  var taken = [u64(0); lanes], gaps = [u64(0); lanes]
  for k in 0..lanes {
    taken[k] = edges[k] | blocked
    gaps[k] = open_gaps(edges[k], blocked)
  }

  unfillable(gaps, taken, patterns)
}

inline fn open_gaps(edge: u64, blocked: u64) -> u64 {
  claim every cell in 0..64 {
    covers(result, cell) == (is_gap(edge, cell) and not covers(blocked, cell))
  } by bits

  ~(edge | blocked) & from_last_covered(edge)
}

inline fn unfillable_notches(
  edges: [u64; lanes],
  patterns: [Pattern],
  window: Window,
) -> [u64; lanes] {
  claim every k in 0..lanes {
    every gap in 0..64 {
      if covers(result[k], gap) {
        covers(window.uncovered(edges[k]), gap)
          and is_unfillable(gap, window.covered(edges[k]), patterns)
      }
    }
  }

  var taken = [u64(0); lanes], gaps = [u64(0); lanes]
  for k in 0..lanes {
    gaps[k] = window.uncovered(edges[k])
    taken[k] = window.covered(edges[k])
  }

  unfillable(gaps, taken, patterns)
}

inline fn unfillable(
  take gaps: [u64; lanes],
  taken: [u64; lanes],
  patterns: [Pattern],
) -> [u64; lanes] {
  claim every k in 0..lanes {
    every gap in 0..64 {
      if covers(result[k], gap) {
        covers((old gaps)[k], gap) and is_unfillable(gap, taken[k], patterns)
      }
    }
  }

  for done, pattern in patterns {
    invariant every k in 0..lanes {
      every gap in 0..64 {
        if covers(gaps[k], gap) {
          covers((old gaps)[k], gap) and is_unfillable(gap, taken[k], patterns[..done])
        }
      }
    }

    pattern.fill(edit gaps, taken)
  }

  gaps
}

// Removes the gaps that the tile can cover.
inline fn Pattern.fill(self, edit gaps: [u64; lanes], taken: [u64; lanes]) {
  claim every k in 0..lanes {
    every gap in 0..64 {
      if covers(gaps[k], gap) { covers((old gaps)[k], gap) and @misses(gap, taken[k]) }
    }
  }

  anchors = @free_anchors(taken)
  for done, distance in @distances {
    invariant every k in 0..lanes {
      every gap in 0..64 {
        if covers(gaps[k], gap) {
          covers((old gaps)[k], gap)
            and every i in 0..done { not covers(anchors[k], gap - @distances[i]) }
        }
      }
    }

    for k in 0..lanes { gaps[k] = without(gaps[k], farther(anchors[k], distance)) }
  }
}

inline fn Pattern.free_anchors(self, taken: [u64; lanes]) -> [u64; lanes] {
  claim every k in 0..lanes {
    every anchor in 0..64 {
      if @fits(anchor, taken[k]) { covers(result[k], anchor) }
    }
  }

  var anchors = [@anchors; lanes]
  for distance in @distances {
    for k in 0..lanes { anchors[k] = without(anchors[k], nearer(taken[k], distance)) }
  }

  anchors
}

// Returns the edge's lowest bit that's set, and all the bits above it.
inline fn from_last_covered(edge: u64) -> u64 { edge | (0 -% edge) }

pub inline fn first_lanes(count: Size) -> u64 { u64.max_value() >> (lanes - count) }

// Returns a bit for each word that has none of the mask's bits.
pub inline fn clear_of(words: [u64; lanes], mask: u64) -> u64 {
  claim every lane in 0..lanes { has_bit(result, lane) == ((words[lane] & mask) == 0) }

  var bits = [u64(0); 8]
  for row in 0..lanes / 8 {
    for k in 0..8 {
      bits[k] = if (words[8 * row + k] & mask) == 0 {
        bits[k] | (u64(1) << (8 * row + k))
      } else {
        bits[k]
      }
    }
  }

  var found: u64 = 0
  for k in 0..8 { found |= bits[k] }
  found
}

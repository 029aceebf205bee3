// Rules out a board by its area alone. It lists neither the board's cells nor a rectangle's, so it
// takes no longer when they're huge.
part proofs/area

import ./board { Board }
import ./limits { Rule }
import ./shapes { Shape }
import ./tile { Cell, Motion, Tile, Turns, slides_onto, turns_into }
import ./tiling { Pieces, is_exact_cover }

// Returns true if the shapes that aren't too large can't add up to the cells to cover.
pub fn rules_out(board: Board, named: [Shape], turns: Turns) -> Bool {
  // It never rules out a board that has a tiling.
  claim every pieces: Pieces {
    if is_tiling(pieces, board, named, turns) { not result }
  }

  areas = fitting_areas(named, board, turns)
  open_count = board.open_count()
  prove every pieces: Pieces {
    if is_tiling(pieces, board, named, turns) { is_sum_of(areas, open_count) }
  } by {
    areas_add_up(board, named, turns, pieces, areas)
  }

  not may_add_up(areas, open_count)
}

spec fn is_tiling(pieces: Pieces, board: Board, named: [Shape], turns: Turns) -> Bool {
  is_exact_cover(board, pieces.flatten()) and every piece in pieces {
    any shape in named { is_placed_shape(piece, shape, turns) }
  }
}

spec fn is_placed_shape(piece: [Cell], shape: Shape, turns: Turns) -> Bool {
  any turned: Tile {
    shape.has_orientation(turned, turns) and slides_onto(piece, turned.cells)
  }
}

// Returns true if an option needs more cells than there are to cover, or is about all the shapes
// and allows too few. Only the shapes that aren't too large count.
pub fn rules_out_limit(rule: Rule, board: Board, named: [Shape], turns: Turns) -> Bool {
  cells = board.open_count()
  areas = rule.groups.map(group => fitting_areas(group, board, turns))
  if rule.range.least > 0 and areas.any(own => own.is_empty()) { return true }
  if rule.range.least * areas.sum(own => i128(own.min() else 0)) > cells { return true }

  most = rule.range.most else return false
  most * areas.sum(own => i128(own.max() else 0)) < cells
    and named.all(
      shape => not board.can_hold(shape, turns) or rule.groups.any(group => group.has(shape))
    )
}

fn fitting_areas(named: [Shape], board: Board, turns: Turns) -> List<Int> {
  named.filter(shape => board.can_hold(shape, turns)).map(shape => shape.area())
}

// Each area may be used any number of times.
spec fn is_sum_of(areas: [Int], total: Int) -> Bool {
  any parts: List<Int> {
    parts.sum() == total and every part in parts { areas.has(part) }
  }
}

// Returns true if the total is a multiple of the areas' greatest common divisor. With no areas,
// only 0 is.
pub fn may_add_up(areas: [Int], total: Int) -> Bool {
  claim if is_sum_of(areas, total) { result }

  unit = common_divisor(areas)
  prove every parts: List<Int> {
    if unit > 0 and every part in parts { areas.has(part) } { parts.sum() % unit == 0 }
  } by {
    multiples_add_up(parts, unit)
  }

  total == 0 or (unit > 0 and total % unit == 0)
}

fn common_divisor(areas: [Int]) -> Int {
  claim result >= 0 and every area in areas { area == 0 or (result > 0 and area % result == 0) }

  var unit = 0
  for area in areas { unit = unit.gcd(area) }
  unit
}

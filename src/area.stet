// Rules out a board by its area alone. It lists neither the board's cells nor a rectangle's, so it
// takes no longer when they're huge.
part proofs/area

import ./board { Board }
import ./limits { Rule }
import ./shapes { Shape }
import ./tile { Cell, Motion, Tile, Turns, slides_onto, turns_into }
import ./tiling { Pieces, is_exact_cover }

// Returns true if the shapes that aren't too large can't add up to the cells to cover.
pub fn rules_out(board: Board, named: [Shape], turns: Turns) -> Bool {
  // It never rules out a board that has a tiling.
  claim every pieces: Pieces {
    if is_tiling(pieces, board, named, turns) { not result }
  }

  areas = named.filter(shape => board.can_hold(shape, turns)).map(shape => shape.area())
  open_count = board.open_count()
  prove every pieces: Pieces {
    if is_tiling(pieces, board, named, turns) { is_sum_of(areas, open_count) }
  } by {
    areas_add_up(board, named, turns, pieces, areas)
  }

  not may_add_up(areas, open_count)
}

spec fn is_tiling(pieces: Pieces, board: Board, named: [Shape], turns: Turns) -> Bool {
  is_exact_cover(board, pieces.flatten()) and every piece in pieces {
    any shape in named { is_placed_shape(piece, shape, turns) }
  }
}

spec fn is_placed_shape(piece: [Cell], shape: Shape, turns: Turns) -> Bool {
  any turned: Tile {
    shape.has_orientation(turned, turns) and slides_onto(piece, turned.cells)
  }
}

// Returns true if an option needs more cells than there are to cover, or is about all the shapes
// and allows too few. Only the shapes that aren't too large count.
pub fn rules_out_limit(rule: Rule, board: Board, named: [Shape], turns: Turns) -> Bool {
  // It never rules out a board that has a tiling which meets the option.
  claim every pieces: Pieces {
    every used: List<Shape> {
      if is_tiling_by(pieces, used, board, named, turns) and rule.is_met_by(used) { not result }
    }
  }

  fitting = named.filter(shape => board.can_hold(shape, turns))
  cells = board.open_count()
  prove every pieces: Pieces {
    every used: List<Shape> {
      if is_tiling_by(pieces, used, board, named, turns) { adds_up(used, fitting, cells) }
    }
  } by {
    shapes_add_up(board, named, turns, pieces, used)
  }

  needs_more(rule, fitting, cells) or allows_fewer(rule, fitting, cells)
}

// `used` has the shape of each piece.
spec fn is_tiling_by(
  pieces: Pieces,
  used: [Shape],
  board: Board,
  named: [Shape],
  turns: Turns,
) -> Bool {
  is_exact_cover(board, pieces.flatten()) and used.size == pieces.size and every i in 0..used.size {
    named.has(used[i]) and is_placed_shape(pieces[i], used[i], turns)
  }
}

spec fn adds_up(used: [Shape], fitting: [Shape], cells: Int) -> Bool {
  used.sum(shape => shape.area()) == cells and every shape in used { fitting.has(shape) }
}

fn needs_more(rule: Rule, fitting: [Shape], cells: Int) -> Bool {
  claim every used: List<Shape> {
    if adds_up(used, fitting, cells) and rule.is_met_by(used) { not result }
  }

  if rule.range.least == 0 { return false }

  var needed: i128 = 0
  for done, group in rule.groups {
    invariant every used: List<Shape> {
      if adds_up(used, fitting, cells) and rule.is_met_by(used) {
        needed <= area_in(used, rule.groups, done)
      }
    }

    smallest = areas_in(group, fitting).min() else return true
    prove every used: List<Shape> {
      if adds_up(used, fitting, cells) and rule.is_met_by(used) {
        area_in(used, rule.groups, done) + rule.range.least * smallest
          <= area_in(used, rule.groups, done + 1)
      }
    } by {
      group_takes_at_least(used, rule.groups, done, smallest)
    }

    needed += i128(smallest) * rule.range.least
  }

  needed > cells
}

fn allows_fewer(rule: Rule, fitting: [Shape], cells: Int) -> Bool {
  claim every used: List<Shape> {
    if adds_up(used, fitting, cells) and rule.is_met_by(used) { not result }
  }

  most = rule.range.most else return false
  if not fitting.all(shape => rule.groups.any(group => group.has(shape))) { return false }

  var allowed: i128 = 0
  for done, group in rule.groups {
    invariant every used: List<Shape> {
      if adds_up(used, fitting, cells) and rule.is_met_by(used) {
        allowed >= area_in(used, rule.groups, done)
      }
    }

    largest = areas_in(group, fitting).max() else 0
    prove every used: List<Shape> {
      if adds_up(used, fitting, cells) and rule.is_met_by(used) {
        area_in(used, rule.groups, done) + most * largest >= area_in(used, rule.groups, done + 1)
      }
    } by {
      group_takes_at_most(used, rule.groups, done, largest)
    }

    allowed += i128(largest) * most
  }

  allowed < cells
}

fn areas_in(group: [Shape], fitting: [Shape]) -> List<Int> {
  claim every shape in group {
    if fitting.has(shape) { result.has(shape.area()) }
  }

  claim every area in result { area > 0 }

  group.filter(shape => fitting.has(shape)).map(shape => shape.area())
}

// Each area may be used any number of times.
spec fn is_sum_of(areas: [Int], total: Int) -> Bool {
  any parts: List<Int> {
    parts.sum() == total and every part in parts { areas.has(part) }
  }
}

// Returns true if the total is a multiple of the areas' greatest common divisor. With no areas,
// only 0 is.
pub fn may_add_up(areas: [Int], total: Int) -> Bool {
  claim if is_sum_of(areas, total) { result }

  unit = common_divisor(areas)
  prove every parts: List<Int> {
    if unit > 0 and every part in parts { areas.has(part) } { parts.sum() % unit == 0 }
  } by {
    multiples_add_up(parts, unit)
  }

  total == 0 or (unit > 0 and total % unit == 0)
}

fn common_divisor(areas: [Int]) -> Int {
  claim result >= 0 and every area in areas { area == 0 or (result > 0 and area % result == 0) }

  var unit = 0
  for area in areas { unit = unit.gcd(area) }
  unit
}

// Rules out a board by its area alone. It lists neither the board's cells nor a rectangle's, so it
// takes no longer when they're huge.
import ./board { Board }
import ./shapes { Shape }
import ./tile { Turns }

// Returns true if the shapes that aren't too large can't add up to the cells to cover.
pub fn rules_out(board: Board, named: [Shape], turns: Turns) -> Bool {
  areas = named.filter(shape => board.can_hold(shape, turns)).map(shape => shape.area())
  not may_add_up(areas, board.open_count())
}

// Returns true if the total is a multiple of the areas' greatest common divisor. With no areas,
// only 0 is.
pub fn may_add_up(areas: [Int], total: Int) -> Bool {
  unit = common_divisor(areas)
  total == 0 or (unit > 0 and total % unit == 0)
}

fn common_divisor(areas: [Int]) -> Int {
  var unit = 0
  for area in areas { unit = unit.gcd(area) }
  unit
}

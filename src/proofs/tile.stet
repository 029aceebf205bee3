// How turns and slides combine.
part of tile

// The one motion that does the same as both.
pub spec fn Motion.then(self, next: Motion) -> Motion {
  Motion {
    swaps: @swaps != next.swaps,
    mirrors_columns: next.mirrors_columns
      != (if next.swaps { @mirrors_rows } else { @mirrors_columns }),
    mirrors_rows: next.mirrors_rows != (if next.swaps { @mirrors_columns } else { @mirrors_rows }),
  }
}

spec fn rotation(quarters: Int) -> Motion {
  Motion {
    swaps: quarters == 1 or quarters == 3,
    mirrors_columns: quarters == 1 or quarters == 2,
    mirrors_rows: quarters == 2 or quarters == 3,
  }
}

// Any motion is so many quarter turns, and perhaps a flip over the diagonal.
spec fn quarter_turns(motion: Motion) -> Int {
  turn = if Turns.rotate.allows(motion) { motion } else { motion.then(Motion { swaps: true }) }
  if turn.mirrors_rows { 2 + Int(turn.swaps) } else { Int(turn.swaps) }
}

spec fn Shift.then(self, motion: Motion, next: Shift) -> Shift {
  (columns, rows) = if motion.swaps { (@rows, @columns) } else { (@columns, @rows) }
  Shift {
    columns: next.columns + (if motion.mirrors_columns { -columns } else { columns }),
    rows: next.rows + (if motion.mirrors_rows { -rows } else { rows }),
  }
}

proof fn land_twice(
  a: [Cell],
  first: Motion,
  one: Shift,
  b: [Cell],
  second: Motion,
  other: Shift,
  c: [Cell],
) {
  require all_land_on(a, first, one, b), all_land_on(b, second, other, c)
  claim turns_into(a, first.then(second), c)

  prove every x in a {
    every y in b {
      every z in c {
        if lands_on(x, first, one, y) and lands_on(y, second, other, z) {
          lands_on(x, first.then(second), one.then(second, other), z)
        }
      }
    }
  }
}

pub proof fn turn_twice(a: [Cell], first: Motion, b: [Cell], second: Motion, c: [Cell]) {
  require turns_into(a, first, b), turns_into(b, second, c)
  claim turns_into(a, first.then(second), c)

  prove every one: Shift {
    if all_land_on(a, first, one, b) { turns_into(a, first.then(second), c) }
  } by {
    prove every other: Shift {
      if all_land_on(b, second, other, c) { turns_into(a, first.then(second), c) }
    } by {
      land_twice(a, first, one, b, second, other, c)
    }
  }
}

// A slide keeps the cells' order, so it takes one anchor to the other, and moves nothing.
proof fn anchors_meet(a: Tile, b: Tile, shift: Shift) {
  require all_land_on(a.cells, Motion {}, shift, b.cells)
  claim a == b

  // Neither anchor can land after the other, since each is its tile's first cell.
  prove shift.columns == 0 and shift.rows == 0

  // So they have the same cells, and both are in order.
  same_members_sorted(a.cells, b.cells, (x, y) => is_before(x, y))
}

spec fn Motion.undone(self) -> Motion {
  if @swaps {
    Motion { swaps: true, mirrors_columns: @mirrors_rows, mirrors_rows: @mirrors_columns }
  } else {
    self
  }
}

proof fn turn_back(a: [Cell], motion: Motion, b: [Cell]) {
  require turns_into(a, motion, b)
  claim turns_into(b, motion.undone(), a)

  prove every shift: Shift {
    if all_land_on(a, motion, shift, b) { turns_into(b, motion.undone(), a) }
  } by {
    back = Shift { columns: -shift.columns, rows: -shift.rows }.then(motion.undone(), Shift {
      columns: 0,
      rows: 0,
    })

    prove every x in a {
      every y in b {
        lands_on(x, motion, shift, y) == lands_on(y, motion.undone(), back, x)
      }
    }
  }
}

// A motion turns some cells into only one tile.
pub proof fn has_one_image(cells: [Cell], motion: Motion, a: Tile, b: Tile) {
  require turns_into(cells, motion, a.cells), turns_into(cells, motion, b.cells)
  claim a == b

  turn_back(cells, motion, a.cells)
  turn_twice(a.cells, motion.undone(), cells, motion, b.cells)
  has_one_form(a, b)
}

// Different tiles stay different when they're turned.
pub proof fn has_one_source(a: Tile, b: Tile, motion: Motion, image: [Cell]) {
  require turns_into(a.cells, motion, image), turns_into(b.cells, motion, image)
  claim a == b

  turn_back(a.cells, motion, image)
  has_one_image(image, motion.undone(), a, b)
}

pub proof fn turn_extent(whole: Tile, extent: Extent, turns: Turns, turned: Tile) {
  require whole.spans(extent), is_orientation(turned, whole, turns)
  claim turned.spans(extent) or (turns is not :fixed and turned.spans(extent.transposed()))
}

pub proof fn keeps_area(cells: [Cell], motion: Motion, image: Tile) {
  require cells.all_distinct(cell => cell), turns_into(cells, motion, image.cells)
  claim cells.size == image.cells.size

  prove every shift: Shift {
    if all_land_on(cells, motion, shift, image.cells) { cells.size == image.cells.size }
  } by {
    land_one_to_one(cells, motion, shift, image)
  }
}

spec fn landing(from: Cell, motion: Motion, shift: Shift) -> Shift {
  Shift { columns: from.column, rows: from.row }.then(motion, shift)
}

proof fn land_one_to_one(cells: [Cell], motion: Motion, shift: Shift, image: Tile) {
  require cells.all_distinct(cell => cell), all_land_on(cells, motion, shift, image.cells)
  claim cells.size == image.cells.size

  landings = cells.map(from => landing(from, motion, shift))
  targets = image.cells.map(to => Shift { columns: to.column, rows: to.row })
  pigeonhole(landings, place => place, targets)
  pigeonhole(targets, place => place, landings)
}

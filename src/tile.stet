// Tiles, and the ways to turn them.
part proofs/tile

// Cells are ordered as the sweep visits them: down each column, and then on to the next.
pub data Cell { column: Int, row: Int }

pub Cell is Ordered

pub fn Cell.plus(self, offset: Cell) -> Cell {
  Cell { column: @column + offset.column, row: @row + offset.row }
}

pub fn Cell.transposed(self) -> Cell { Cell { column: @row, row: @column } }

pub fn Cell.neighbors(self) -> [Cell; 4] {
  [
    Cell { ..self, row: @row - 1 },
    Cell { ..self, row: @row + 1 },
    Cell { ..self, column: @column - 1 },
    Cell { ..self, column: @column + 1 },
  ]
}

pub spec fn Cell.is_within(self, rows: Int, columns: Int) -> Bool {
  0 <= @row < rows and 0 <= @column < columns
}

// One of the eight ways to turn the grid. Rows and columns change places first, if they do.
pub data Motion { swaps: Bool = false, mirrors_columns: Bool = false, mirrors_rows: Bool = false }

pub spec data Shift { columns: Int, rows: Int }

// The motion and then the shift take `from` to `to`.
pub spec fn lands_on(from: Cell, motion: Motion, shift: Shift, to: Cell) -> Bool {
  (column, row) = if motion.swaps { (from.row, from.column) } else { (from.column, from.row) }
  to.column == shift.columns + (if motion.mirrors_columns { -column } else { column })
    and to.row == shift.rows + (if motion.mirrors_rows { -row } else { row })
}

pub spec fn all_land_on(cells: [Cell], motion: Motion, shift: Shift, image: [Cell]) -> Bool {
  (every from in cells {
    any to in image { lands_on(from, motion, shift, to) }
  })
    and every to in image {
      any from in cells { lands_on(from, motion, shift, to) }
    }
}

// After the motion, the cells can slide onto exactly those of the image.
pub spec fn turns_into(cells: [Cell], motion: Motion, image: [Cell]) -> Bool {
  opaque

  any shift: Shift { all_land_on(cells, motion, shift, image) }
}

pub spec fn slides_onto(cells: [Cell], image: [Cell]) -> Bool {
  turns_into(cells, Motion {}, image)
}

// A shape in one orientation. Its cells are sorted, and are offsets from the first of them, which
// is its anchor.
pub type Tile { pub readonly cells: List<Cell> }
  claim @cells.size > 0 and @cells[0] == Cell { column: 0, row: 0 }
  claim is_in_order(@cells)

pub spec fn is_before(a: Cell, b: Cell) -> Bool {
  a.column < b.column or (a.column == b.column and a.row < b.row)
}

pub spec fn is_in_order(cells: [Cell]) -> Bool {
  every j in 0..cells.size {
    every i in 0..j { is_before(cells[i], cells[j]) }
  }
}

// A tile has only one form, so two are equal exactly when one can slide onto the other.
pub proof fn has_one_form(a: Tile, b: Tile) {
  claim slides_onto(a.cells, b.cells) == (a == b)

  prove every shift: Shift {
    if all_land_on(a.cells, Motion {}, shift, b.cells) { a == b }
  } by {
    anchors_meet(a, b, shift)
  }
}

pub fn Tile.new(cells: [Cell]) -> Tile {
  require cells.size > 0
  claim slides_onto(cells, result.cells)
  claim if is_in_order(cells) and cells[0] == Cell { column: 0, row: 0 } { result.cells == cells }

  var sorted = cells.sorted()
  sorted.dedup()
  prove is_in_order(sorted)
  prove every cell in cells { sorted.has(cell) }
  prove every cell in sorted { cells.has(cell) }
  proof if is_in_order(cells) {
    same_members_sorted(cells, sorted, (x, y) => is_before(x, y))
  }

  anchor = sorted[0]
  offsets =
    sorted.map(cell => Cell { column: cell.column - anchor.column, row: cell.row - anchor.row })
  spec shift = Shift { columns: -anchor.column, rows: -anchor.row }
  prove every i in 0..sorted.size { lands_on(sorted[i], Motion {}, shift, offsets[i]) }
  prove all_land_on(cells, Motion {}, shift, offsets)
  Tile { cells: offsets }
}

pub fn Tile.rectangle(rows: Size, columns: Size) -> Tile {
  require rows > 0, columns > 0
  claim result.cells.size == rows * columns
  claim every cell: Cell { result.cells.has(cell) == cell.is_within(rows, columns) }

  cells = List.filled_by(rows * columns, i => Cell { column: i / rows, row: i % rows })
  prove every cell: Cell {
    if cell.is_within(rows, columns) {
      cells[cell.column * rows + cell.row] == cell and cells.has(cell)
    }
  }

  Tile(cells)
}

// Returns how many columns the tile spans.
pub fn Tile.length(self) -> Int { @cells[@cells.size - 1].column + 1 }

// Returns how many rows the tile spans.
pub fn Tile.width(self) -> Int {
  claim any top in @cells {
    any bottom in @cells { result == bottom.row - top.row + 1 }
  }

  @transposed().length()
}

// How many rows and columns a shape spans.
pub data Extent { rows: Int, columns: Int }

pub fn Extent.transposed(self) -> Extent { Extent { rows: @columns, columns: @rows } }

// The tile spans at least so many rows and columns.
pub spec fn Tile.spans(self, extent: Extent) -> Bool {
  (any top in @cells {
    any bottom in @cells { extent.rows == bottom.row - top.row + 1 }
  })
    and any left in @cells {
      any right in @cells { extent.columns == right.column - left.column + 1 }
    }
}

pub fn Tile.rotated(self) -> Tile {
  claim turns_into(@cells, Motion { swaps: true, mirrors_columns: true }, result.cells)

  turned = @cells.map(cell => Cell { column: -cell.row, row: cell.column })
  Tile(turned)
}

pub fn Tile.upside_down(self) -> Tile {
  claim turns_into(@cells, Motion { mirrors_rows: true }, result.cells)

  turned = @cells.map(cell => Cell { ..cell, row: -cell.row })
  Tile(turned)
}

// Flips the tile over its diagonal, so that its rows become columns.
pub fn Tile.transposed(self) -> Tile {
  claim turns_into(@cells, Motion { swaps: true }, result.cells)

  turned = @cells.map(cell => cell.transposed())
  Tile(turned)
}

// The motion turns each of the tiles into one of them.
pub spec fn has_images(tiles: [Tile], motion: Motion) -> Bool {
  every tile in tiles {
    any image in tiles { turns_into(tile.cells, motion, image.cells) }
  }
}

pub fn has_mirror_images(tiles: [Tile]) -> Bool {
  claim if result { has_images(tiles, Motion { mirrors_rows: true }) }

  known = Set.of(tiles)
  for tile in tiles {
    if not known.has(tile.upside_down()) { return false }
  }

  true
}

pub fn has_half_turns(tiles: [Tile]) -> Bool {
  claim if result {
    has_images(tiles, Motion { mirrors_columns: true, mirrors_rows: true })
  }

  known = Set.of(tiles)
  for tile in tiles {
    if not known.has(tile.half_turned()) { return false }
  }

  true
}

fn Tile.half_turned(self) -> Tile {
  claim turns_into(@cells, Motion { mirrors_columns: true, mirrors_rows: true }, result.cells)

  once = @rotated()
  twice = once.rotated()
  proof turn_twice(@cells, rotation(1), once.cells, rotation(1), twice.cells)
  twice
}

pub fn Tile.is_connected(self) -> Bool {
  var unreached = Set.of(@cells[1..]), pending: List<Cell> = [@cells[0]]
  while pending.pop() is some(cell) {
    for neighbor in cell.neighbors() {
      if unreached.swap_remove(neighbor) { pending.push(neighbor) }
    }
  }

  unreached.is_empty()
}

// How a shape may be moved before it's placed.
pub table Turns | rotations: Int | may_flip: Bool {
  free          | 4              | true
  rotate        | 4              | false
  fixed         | 1              | false
}

// Each swap or mirror turns a shape over, so a rotation has none of them, or two.
pub spec fn Turns.allows(self, motion: Motion) -> Bool {
  match self {
    :free => true
    :rotate => motion.swaps == (motion.mirrors_columns != motion.mirrors_rows)
    :fixed => motion == Motion {}
  }
}

pub spec fn is_orientation(tile: Tile, shape: Tile, turns: Turns) -> Bool {
  any motion: Motion {
    turns.allows(motion) and turns_into(shape.cells, motion, tile.cells)
  }
}

pub spec fn are_distinct(tiles: [Tile]) -> Bool {
  every i in 0..tiles.size {
    every j in 0..i { tiles[i] != tiles[j] }
  }
}

// Returns every orientation of the shapes, once each.
pub fn orientations(shapes: [Tile], turns: Turns) -> List<Tile> {
  // No two look alike. A tile that was listed twice would double the count for each place where
  // it's used.
  claim every i in 0..result.size {
    every j in 0..i {
      result[i] != result[j] and not slides_onto(result[i].cells, result[j].cells)
    }
  }

  // Each is one of the shapes, turned in a way that's allowed.
  claim every tile in result {
    any shape in shapes { is_orientation(tile, shape, turns) }
  }

  // None is missing.
  claim every shape in shapes { has_every_turn(result, shape, turns) }

  var tiles = List<Tile>()
  for at, shape in shapes {
    invariant every earlier in shapes[..at] { has_every_turn(tiles, earlier, turns) }

    add_new(edit tiles, shape.turned(turns))
  }

  prove every i in 0..tiles.size {
    every j in 0..i { not slides_onto(tiles[i].cells, tiles[j].cells) }
  } by {
    has_one_form(tiles[i], tiles[j])
  }

  tiles
}

pub spec fn has_every_turn(tiles: [Tile], shape: Tile, turns: Turns) -> Bool {
  every motion: Motion {
    if turns.allows(motion) {
      any tile in tiles { turns_into(shape.cells, motion, tile.cells) }
    }
  }
}

fn add_new(edit tiles: List<Tile>, more: [Tile]) {
  proved require are_distinct(tiles)
  claim are_distinct(tiles)
  claim every tile in tiles { (old tiles).has(tile) or more.has(tile) }
  claim every tile in old tiles + more { tiles.has(tile) }

  for tile in more { tiles.push_unique(tile) }
}

// A symmetric shape gives some of them more than once.
fn Tile.turned(self, turns: Turns) -> List<Tile> {
  claim every tile in result { is_orientation(tile, self, turns) }
  claim has_every_turn(result, self, turns)

  var tiles = List<Tile>(), tile = copy self
  for done in 0..turns.rotations {
    invariant every earlier in 0..done {
      (any found in tiles { turns_into(@cells, rotation(earlier), found.cells) })
        and (not turns.may_flip or any found in tiles {
          turns_into(@cells, rotation(earlier).then(Motion { swaps: true }), found.cells)
        })
    }

    tiles.push(tile)
    if turns.may_flip {
      flipped = tile.transposed()
      proof turn_twice(@cells, rotation(done), tile.cells, Motion { swaps: true }, flipped.cells)
      tiles.push(flipped)
    }

    next = tile.rotated()
    proof turn_twice(@cells, rotation(done), tile.cells, rotation(1), next.cells)
    tile = next
  }

  prove every motion: Motion {
    if turns.allows(motion) {
      any found in tiles { turns_into(@cells, motion, found.cells) }
    }
  } by {
    prove motion == rotation(quarter_turns(motion))
      or (turns.may_flip and motion == rotation(quarter_turns(motion)).then(Motion { swaps: true }))
  }

  tiles
}

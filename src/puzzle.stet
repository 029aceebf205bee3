// A board, the tiles that may go on it, and any limits on how often.
import big { Nat }
import ./area
import ./board { Board }
import ./edge { word_bits }
import ./limits { Quota, Rule }
import ./shapes { Shape, Side }
import ./tally { Meter }
import ./tile { Cell, Extent, Motion, Tile, Turns, are_distinct, has_images, turns_into }

pub type Puzzle {
  pub readonly board: Board,
  pub readonly tiles: List<Tile>,
  pub readonly oversized: List<Extent>,  // The rectangles that are too large to be made into tiles.
  pub readonly quotas: List<Quota>,
}
  claim are_distinct(@tiles)

pub fn Puzzle.new(take board: Board, named: [Shape], turns: Turns, rules: [Rule] = []) -> Puzzle {
  claim identical(result.board, old board)

  // Each tile is one of the shapes, turned in a way that's allowed.
  claim every each_tile in result.tiles {
    any shape in named { shape.has_orientation(each_tile, turns) }
  }

  // It has every turn of each shape, or just the extents of one that can't go anywhere.
  claim every shape in named {
    (any whole: Tile {
      shape.is_tile(whole) and tile.has_every_turn(result.tiles, whole, turns)
    })
      or (not result.board.has_place_for(shape, turns)
        and every extent in shape.extents(turns) { result.oversized.has(extent) })
  }

  tiles = tiles_for(named, board, turns)
  oversized =
    named.filter(shape => is_oversized(shape, board, turns)).flat_map(shape => shape.extents(turns))
  quotas = rules.flat_map(rule => {
    rule.groups.map(group => Quota { tiles: tiles_for(group, board, turns), range: rule.range })
  })

  Puzzle { board, tiles, oversized, quotas }
}

fn tiles_for(named: [Shape], board: Board, turns: Turns) -> List<Tile> {
  kept = named.filter(shape => not is_oversized(shape, board, turns)).map(shape => shape.tile())
  tile.orientations(kept, turns)
}

// Other shapes are kept even if they don't fit, since the sweep is faster with a whole family.
fn is_oversized(shape: Shape, board: Board, turns: Turns) -> Bool {
  shape is :rectangle(_, _) and not board.can_hold(shape, turns)
}

// The number of edges grows exponentially with the width, so a board that has more rows than
// columns is swept on its side.
pub fn Puzzle.is_upright(self) -> Bool { @board.width > @board.length }

pub fn Puzzle.with_length(self, length: Side) -> Puzzle {
  require length <= @board.length or @oversized.is_empty()

  Puzzle { ..self, board: Board { ..@board, length } }
}

pub fn Puzzle.transposed(self) -> Puzzle {
  claim result.tiles.size == @tiles.size
  claim every i in 0..@tiles.size {
    turns_into(@tiles[i].cells, Motion { swaps: true }, result.tiles[i].cells)
  }

  tiles = @tiles.map(each_tile => each_tile.transposed())

  prove every i in 0..tiles.size {
    every j in 0..i {
      if tiles[i] == tiles[j] { @tiles[i] == @tiles[j] }
    }
  } by {
    tile.has_one_source(@tiles[i], @tiles[j], Motion { swaps: true }, tiles[i].cells)
  }

  Puzzle {
    board: @board.transposed(),
    tiles,
    oversized: @oversized.map(extent => extent.transposed()),
    quotas: @quotas.map(quota => Quota {
      ..quota,
      tiles: quota.tiles.map(each_tile => each_tile.transposed()),
    }),
  }
}

// Returns the first column from which the puzzle is the same upside down, or its length.
pub fn Puzzle.symmetric_from(self) -> Int {
  // The sweep only folds from here on.
  claim result >= @board.length or has_images(@usable_tiles(), Motion { mirrors_rows: true })
  claim result >= @board.length
    or every quota in @binding_quotas() { has_images(quota.tiles, Motion { mirrors_rows: true }) }
  claim every column in result..@board.length {
    every row in 0..@board.width {
      @board.is_open_at(column, row) == @board.is_open_at(column, @board.width - 1 - row)
    }
  }

  if not tile.has_mirror_images(@usable_tiles()) { return @board.length }
  if not @binding_quotas().all(quota => tile.has_mirror_images(quota.tiles)) {
    return @board.length
  }

  first = @board.symmetric_from()
  if first == 0 or @board.period is none { first } else { @board.length }
}

// Returns false if no set of tiles has the area of this many columns without holes.
pub fn Puzzle.suits_area(self, length: Int) -> Bool {
  area.may_add_up(@tiles.map(each_tile => each_tile.cells.size), @board.width * length)
}

// Returns how many bits an edge needs.
pub fn Puzzle.span(self) -> Int {
  (@usable_tiles().flat_map(each_tile => @board.distances(each_tile)).max() else 0) + 1
}

// The smallest kind of edge that a sweep can use.
pub type EdgeKind = word | wide | tallied_word | tallied_wide

pub fn Puzzle.edge_kind(self) -> EdgeKind {
  is_narrow = @span() <= word_bits
  match Meter(@binding_quotas()).start.size {
    0 => if is_narrow { :word } else { :wide }
    1 if is_narrow => :tallied_word
    else => :tallied_wide
  }
}

// Returns a length in which every tile has room, and the holes have time to repeat. A pattern in
// fewer totals than this may just not have met them yet.
pub fn Puzzle.longest_feature(self) -> Size {
  claim if @board.period is some(period) { period <= result }
  claim every each_tile in @tiles {
    if each_tile.width() <= @board.width {
      every cell in each_tile.cells { cell.column < result }
    }
  }

  claim every extent in @oversized {
    if extent.rows <= @board.width { extent.columns <= result }
  }

  lengths = @tiles
    .filter(each_tile => each_tile.width() <= @board.width)
    .map(each_tile => each_tile.length())
  too_long = @oversized.filter(extent => extent.rows <= @board.width).map(extent => extent.columns)
  max((lengths + too_long).max() else 1, @board.period else 1)
}

// Returns how many lengths a recurrence has to predict. A limit of N pieces may not bite until
// there's room for one more.
pub fn Puzzle.lengths_to_predict(self) -> Int {
  claim result >= @longest_feature()
  claim every quota in @quotas {
    result >= (quota.range.least + 1) * @longest_feature()
      and result >= ((quota.range.most else 0) + 1) * @longest_feature()
  }

  largest = @quotas.map(quota => quota.range.largest()).max() else 0
  (largest + 1) * @longest_feature()
}

// A board of length 0 has the empty tiling, unless a limit needs a piece.
pub fn Puzzle.empty_total(self) -> Nat {
  if @quotas.all(quota => quota.range.allows(0)) { Nat.from_u64(1) } else { Nat.zero() }
}

// They're sorted so that a tiling's number doesn't depend on the order in which shapes were named.
pub fn Puzzle.usable_tiles(self) -> List<Tile> {
  // These are the tiles that the sweep places, so it never tries one twice.
  claim are_distinct(result)
  claim every usable in result { @tiles.has(usable) }

  // None is left out that could go anywhere on the board.
  claim every each_tile in @tiles {
    every anchor: Cell {
      if @board.has_room(each_tile, anchor) { result.has(each_tile) }
    }
  }

  @tiles.filter(each_tile => @is_usable(each_tile)).sorted_by(each_tile => each_tile.cells)
}

fn Puzzle.is_usable(self, each_tile: Tile) -> Bool {
  each_tile.width() <= @board.width and each_tile.length() <= @board.length
}

// Returns the limits that the sweep has to keep count for.
pub fn Puzzle.binding_quotas(self) -> List<Quota> {
  @quotas.filter_map(quota => {
    usable = Quota {
      tiles: quota.tiles.filter(each_tile => @is_usable(each_tile)),
      range: quota.range,
    }

    usable.within(@board.open_count())
  })
}

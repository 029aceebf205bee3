// Reads the options that limit how often shapes are used.
import cli
import ./shapes { Shape, ShapeError }
import ./tile { Tile, Turns }

pub data LimitOptions {
  // limit how many pieces, in all, are one of SHAPES, as in L4,J4=3. RANGE is 3, 2..5, ..5 or 2..
  together: List<Text>,
  // put such a limit on each different shape separately, as in pentominoes=1
  separately: List<Text>,
}

pub LimitOptions is cli.Cli {
  together as "--use SHAPES=RANGE"
  separately as "--each SHAPES=RANGE"
}

pub table Scope | option: Str {
  together      | "--use"
  separately    | "--each"
}

pub type Bound = Int where 0 <= it <= 1_000_000_000

// How many pieces there may be. Both ends are included.
pub data Range { least: Bound, most: Bound? } where least <= (most else least)

pub spec fn Range.has(self, count: Int) -> Bool {
  count >= @least and not (@most is some(most) and count > most)
}

pub fn Range.allows(self, count: Int) -> Bool {
  claim result == @has(count)

  @least <= count <= (@most else count)
}

// Returns the largest number that was written.
pub fn Range.largest(self) -> Bound { @most else @least }

// What one option says: the number of pieces from each group of shapes is in the range.
// No shape is in two groups.
pub data Rule { groups: List<List<Shape>>, range: Range }
  where every j in 0..groups.size {
    every i in 0..j {
      every shape in groups[i] { not groups[j].has(shape) }
    }
  }

// `used` has the shape of each piece.
pub spec fn Rule.is_met_by(self, used: [Shape]) -> Bool {
  every group in @groups { @range.has(used.count(shape => group.has(shape))) }
}

// The number of pieces that are one of these tiles is in the range.
pub data Quota { tiles: List<Tile>, range: Range }

// `used` has the tile of each piece.
spec fn Quota.is_met_by(self, used: [Tile]) -> Bool {
  @range.has(used.count(placed => @tiles.has(placed)))
}

// Returns a limit that says the same about a board with so many cells, and is cheaper to keep count
// for, or none if it allows everything there.
pub fn Quota.within(self, cells: Int) -> Quota? {
  require cells >= 0
  claim every used: List<Tile> {
    if used.sum(placed => placed.cells.size) <= cells {
      @is_met_by(used) == if result is some(cheaper) { cheaper.is_met_by(used) } else { true }
    }
  }

  room = most_pieces(@tiles, cells)

  // It can't be met, however many pieces there are, so none need be counted.
  if @range.least > room {
    return Quota { tiles: [], range: Range { least: 1, most: none } }
  }

  if @range.most is some(most) and most < room { return self }
  if @range.least == 0 { return none }
  Quota { tiles: @tiles, range: Range { least: @range.least, most: none } }
}

// Returns how many of the tiles so many cells have the area for.
fn most_pieces(tiles: [Tile], cells: Int) -> Int {
  require cells >= 0
  claim every used: List<Tile> {
    if used.sum(placed => placed.cells.size) <= cells {
      used.count(placed => tiles.has(placed)) <= result
    }
  }

  smallest = tiles.map(each_tile => each_tile.cells.size).min() else return 0
  prove every used: List<Tile> {
    used.count(placed => tiles.has(placed)) * smallest <= used.sum(placed => placed.cells.size)
  } by {
    pieces_take_area(used, tiles, smallest)
  }

  cells / smallest
}

proof fn pieces_take_area(used: [Tile], tiles: [Tile], smallest: Int) {
  require every each_tile in tiles { smallest <= each_tile.cells.size }
  claim used.count(placed => tiles.has(placed)) * smallest <= used.sum(placed => placed.cells.size)
}

pub type Problem = malformed | backward | bad_shape(Text, ShapeError) | stranger(Text)

pub data LimitError { scope: Scope, problem: Problem }

pub fn LimitError.message(self) -> Text {
  option = @scope.option
  match @problem {
    :malformed => "{option} needs SHAPES=RANGE, where a range is 3, 2..5, ..5 or 2.., with numbers from 0 to 1,000,000,000"
    :backward => "{option} has a range that runs backward"
    :bad_shape(word, error) => "{option}: \"{word}\" {error.message}"
    :stranger(word) => "{option}: \"{word}\" names a shape that isn't among the command's"
  }
}

// `named` has the command's shapes.
pub fn LimitOptions.rules(self, named: [Shape], turns: Turns) -> List<Rule> {
  @together.map(text => Rule.parse(text, :together, named, turns))
    + @separately.map(text => Rule.parse(text, :separately, named, turns))
}

// A group has the command's own shapes, in each of the ways that it names them. So no other module
// has to know which shapes are the same.
fn Rule.parse(text: Str, scope: Scope, named: [Shape], turns: Turns) -> Rule {
  (words, some(numbers)) = text.cut('=') else fail LimitError { scope, problem: :malformed }
  (least, most) = parse_ends(numbers) else fail LimitError { scope, problem: :malformed }
  if most is some(high) and high < least { fail LimitError { scope, problem: :backward } }
  range = Range { least, most }

  by_form = named.group_by(shape => shape.standard_form(turns))
  var picked = Map<Shape, List<Shape>>()
  for word in words.split(',') {
    members = shapes.parse(word) catch e { fail LimitError { scope, problem: :bad_shape(word, e) } }
    for member in members {
      form = member.standard_form(turns)
      picked[form] = by_form.get(form) else fail LimitError { scope, problem: :stranger(word) }
    }
  }

  match scope {
    :together => Rule { groups: [picked.values().flatten()], range }
    :separately => Rule { groups: picked.values(), range }
  }
}

fn parse_ends(text: Str) -> (Bound, Bound?)? {
  (low, after) = text.cut_text("..")
  high = after else low
  if high.is_empty() { return (try parse_bound(low), none) }
  (if low.is_empty() { 0 } else { try parse_bound(low) }, try parse_bound(high))
}

fn parse_bound(digits: Str) -> Bound? { Bound.of(try digits.parse_digits(10)) }

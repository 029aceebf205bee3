// Slow and obvious ways to list, count and letter tilings, for tests to compare with. They share no
// code with the sweep. All but `total_by_bits` turn the shapes by themselves.
import ./board { Board }
import ./puzzle { Puzzle }
import ./samples { Limit, Sample }
import ./tile { Cell, Turns }

// A column and a row.
pub type Square = (Int, Int)

// A sorted list of pieces, each of which is a sorted list of squares.
pub type Tiling = List<List<Square>>

// Returns every tiling of the sample's first columns.
pub fn tilings(sample: Sample, length: Int) -> Set<Tiling> {
  free = free_squares(sample, length)
  Set.of(covers(free, placements_on(sample, free)))
}

// Counts the tilings of the first columns, by keeping the ways to reach each set of free squares.
pub fn total(sample: Sample, length: Int) -> i128 {
  all_free = free_squares(sample, length)
  placements = placements_on(sample, all_free)
  var ways = Map<List<Square>, i128>()
  ways[all_free] = 1
  for square in all_free {
    pieces = placements.filter(piece => piece[0] == square)
    var next = Map<List<Square>, i128>()
    for free, count in ways {
      if not free.has(square) { next.get_or_insert(free, 0) += count }
      for piece in pieces {
        if piece.all(other => free.has(other)) {
          next.get_or_insert(free.filter(other => not piece.has(other)), 0) += count
        }
      }
    }

    ways = next
  }

  ways.values().sum()
}

fn free_squares(sample: Sample, length: Int) -> List<Square> {
  var free = List<Square>()
  for column in 0..length {
    for row in 0..sample.width {
      if not sample.first_holes().has((column % (sample.period else length), row)) {
        free.push((column, row))
      }
    }
  }

  free
}

fn placements_on(sample: Sample, free: [Square]) -> List<List<Square>> {
  // The Set drops the repeats that a symmetric shape gives.
  var placements = Set<List<Square>>()
  for squares in sample.shapes().flat_map(shape => turned(shape.picture, sample.turns)) {
    for (column, row) in free {
      placed = squares.map(((x, y)) => (x - squares[0].0 + column, y - squares[0].1 + row))
      if placed.all(square => free.has(square)) { placements.add(placed.sorted()) }
    }
  }

  placements.keys()
}

fn turned(picture: Str, turns: Turns) -> List<List<Square>> {
  var squares = List<Square>()
  for y, line in picture.split('/').list() {
    for x, symbol in line.bytes {
      if symbol == 'x' { squares.push((x, y)) }
    }
  }

  rotations = [
    squares,
    squares.map(((x, y)) => (-y, x)),
    squares.map(((x, y)) => (-x, -y)),
    squares.map(((x, y)) => (y, -x)),
  ].list()

  match turns {
    :fixed => [squares]
    :rotate => rotations
    :free => rotations + rotations.map(each_turn => each_turn.map(((x, y)) => (-x, y)))
  }
}

fn covers(free: [Square], placements: [List<Square>]) -> List<Tiling> {
  last = free.last() else return [[]]
  var found = List<Tiling>()
  for piece in placements {
    if not piece.has(last) or not piece.all(square => free.has(square)) { continue }
    for rest in covers(free.filter(square => not piece.has(square)), placements) {
      found.push((rest + [piece]).sorted())
    }
  }

  found
}

pub fn meets_all(tiling: Tiling, limits: [Limit], turns: Turns) -> Bool {
  limits.all(limit => meets(tiling, limit, turns))
}

fn meets(tiling: Tiling, limit: Limit, turns: Turns) -> Bool {
  counts: List<Int> = if limit.is_each {
    limit.shapes.map(shape => tiling.count(piece => is_piece_of(piece, shape.picture, turns)))
  } else {
    [tiling.count(piece => limit.shapes.any(shape => is_piece_of(piece, shape.picture, turns)))]
  }

  counts.all(count => count >= limit.least and not (limit.most is some(most) and count > most))
}

fn is_piece_of(piece: [Square], picture: Str, turns: Turns) -> Bool {
  turned(picture, turns).any(squares => from_first(squares.sorted()) == from_first(piece))
}

fn from_first(squares: [Square]) -> List<Square> {
  squares.map(((x, y)) => (x - squares[0].0, y - squares[0].1))
}

// Counts the tilings of a puzzle's first columns, with a bit for each cell of the board. Unlike the
// other models, it takes the puzzle's word for the orientations, and for those in each limit.
pub fn total_by_bits(puzzle: Puzzle, length: Int) -> i128 {
  width = puzzle.board.width
  var bits = Map<Cell, u64>()
  for at in 0..width * length {
    cell = Cell { column: at / width, row: at % width }
    if not puzzle.board.holes.has(cell) { bits[cell] = u64(1) << at }
  }

  var ways = Map.of_pairs([((u64(0), List.filled(puzzle.quotas.size, 0)), i128(1))])
  for cell, bit in bits {
    pieces = puzzle.tiles.filter_map(each_tile => {
      found = each_tile.cells.filter_map(offset => bits.get(cell.plus(offset)))
      if found.size == each_tile.cells.size {
        (found.sum(), puzzle.quotas.map(quota => Int(quota.tiles.has(each_tile))))
      } else {
        none
      }
    })

    var next = Map<(u64, List<Int>), i128>()
    for (covered, used), count in ways {
      if (covered & bit) != 0 {
        next.get_or_insert((covered, used), 0) += count
        continue
      }

      for (piece, adds) in pieces {
        if (covered & piece) != 0 { continue }
        now_used = List.filled_by(used.size, i => used[i] + adds[i])
        next.get_or_insert((covered | piece, now_used), 0) += count
      }
    }

    ways = next
  }

  for i, quota in puzzle.quotas {
    ways.retain((key, _) => key.1[i] >= quota.range.least)
    if quota.range.most is some(most) { ways.retain((key, _) => key.1[i] <= most) }
  }

  ways.values().sum()
}

table Named | picture: Str  | turns: Turns {
  i3        | "x/x/x"       | :free
  l3        | "xx/.x"       | :free
  i4        | "x/x/x/x"     | :free
  j4        | "x../xxx"     | :rotate
  l4        | "..x/xxx"     | :rotate
  o4        | "xx/xx"       | :free
  s4        | "x./xx/.x"    | :rotate
  t4        | ".x./xxx"     | :free
  z4        | ".x/xx/x."    | :rotate
  f5        | "x../xxx/.x." | :free
  i5        | "x/x/x/x/x"   | :free
  l5        | "xxxx/x..."   | :free
  n5        | "xx../.xxx"   | :free
  p5        | "xxx/xx."     | :free
  t5        | "x../xxx/x.." | :free
  u5        | "xx/x./xx"    | :free
  v5        | "xxx/x../x.." | :free
  w5        | "xx./.xx/..x" | :free
  x5        | ".x./xxx/.x." | :free
  y5        | "xxxx/.x.."   | :free
  z5        | "x../xxx/..x" | :free
}

// Reads the board a cell at a time, and gives each piece its letter when it's first met.
pub fn in_letters(board: Board, pieces: [List<Cell>]) -> Text {
  var given = Map<Cell, Char>(), used = 0, lines = List<Text>()
  for row in 0..board.width {
    var line = ""
    for column in 0..board.length {
      cell = Cell { column, row }
      if not given.has(cell) and pieces.first_where(piece => piece.has(cell)) is some(piece) {
        squares = piece.map(part => (part.column, part.row)).sorted()
        named = Named.all.first_where(shape => is_piece_of(squares, shape.picture, shape.turns))
        alphabet = "abcdefghijklmnopqrstuvwxyz"
        capital = if named is some(shape) { shape.name[..1].upper_ascii() } else { "" }
        choices = "{capital}{alphabet[used..]}{alphabet[..used]}0123456789"
        beside = squares
          .flat_map(((x, y)) => [(x - 1, y), (x + 1, y), (x, y - 1), (x, y + 1)].list())
          .filter_map(((x, y)) => given.get(Cell { column: x, row: y }))
        letter = choices.bytes.filter(choice => not beside.has(Char(choice)))[0]
        for part in piece { given[part] = Char(letter) }
        if alphabet.bytes.find(letter) is some(at) { used = at + 1 }
      }

      line.push_char(given.get(cell) else '.')
    }

    lines.push(line)
  }

  lines.join("\n")
}

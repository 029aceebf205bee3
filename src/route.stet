// Follows one way to reach an edge back across a column.
import big { Nat }
import masks
import ./counts { Counts }
import ./edge { Edge, word_bits }
import ./lookahead { Lookahead, lanes }
import ./shapes { Side }
import ./trellis { Link, Moves, Node, Trellis }

// One of the ways to reach an edge. The ways are numbered from 0.
pub data Route<E: Edge> { edge: E, number: Nat }

// The position of a tile in the moves of a row.
pub data Placement { row: Size, tile: Size }

// Moves a route back from the end of a column to one of its entries, and returns what it places
// there, from the top down. `count_of` gives the number of ways to reach the entry at a position.
// If the moves fold, so did those before them, and an entry stands for its image too.
//
// The ways to reach an edge are those through its first source, then those through its second, and
// so on. So each number picks one source, and one of the ways to reach that.
pub fn Route.retrace<E: Edge>(
  edit self,
  entries: [E],
  count_of: fn(Int) -> Nat,
  moves: [Moves<E>],
) -> List<Placement> {
  toward = moves_toward(@edge, moves)
  starts = starts_toward(@edge, entries, moves, toward)
  paths = Trellis.of(starts.map(start => start.edge), toward)
  exit = paths.edges[paths.first_exit()..].find(@edge) else panic("a route's edge can be reached")
  node = Node(paths.first_exit() + exit)
  links = trellis.links_toward([node], paths.links, paths.edges.size)
  ways = Ways(links, starts.size, paths.edges.size, entry => {
    count = count_of(starts[entry].position)
    if starts[entry].is_shared { counts.half(count) } else { count }
  })

  walk = Maze { paths, links, moves, ways }.walk(node, replace(edit @number, Nat.zero()))
  @edge = paths.edges[walk.entry]
  @number = take walk.number
  walk.placements.reversed()
}

// The links that lead to one exit, and the number of ways to reach each of their nodes.
data Maze<E: Edge> { paths: read Trellis<E>, links: [Link], moves: [Moves<E>], ways: Ways }

// A way back to an entry, from the bottom up, and the number of a way to reach that.
data Walk { placements: List<Placement>, entry: Node, number: Nat }

// One way back from a node. Only one that leads to an entry has no tile.
data Branch { source: Node, placed: Placement? }

fn Maze.walk<E: Edge>(self, exit: Node, take number: Nat) -> Walk {
  // The tiles that it places decide where it ends, and how much it takes off the number.
  claim (old number).value() - result.number.value() == @end_of(exit, result.placements).skipped
  claim result.entry == @end_of(exit, result.placements).node

  var node = exit, placements = List<Placement>(), rest = number
  loop {
    invariant node == @follow(exit, placements).node
    invariant (old number).value() - rest.value() == @follow(exit, placements).skipped

    (branch, place) = @choose(node, rest)
    (node, rest) = (branch.source, place)
    placements.push(branch.placed else return Walk { placements, entry: node, number: rest })
  }
}

// Where some tiles lead back to, and how many of the ways to the exit come before those with them.
spec data Reached { node: Node, skipped: Int }

spec fn Maze.end_of<E: Edge>(self, exit: Node, placements: [Placement]) -> Reached {
  @step(@follow(exit, placements), none)
}

spec fn Maze.follow<E: Edge>(self, exit: Node, placements: [Placement]) -> Reached {
  last = placements.last() else return Reached { node: exit, skipped: 0 }
  @step(@follow(exit, placements[..placements.size - 1]), last)
}

spec fn Maze.step<E: Edge>(self, from: Reached, placed: Placement?) -> Reached {
  branches = @branches(from.node)
  at = branches.find_where(branch => branch.placed == placed) else return from
  Reached {
    node: branches[at].source,
    skipped: from.skipped + branches[..at].sum(branch => @ways.value(branch.source)),
  }
}

// Two numbers for one exit place different tiles in a column, or go on as two numbers for one
// entry.
pub proof fn numbers_stay_apart<E: Edge>(maze: Maze<E>, exit: Node, a: Nat, b: Nat) {
  require a.value() != b.value()
  claim if maze.walk(exit, a) returns first and maze.walk(exit, b) returns second {
    first.placements != second.placements
      or (first.entry == second.entry and first.number.value() != second.number.value())
  }
}

// Returns the branch that has a number, and its place among the ways to reach that branch's source.
fn Maze.choose<E: Edge>(self, node: Node, take number: Nat) -> (Branch, Nat) {
  claim @step(Reached { node, skipped: 0 }, result.0.placed)
    == Reached { node: result.0.source, skipped: (old number).value() - result.1.value() }

  branches = @branches(node)
  if branches.size == 1 { return (branches[0], number) }

  sizes = branches.map(branch => @ways.of(branch.source))
  (chosen, place) = locate(sizes, number) else panic("a route's number is below its edge's count")
  if branches.find_where(branch => branch.placed == branches[chosen].placed) != chosen {
    panic("a tile leads to an edge in only one way")
  }

  prove every count in 0..=sizes.size {
    sizes[..count].sum(size => size.value())
      == branches[..count].sum(branch => @ways.value(branch.source))
  }

  (branches[chosen], place)
}

// Their order gives each tiling its number: the lowest row first, and last of all no tile.
fn Maze.branches<E: Edge>(self, node: Node) -> List<Branch> {
  level = @paths.level_of(node) else panic("it isn't an entry")
  (first, end) = (@paths.starts[level], @paths.starts.get(level + 1) else @paths.edges.size)
  links_to_level = @links[
    @links.partition_point(link => link.target < first)..@links.partition_point(
      link => link.target < end
    )
  ]
  var found = links_to_level.filter_map(link => {
    if link.target == node {
      Branch { source: link.source, placed: placement(link, @paths, @moves) }
    } else {
      none
    }
  })

  found.sort_by(branch => if branch.placed is some(at) { (-at.row, at.tile) } else { (1, 0) })
  found
}

// An entry, or its image, and the position of its count. If two images share that, each has half.
data Start<E: Edge> { edge: E, position: Int, is_shared: Bool = false }

// `toward` has the moves that may lead to the exit.
fn starts_toward<E: Edge>(
  exit: E,
  entries: [E],
  moves: [Moves<E>],
  toward: [Moves<E>],
) -> List<Start<E>> {
  var starts = entries_toward(exit, entries, toward)
    .map(position => Start { edge: entries[position], position })
  width = moves[moves.size - 1].fold_width else return starts

  for edit start in starts { start.is_shared = start.edge != start.edge.flipped(width) }
  image = exit.flipped(width)
  for position in entries_toward(image, entries, moves_toward(image, moves)) {
    edge = entries[position].flipped(width)
    if edge != entries[position] { starts.push(Start { edge, position, is_shared: true }) }
  }

  starts
}

// Narrows the moves to those that may lead to the exit.
fn moves_toward<E: Edge>(exit: E, moves: [Moves<E>]) -> List<Moves<E>> {
  width = moves.size
  tiles = List.filled_by(
    width,
    row => moves[row].tiles.filter(tile => tile.skip(width - row).is_within(exit)),
  )
  var narrowed = tiles.map(fitting => Moves { tiles: fitting })
  for row in 0..width {
    narrowed[row].lookahead = lookahead_toward(exit, narrowed[row + 1..])
  }

  narrowed
}

// Returns the positions of all the entries that lead to the exit, and of few others.
fn entries_toward<E: Edge>(exit: E, entries: [E], moves: [Moves<E>]) -> List<Int> {
  width = moves.size
  largest = moves.flat_map(at_row => at_row.tiles.map(tile => tile.area())).max() else 0
  ahead = lookahead_toward(exit, moves)
  var positions = List<Int>(), words = [u64(0); lanes]
  for block in entries_within(exit, entries, width, u32(largest)).chunks(lanes) {
    for k, position in block { words[k] = entries[position].nearest() }
    hopeful = ahead.hopeful(words)
    for k, position in block {
      if (hopeful >> k) & 1 == 1 { positions.push(position) }
    }
  }

  positions
}

simd fn entries_within<E: Edge>(exit: E, entries: [E], width: Side, tile_area: u32) -> List<Int> {
  var positions = List<Int>()
  for start in 0..entries.size / lanes * lanes by lanes {
    block = entries[start..start + lanes]
    var found = masks.bitmask_x64(k => may_grow_into(block[k], exit, width, tile_area))
    while found != 0 {
      positions.push(start + masks.first_set_bit(found))
      found = masks.clear_first_set_bit(found)
    }
  }

  for position in entries.size / lanes * lanes..entries.size {
    if may_grow_into(entries[position], exit, width, tile_area) { positions.push(position) }
  }

  positions
}

// The entry mustn't stick out past the exit, and needs enough open cells in the column to anchor
// the tiles that would make up the difference.
inline fn may_grow_into<E: Edge>(entry: E, exit: E, width: Side, tile_area: u32) -> Bool {
  beyond = entry.skip(width)
  open_cells = width - entry.area() + beyond.area()
  beyond.is_within(exit) & (entry.area() + open_cells * tile_area >= width + exit.area())
}

// The moves are for the rows that are left in the column.
fn lookahead_toward<E: Edge>(exit: E, moves: [Moves<E>]) -> Lookahead {
  var placements = List<u64>()
  for row, at_row in moves.first_items(word_bits) {
    for tile in at_row.tiles { placements.push(tile.nearest() >> row) }
  }

  outside = if moves.size < word_bits { ~exit.nearest() >> moves.size } else { 0 }
  :toward(~outside, placements)
}

// The number of ways to reach each node that some links touch.
type Ways { slots: List<u32>, counts: Counts }

spec fn Ways.value(self, node: Node) -> Int { @counts.value(@slots.get(node) else 0) }

fn Ways.of(self, node: Node) -> Nat {
  claim result.value() == @value(node)

  @counts.get(@slots[node])
}

fn Ways.new(links: [Link], entry_count: Size, node_count: Size, count_of: fn(Int) -> Nat) -> Ways {
  var slots = List.filled(node_count, u32(0)), sources = List.filled(node_count, u32(0))
  var entries = List<Nat>()
  for link in links {
    sources[link.target] += 1
    if link.source >= entry_count { continue }
    slots[link.source] = u32(entries.size)
    entries.push(count_of(link.source))
  }

  // A node with one link shares its source's slot. A sum never gets slot 0, which is an entry's.
  var slot_count = u32(entries.size), additions = List<Link>()
  for link in links {
    if sources[link.target] == 1 {
      slots[link.target] = slots[link.source]
      continue
    }

    if slots[link.target] == 0 {
      slots[link.target] = replace(edit slot_count, slot_count + 1)
    }

    additions.push(Link { source: slots[link.source], target: slots[link.target] })
  }

  var counts = Counts(entries)
  counts.follow(additions, slot_count)
  Ways { slots, counts }
}

// Returns none for a link from an entry.
fn placement<E: Edge>(link: Link, paths: Trellis<E>, moves: [Moves<E>]) -> Placement? {
  row = try paths.level_of(link.source)
  leap = (paths.level_of(link.target) else panic("no link leads to an entry")) - row - 1
  edge = paths.edges[link.source]
  tile = moves[row].tiles.find_where(mask => {
    not edge.overlaps(mask)
      and edge.after(mask).skip(leap) == paths.edges[link.target]
      and edge.after(mask).covered_run() >= leap
  })

  Placement { row, tile: tile else panic("a link was made by placing a tile") }
}

// Lays groups of these sizes end to end, and returns the group that has a number and its place
// there.
fn locate(sizes: [Nat], take number: Nat) -> (Int, Nat)? {
  // No two numbers get the same place, and each number below the total gets one.
  claim if result is some((group, place)) {
    0 <= group < sizes.size
      and place.value() < sizes[group].value()
      and (old number).value() == sizes[..group].sum(size => size.value()) + place.value()
  }

  claim if (old number).value() < sizes.sum(size => size.value()) { result is not none }

  var rest = number
  for group, size in sizes { rest = rest.checked_sub(size) else return (group, rest) }

  none
}

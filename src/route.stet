// Follows one way to reach an edge back across a column.
import big { Nat }
import masks
import parallel
import ./counts { Counts }
import ./edge { Edge, word_bits }
import ./lookahead { Lookahead, lanes }
import ./shapes { Side }
import ./trellis { Link, Moves, Node, Trellis }

// One of the ways to reach any of some edges. The ways are numbered from 0.
//
// The edges are sorted, and differ only in their tallies, so with no limits there's just one. They
// are those that meet the limits together with the tiles that have been retraced. Keeping them
// together makes the order of the ways depend on their tiles alone.
pub data Route<E: Edge> { edges: List<E>, number: Nat }

// The position of a tile in the moves of a row.
pub data Placement { row: Size, tile: Size }

// Moves a route back from the end of a column to one of its entries, and returns what it places
// there, from the top down. `count_of` gives the number of ways to reach the entry at a position.
// If the moves fold, so did those before them, and an entry stands for its image too.
//
// The ways to reach the edges are those through their first branch, then those through their
// second, and so on. So each number picks one branch, and one of the ways to reach its sources.
pub fn Route.retrace<E: Edge>(
  edit self,
  entries: [E],
  count_of: pure fn(Int) -> Nat,
  moves: [Moves<E>],
) -> List<Placement> {
  toward = moves_toward(@edges[0], moves)
  starts = starts_toward(@edges[0], entries, moves, toward)
  paths = Trellis.of(starts.map(start => start.edge), toward)
  var exits = List<Node>()
  for node in paths.first_exit()..paths.edges.size {
    if is_in_sorted(paths.edges[node], @edges) { exits.push(Node(node)) }
  }

  if exits.size != @edges.size { panic("a route's edges can be reached") }
  links = trellis.links_toward(exits, paths.links, paths.edges.size)
  ways = Ways(links, starts.size, paths.edges.size, entry => {
    count = count_of(starts[entry].position)
    if starts[entry].is_shared { counts.half(count) } else { count }
  })

  var walk = Maze { paths, links, moves, ways }.walk(exits, replace(edit @number, Nat.zero()))
  @edges.clear()
  for entry in walk.entries { @edges.push(paths.edges[entry]) }
  @edges.sort()
  @number = take walk.number
  walk.placements.reverse()
  take walk.placements
}

fn is_in_sorted<T: Ordered + Equal>(wanted: T, sorted: [T]) -> Bool {
  at = sorted.partition_point(item => item < wanted)
  at < sorted.size and sorted[at] == wanted
}

// The links that lead to some exits, and the number of ways to reach each of their nodes.
data Maze<E: Edge> { paths: read Trellis<E>, links: [Link], moves: [Moves<E>], ways: Ways }

// A way back to some entries, from the bottom up, and the number of a way to reach those.
data Walk { placements: List<Placement>, entries: List<Node>, number: Nat }

// One way back from some nodes. Only one that leads to entries has no tile. The sources are sorted.
data Branch { sources: List<Node>, placed: Placement? }

fn Maze.walk<E: Edge>(self, exits: [Node], take number: Nat) -> Walk {
  // The tiles that it places decide where it ends, and how much it takes off the number.
  claim (old number).value() - result.number.value() == @end_of(exits, result.placements).skipped
  claim result.entries == @end_of(exits, result.placements).nodes

  var nodes = exits.list(), placements = List<Placement>(), rest = number
  loop {
    invariant nodes == @follow(exits, placements).nodes
    invariant (old number).value() - rest.value() == @follow(exits, placements).skipped

    (branch, place) = @choose(nodes, rest)
    (nodes, rest) = (branch.sources, place)
    placements.push(branch.placed else return Walk { placements, entries: nodes, number: rest })
  }
}

// Where some tiles lead back to, and how many of the ways to the exits come before those with them.
spec data Reached { nodes: List<Node>, skipped: Int }

spec fn Maze.end_of<E: Edge>(self, exits: [Node], placements: [Placement]) -> Reached {
  @step(@follow(exits, placements), none)
}

spec fn Maze.follow<E: Edge>(self, exits: [Node], placements: [Placement]) -> Reached {
  last = placements.last() else return Reached { nodes: exits, skipped: 0 }
  @step(@follow(exits, placements[..placements.size - 1]), last)
}

spec fn Maze.step<E: Edge>(self, from: Reached, placed: Placement?) -> Reached {
  if from.nodes.size > Size.max_items() { return from }  // No real list is this long.
  branches = @branches(from.nodes)
  at = branches.find_where(branch => branch.placed == placed) else return from
  Reached {
    nodes: branches[at].sources,
    skipped: from.skipped + branches[..at].sum(branch => @ways.value(branch.sources)),
  }
}

// Two numbers for the same exits place different tiles in a column, or go on as two numbers for the
// same entries.
pub proof fn numbers_stay_apart<E: Edge>(maze: Maze<E>, exits: [Node], a: Nat, b: Nat) {
  require a.value() != b.value()
  claim if maze.walk(exits, a) returns first and maze.walk(exits, b) returns second {
    first.placements != second.placements
      or (first.entries == second.entries and first.number.value() != second.number.value())
  }
}

// Returns the branch that has a number, and its place among the ways to reach that branch's
// sources.
fn Maze.choose<E: Edge>(self, nodes: [Node], take number: Nat) -> (Branch, Nat) {
  claim @step(Reached { nodes, skipped: 0 }, result.0.placed)
    == Reached { nodes: result.0.sources, skipped: (old number).value() - result.1.value() }

  var branches = @branches(nodes)
  if branches.size == 1 { return (branches.remove(0), number) }

  sizes = branches.map(branch => @ways.of(branch.sources))
  (chosen, place) = locate(sizes, number) else panic("a route's number is below its edge's count")
  if branches.find_where(branch => branch.placed == branches[chosen].placed) != chosen {
    panic("a tile has only one branch")
  }

  prove every count in 0..=sizes.size {
    sizes[..count].sum(size => size.value())
      == branches[..count].sum(branch => @ways.value(branch.sources))
  }

  (branches[chosen], place)
}

// Their order gives each tiling its number: the lowest row first, and last of all no tile.
fn Maze.branches<E: Edge>(self, nodes: [Node]) -> List<Branch> {
  level = @paths.level_of(nodes[0]) else panic("it isn't an entry")
  (first, end) = (@paths.starts[level], @paths.starts.get(level + 1) else @paths.edges.size)
  links_to_level = @links[
    @links.partition_point(link => link.target < first)..@links.partition_point(
      link => link.target < end
    )
  ]
  var found = List<Branch>()
  for link in links_to_level {
    if not is_in_sorted(link.target, nodes) { continue }
    placed = placement(link, @paths, @moves)
    if edit found.first_where(other => other.placed == placed) is some(branch) {
      branch.sources.push(link.source)
    } else {
      found.push(Branch { sources: [link.source], placed })
    }
  }

  for edit branch in found { branch.sources.sort() }
  found.sort_by(branch => if branch.placed is some(at) { (-at.row, at.tile) } else { (1, 0) })
  found
}

// An entry, or its image, and the position of its count. If two images share that, each has half.
data Start<E: Edge> { edge: E, position: Int, is_shared: Bool = false }

// `toward` has the moves that may lead to the exit.
fn starts_toward<E: Edge>(
  exit: E,
  entries: [E],
  moves: [Moves<E>],
  toward: [Moves<E>],
) -> List<Start<E>> {
  var starts = entries_toward(exit, entries, toward)
    .map(position => Start { edge: entries[position], position })
  width = moves[moves.size - 1].fold_width else return starts

  for edit start in starts { start.is_shared = start.edge != start.edge.flipped(width) }
  image = exit.flipped(width)
  for position in entries_toward(image, entries, moves_toward(image, moves)) {
    edge = entries[position].flipped(width)
    if edge != entries[position] { starts.push(Start { edge, position, is_shared: true }) }
  }

  starts
}

// Narrows the moves to those that may lead to the exit.
fn moves_toward<E: Edge>(exit: E, moves: [Moves<E>]) -> List<Moves<E>> {
  width = moves.size
  var narrowed = List.filled_by(width, row => Moves {
    tiles: moves[row].tiles.filter(tile => tile.skip(width - row).is_within(exit)),
  })

  for row in 0..width {
    narrowed[row].lookahead = lookahead_toward(exit, narrowed[row + 1..])
  }

  narrowed
}

// Returns the positions of all the entries that lead to the exit, and of few others.
fn entries_toward<E: Edge>(exit: E, entries: [E], moves: [Moves<E>]) -> List<Int> {
  width = moves.size
  var largest = 0
  for at_row in moves {
    for tile in at_row.tiles { largest = max(largest, tile.area()) }
  }

  ahead = lookahead_toward(exit, moves)
  var positions = List<Int>(), words = [u64(0); lanes]
  for block in entries_within(exit, entries, width, u32(largest)).chunks(lanes) {
    for k, position in block { words[k] = entries[position].nearest() }
    hopeful = ahead.hopeful(words)
    for k, position in block {
      if (hopeful >> k) & 1 == 1 { positions.push(position) }
    }
  }

  positions
}

simd fn entries_within<E: Edge>(exit: E, entries: [E], width: Side, tile_area: u32) -> List<Int> {
  var positions = List<Int>()
  for start in 0..entries.size / lanes * lanes by lanes {
    block = entries[start..start + lanes]
    var found = masks.bitmask_x64(k => may_grow_into(block[k], exit, width, tile_area))
    while found != 0 {
      positions.push(start + masks.first_set_bit(found))
      found = masks.clear_first_set_bit(found)
    }
  }

  for position in entries.size / lanes * lanes..entries.size {
    if may_grow_into(entries[position], exit, width, tile_area) { positions.push(position) }
  }

  positions
}

// The entry mustn't stick out past the exit, and needs enough open cells in the column to anchor
// the tiles that would make up the difference.
inline fn may_grow_into<E: Edge>(entry: E, exit: E, width: Side, tile_area: u32) -> Bool {
  beyond = entry.skip(width)
  open_cells = width - entry.area() + beyond.area()
  beyond.is_within(exit) & (entry.area() + open_cells * tile_area >= width + exit.area())
}

// The moves are for the rows that are left in the column.
fn lookahead_toward<E: Edge>(exit: E, moves: [Moves<E>]) -> Lookahead {
  var placements = List<u64>()
  for row, at_row in moves.first_items(word_bits) {
    for tile in at_row.tiles { placements.push(tile.nearest() >> row) }
  }

  outside = if moves.size < word_bits { ~exit.nearest() >> moves.size } else { 0 }
  :toward(~outside, placements)
}

// The number of ways to reach each node that some links touch.
type Ways { slots: List<u32>, counts: Counts }

spec fn Ways.value(self, nodes: [Node]) -> Int {
  nodes.sum(node => @counts.value(@slots.get(node) else 0))
}

fn Ways.of(self, nodes: [Node]) -> Nat {
  claim result.value() == @value(nodes)

  var total = @counts.get(@slots[nodes[0]])
  for at in 1..nodes.size { total = total.add(@counts.get(@slots[nodes[at]])) }

  total
}

fn Ways.new(
  links: [Link],
  entry_count: Size,
  node_count: Size,
  count_of: pure fn(Int) -> Nat,
) -> Ways {
  var slots = List.filled(node_count, u32(0)), sources = List.filled(node_count, u32(0))
  var entries = List<Node>()
  for link in links {
    sources[link.target] += 1
    if link.source >= entry_count { continue }
    slots[link.source] = u32(entries.size)
    entries.push(link.source)
  }

  // A node with one link shares its source's slot. A sum never gets slot 0, which is an entry's.
  var slot_count = u32(entries.size), additions = List<Link>()
  for link in links {
    if sources[link.target] == 1 {
      slots[link.target] = slots[link.source]
      continue
    }

    if slots[link.target] == 0 {
      slots[link.target] = replace(edit slot_count, slot_count + 1)
    }

    additions.push(Link { source: slots[link.source], target: slots[link.target] })
  }

  var counts = Counts(parallel.map(entries, entry => count_of(entry)))
  counts.follow(additions, slot_count)
  Ways { slots, counts }
}

// Returns none for a link from an entry.
fn placement<E: Edge>(link: Link, paths: Trellis<E>, moves: [Moves<E>]) -> Placement? {
  row = try paths.level_of(link.source)
  leap = (paths.level_of(link.target) else panic("no link leads to an entry")) - row - 1
  edge = paths.edges[link.source]
  tile = moves[row].tiles.find_where(mask => {
    not edge.overlaps(mask)
      and edge.after(mask).skip(leap) == paths.edges[link.target]
      and edge.after(mask).covered_run() >= leap
  })

  Placement { row, tile: tile else panic("a link was made by placing a tile") }
}

// Lays groups of these sizes end to end, and returns the group that has a number and its place
// there.
fn locate(sizes: [Nat], take number: Nat) -> (Int, Nat)? {
  // No two numbers get the same place, and each number below the total gets one.
  claim if result is some((group, place)) {
    0 <= group < sizes.size
      and place.value() < sizes[group].value()
      and (old number).value() == sizes[..group].sum(size => size.value()) + place.value()
  }

  claim if (old number).value() < sizes.sum(size => size.value()) { result is not none }

  var rest = number
  for group, size in sizes { rest = rest.checked_sub(size) else return (group, rest) }

  none
}

// Follows one way to reach an edge back across a column.
import big { Nat }
import ./edge { Edge, word_bits }
import ./lookahead { Lookahead, lanes }
import ./trellis { Link, Moves, Node, Trellis }

// One of the ways to reach an edge. The ways are numbered from 0.
pub data Route<E: Edge> { edge: E, number: Nat }

// The position of a tile in the moves of a row.
pub data Placement { row: Size, tile: Size }

// Moves a route back from the end of a column to one of its entries, and returns what it places
// there, from the top down. `count_of` gives the number of ways to reach the entry at a position.
//
// The ways to reach an edge are those through its first source, then those through its second, and
// so on. So each number picks one source, and one of the ways to reach that.
pub fn Route.retrace<E: Edge>(
  edit self,
  entries: [E],
  count_of: fn(Int) -> Nat,
  moves: [Moves<E>],
) -> List<Placement> {
  (paths, positions) = trellis_toward(@edge, entries, moves)
  var node = paths.exits.first_where(exit => paths.edges[exit] == @edge)
    else panic("a route's edge can be reached")
  links = trellis.links_toward([node], paths.links, paths.edges.size)
  counts = count_ways(links, positions.size, entry => count_of(positions[entry]))

  var placements = List<Placement>()
  while node >= positions.size {
    var sources = links.filter_map(link => {
      if link.target == node { (link.source, placement(link, paths, moves)) } else { none }
    })

    // This order gives each tiling its number: the lowest row first, and last of all no tile.
    sources.sort_by(((_, placed)) => if placed is some(at) { (-at.row, at.tile) } else { (1, 0) })
    (chosen, number) = locate(sources.map(((source, _)) => counts.of(source)), @number) else {
      panic("a route's number is below its edge's count")
    }

    @number = number
    node = sources[chosen].0
    if sources[chosen].1 is some(placed) { placements.push(placed) }
  }

  @edge = paths.edges[node]
  placements.reversed()
}

// Builds a trellis that has every path to the exit, and few others. Also returns the positions of
// the entries that it kept.
fn trellis_toward<E: Edge>(exit: E, entries: [E], moves: [Moves<E>]) -> (Trellis<E>, List<Int>) {
  width = moves.size
  tiles = List.filled_by(
    width,
    row => moves[row].tiles.filter(tile => tile.skip(width - row).is_within(exit)),
  )
  largest = tiles.flatten().map(tile => tile.area()).max() else 0
  ahead = lookahead_toward(exit, tiles)

  var positions = List<Int>(), words = [u64(0); lanes]
  for block in entries_within(exit, entries, width, largest).chunks(lanes) {
    for k, position in block { words[k] = entries[position].nearest() }
    hopeful = ahead.hopeful(words)
    for k, position in block {
      if (hopeful >> k) & 1 == 1 { positions.push(position) }
    }
  }

  narrowed = List.filled_by(width, row => Moves {
    tiles: tiles[row],
    lookahead: lookahead_toward(exit, tiles[row + 1..]),
  })

  (Trellis.of(positions.map(position => entries[position]), narrowed), positions)
}

// Returns the positions of the entries that don't stick out past the exit, and have enough open
// cells in the column to anchor the tiles that would make up the difference.
simd fn entries_within<E: Edge>(exit: E, entries: [E], width: Size, tile_area: Size) -> List<Int> {
  goal_area = width + exit.area()
  var positions = List<Int>()
  for position, entry in entries {
    beyond = entry.skip(width)
    open_cells = width - entry.area() + beyond.area()
    if beyond.is_within(exit) & (entry.area() + open_cells * tile_area >= goal_area) {
      positions.push(position)
    }
  }

  positions
}

// `tiles` has a list for each row that's left in the column.
fn lookahead_toward<E: Edge>(exit: E, tiles: [List<E>]) -> Lookahead {
  var placements = List<u64>()
  for row, anchored in tiles.first_items(word_bits) {
    for tile in anchored { placements.push(tile.nearest() >> row) }
  }

  outside = if tiles.size < word_bits { ~exit.nearest() >> tiles.size } else { 0 }
  :toward(~outside, placements)
}

// The number of ways to reach each of some nodes.
type Ways { by_node: Map<Node, Nat> }

fn Ways.of(self, node: Node) -> read Nat { @by_node.get(node) else panic("it was counted") }

fn count_ways(links: [Link], entry_count: Size, count_of: fn(Int) -> Nat) -> Ways {
  var ways = Ways { by_node: Map() }
  for link in links {
    if link.source < entry_count { ways.by_node[link.source] = count_of(link.source) }
    more = ways.of(link.source)
    sum = if ways.by_node.get(link.target) is some(earlier) { earlier.add(more) } else { copy more }
    ways.by_node[link.target] = sum
  }

  ways
}

// Returns none for a link from an entry.
fn placement<E: Edge>(link: Link, paths: Trellis<E>, moves: [Moves<E>]) -> Placement? {
  row = try paths.level_of(link.source)
  leap = (try paths.level_of(link.target)) - row - 1
  edge = paths.edges[link.source]
  tile = moves[row].tiles.find_where(mask => {
    not edge.overlaps(mask)
      and edge.after(mask).skip(leap) == paths.edges[link.target]
      and edge.after(mask).covered_run() >= leap
  })

  Placement { row, tile: tile else panic("a link was made by placing a tile") }
}

// Lays groups of these sizes end to end, and returns the group that has a number and its place
// there.
fn locate(sizes: [Nat], number: Nat) -> (Int, Nat)? {
  // No two numbers get the same place, and each number below the total gets one.
  claim if result is some((group, place)) {
    0 <= group < sizes.size
      and place.value() < sizes[group].value()
      and number.value() == sizes[..group].sum(size => size.value()) + place.value()
  }

  claim if number.value() < sizes.sum(size => size.value()) { result is not none }

  var rest = number
  for group, size in sizes { rest = rest.checked_sub(size) else return (group, rest) }

  none
}

type CellCount = Int where 0 <= it <= 4

// Returns the number of ways to reach each edge, one cell at a time.
fn plain_ways(entries: [u64], tiles: [u64], cells: Int) -> Map<u64, Int> {
  var ways = Map<u64, Int>()
  for entry in entries { ways.increment(entry) }
  for _ in 0..cells {
    var next = Map<u64, Int>()
    for edge, count in ways {
      for tile in if edge >> 63 == 1 { [u64(0)].list() } else { tiles.list() } {
        if (edge & tile) == 0 { next.get_or_insert((edge | tile) <<% 1, 0) += count }
      }
    }

    ways = next
  }

  ways
}

fn expect_plain_ways(entries: [u64], tiles: [u64], cells: Int) {
  trellis = Trellis.of(entries, List.filled(cells, Moves { tiles: tiles.list() }))
  var paths = List.filled_by(trellis.edges.size, node => Int(node < entries.size))
  for link in trellis.links { paths[link.target] += paths[link.source] }

  expected = plain_ways(entries, tiles, cells)
  exits = List.filled_by(trellis.edges.size - trellis.first_exit(), i => trellis.first_exit() + i)
  expect exits.size == expected.size
  expect Map.of(exits, node => (trellis.edges[node], paths[node])) == expected
}

// The masks only have a few bits, so that many edges merge.
test "a trellis merges as a Map would" (
  edge_bits: List<u8>,
  tile_bits: List<u8>,
  cells: CellCount,
) {
  tiles = Set.of(tile_bits.map(bits => u64(bits % 16 + 16) << 59)).keys()
  expect_plain_ways(edge_bits.map(bits => u64(bits % 32) << 59), tiles, cells)
}

test "a level can have more edges than a vector has lanes" {
  entries = List.filled_by(each(63, 64, 65, 1000), i => u64(i) << 54)
  expect_plain_ways(entries, [0b11 << 62, 0b101 << 61, 0b1000_0000_01 << 54], 5)
}

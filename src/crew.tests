import ./counts { Counts }

type PartSize = Int where 1 <= it <= 80
type RowCount = Int where 1 <= it <= 4

// The masks only have a few bits, so that many edges merge. The counts are of several lengths.
test "a layer merges as a Map would, however it's divided" (
  edge_bits: List<u8>,
  tile_bits: List<u8>,
  rows: RowCount,
  part_size: PartSize,
) {
  edges = edge_bits.map(bits => u64(bits) << 56)
  values = edge_bits.map(bits => Nat.from_u64(3).pow(bits))
  tiles = Set.of(tile_bits.map(bits => u64(bits % 16 + 16) << 59)).keys()

  var expected = List.filled_by(edges.size, i => (edges[i], values[i]))
  for _ in 0..rows {
    var next = Map<u64, Nat>()
    for (edge, count) in expected {
      for tile in if edge >> 63 == 1 { [u64(0)].list() } else { tiles } {
        if (edge & tile) != 0 { continue }
        edit sum = next.get_or_insert((edge | tile) <<% 1, Nat.zero())
        sum = sum.add(count)
      }
    }

    expected = next.map((edge, count) => (edge, copy count)).sorted_by(((edge, _)) => edge)
  }

  var layer = Layer(Batch { edges, counts: Counts(values) })
  var crew = Crew.new<u64>(3, part_size)
  crew.cross(edit layer, List.filled(rows, Moves { tiles }))
  found = crew.merged(layer)
  listed = List.filled_by(found.edges.size, i => (found.edges[i], found.counts.get(i)))
  expect listed.sorted_by(((edge, _)) => edge) == expected
}

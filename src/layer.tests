type PartSize = Int where 1 <= it <= 80

// The masks only have a few bits, so that many edges merge.
test "a step merges as a Map would, however it's divided" (
  edge_bits: List<u8>,
  tile_bits: List<u8>,
  part_size: PartSize,
) {
  edges = Set.of(edge_bits.map(bits => u64(bits % 32) << 59)).keys().sorted()
  tiles = Set.of(tile_bits.map(bits => u64(bits % 16 + 16) << 59)).keys()

  var expected = Map<u64, List<Slot>>()
  for i, edge in edges {
    for tile in if edge >> 63 == 1 { [u64(0)].list() } else { tiles } {
      if (edge & tile) == 0 {
        expected.get_or_insert((edge | tile) <<% 1, []).push(Slot(i))
      }
    }
  }

  layer = Layer { edges, slots: List.filled_by(edges.size, i => Slot(i)) }
  step = layer.step(Moves { tiles }, 100, part_size)
  expect step.layer.edges == expected.keys().sorted()
  for i, slot in step.layer.slots {
    sources = if slot < 100 { [slot].list() } else { step.sums.terms_of(slot - 100).sorted() }
    expect expected.get(step.layer.edges[i]) == sources
  }
}

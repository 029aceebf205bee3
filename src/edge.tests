// These distances are at the ends of words, and close enough to overlap.
table Distance | cells: Int {
  here         | 0
  next         | 1
  second       | 2
  late         | 62
  last         | 63
  over         | 64
  beyond       | 65
  far          | 128
  last_near    | 255
  first_far    | 256
  farthest     | 320
}

// Compares an edge's operations with the same ones on lists of distances.
fn check_edge<E: Edge>(span: Int, edge_cells: [Distance], tile_cells: [Distance]) {
  covered = edge_cells.map(d => d.cells).filter(d => d < span)
  placed = tile_cells.map(d => d.cells).filter(d => d < span)
  edge = E.covering(covered, span)
  tile = E.covering(placed, span)

  expect edge.overlaps(tile) == covered.any(d => placed.has(d))
  expect edge.is_within(tile) == covered.all(d => placed.has(d))
  expect edge.area() == Set.of(covered).size
  expect List.filled_by(span + 1, d => covered.has(d)).find(false) == edge.covered_run()
  for leap in Distance.all.map(d => d.cells) {
    expect edge.skip(leap) == E.covering(covered.filter(d => d >= leap).map(d => d - leap), span)
  }

  for width in [1, 3, 5, 21, 64] {
    if covered.any(d => d >= span / width * width) { continue }
    expect edge.flipped(width)
      == E.covering(covered.map(d => d + width - 1 - 2 * (d % width)), span)
  }

  if not edge.overlaps(tile) {
    ahead = (covered + placed).filter(d => d > 0).map(d => d - 1)
    expect edge.after(tile) == E.covering(ahead, span)
  }
}

test "both kinds of edge act like a set of cells" (edge: List<Distance>, tile: List<Distance>) {
  check_edge<u64>(64, edge, tile)
  check_edge<WideEdge>(each(3, 64, 65, 129, 257, 384), edge, tile)
}

test "folding many words at once is the same as flipping each" (seed: u64, width: Rows) {
  spare = word_bits % width
  var edges = List.filled_by(70, i => mix(mix(seed +% u64(i))) >> spare << spare)
  expected = edges.map(edge => max(edge, edge.flipped(width)))
  u64.fold_all(edit edges, width)
  expect edges == expected
}

test "a wide edge flips each of its columns, whatever their height" (seed: u64) {
  (width, span) = (each(1..=64), each(256, 300, 384))
  covered =
    List.filled_by(span / width * width, d => d).filter(d => mix(mix(seed +% u64(d))) >= top_bit)
  expect WideEdge.covering(covered, span).flipped(width)
    == WideEdge.covering(covered.map(d => d + width - 1 - 2 * (d % width)), span)
}

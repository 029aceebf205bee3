// Why multiplying each band by each other one gives the products of the whole counts.
part of bands

spec data Join { left: Bands, start: Int, right: Bands, other_start: Int }

// What one pair of bands adds to the product at one place.
spec fn Join.term(self, pair: Int, at: Int) -> Int {
  across = @right.tables.size
  if across == 0 { return 0 }
  @left.share(pair / across, @start + at) * @right.share(pair % across, @other_start + at)
}

spec fn Join.by_pair(self, pair: Int, size: Int) -> Int {
  range_list(0, size).sum(at => @term(pair, at))
}

spec fn Join.by_place(self, at: Int, pairs: Int) -> Int {
  range_list(0, pairs).sum(pair => @term(pair, at))
}

proof fn shifts_add_up(join: Join, pair: Int, xs: [u64], ys: [u64], size: Int) {
  require join.right.tables.size > 0, pair >= 0, join.left.limb_bits == join.right.limb_bits

  spec i = pair / join.right.tables.size
  spec j = pair % join.right.tables.size
  spec bits = join.left.limb_bits

  require 0 <= size <= xs.size, xs.size == ys.size
  require every at in 0..xs.size {
    join.left.share(i, join.start + at) == xs[at] * big.power(2, i * bits)
      and join.right.share(j, join.other_start + at) == ys[at] * big.power(2, j * bits)
  }

  decreases size

  claim join.by_pair(pair, size) == products(xs, ys, size) * big.power(2, (i + j) * bits)

  if size > 0 {
    shifts_add_up(join, pair, xs, ys, size - 1)
    big.exponents_add(2, i * bits, j * bits)
    prove join.term(pair, size - 1) == xs[size - 1] * ys[size - 1] * big.power(2, (i + j) * bits)
  }
}

// The pairs so far have all of the left's first i bands, and the next one with j of the right's.
proof fn pairs_multiply(join: Join, at: Int, i: Int, j: Int) {
  spec across = join.right.tables.size

  require i >= 0, 0 <= j <= across
  decreases (i, j)

  claim join.by_place(at, i * across + j)
    == join.left.shares(i, join.start + at) * join.right.value(join.other_start + at)
      + join.left.share(i, join.start + at) * join.right.shares(j, join.other_start + at)

  if j > 0 {
    pairs_multiply(join, at, i, j - 1)
    prove join.by_place(at, i * across + j)
      == join.by_place(at, i * across + j - 1) + join.term(i * across + j - 1, at)
  } else if i > 0 {
    pairs_multiply(join, at, i - 1, across)
  }
}

proof fn pairs_add_up(join: Join, size: Int, parts: [Nat]) {
  require parts.size == join.left.tables.size * join.right.tables.size
  require every pair in 0..parts.size { parts[pair].value() == join.by_pair(pair, size) }
  claim parts.sum(part => part.value()) == range_list(0, size)
    .sum(at => join.left.value(join.start + at) * join.right.value(join.other_start + at))

  prove parts.sum(part => part.value())
    == range_list(0, parts.size).sum(pair => join.by_pair(pair, size))

  sum_by_rows_or_columns(
    range_list(0, parts.size),
    range_list(0, size),
    (pair, at) => join.term(pair, at),
    pair => join.by_pair(pair, size),
    at => join.by_place(at, parts.size),
  )
  prove every at in 0..size {
    join.by_place(at, parts.size)
      == join.left.value(join.start + at) * join.right.value(join.other_start + at)
  } by {
    pairs_multiply(join, at, join.left.tables.size, 0)
  }
}

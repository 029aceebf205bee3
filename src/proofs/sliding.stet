// Why Karatsuba's three products give the plain sums.
part of sliding

spec fn third_size(size: Int, third: Int) -> Int {
  if third < 2 { (size + 1) / 2 } else { size / 2 }
}

spec fn third_weight(weights: [Integer], third: Int, j: Int) -> Int {
  match third {
    0 => item(weights, 2 * j) + item(weights, 2 * j + 1)
    1 => item(weights, 2 * j)
    else => item(weights, 2 * j + 1)
  }
}

spec fn third_value(values: [Integer], third: Int, i: Int) -> Int {
  match third {
    0 => item(values, 2 * i + 1)
    1 => item(values, 2 * i) - item(values, 2 * i + 1)
    else => item(values, 2 * i + 2) - item(values, 2 * i + 1)
  }
}

spec fn third_sum(weights: [Integer], values: [Integer], third: Int, at: Int, count: Int) -> Int {
  decreases count

  if count <= 0 { return 0 }
  third_sum(weights, values, third, at, count - 1)
    + third_weight(weights, third, count - 1) * third_value(values, third, at + count - 1)
}

proof fn is_third_sum(
  half_weights: [Integer],
  half_values: [Integer],
  weights: [Integer],
  values: [Integer],
  third: Int,
  at: Int,
  count: Int,
) {
  require at >= 0, count <= half_weights.size, at + count <= half_values.size
  require every j in 0..half_weights.size {
    item(half_weights, j) == third_weight(weights, third, j)
  }

  require every i in 0..half_values.size { item(half_values, i) == third_value(values, third, i) }
  decreases count
  claim weighted(half_weights, half_values, at, count)
    == third_sum(weights, values, third, at, count)

  if count > 0 {
    is_third_sum(half_weights, half_values, weights, values, third, at, count - 1)
  }
}

// The first product and the second make the sum at an even place, and the first and the third make
// the next.
proof fn thirds_add_up(weights: [Integer], values: [Integer], at: Int, count: Int) {
  require count >= 0, count % 2 == 0 or count == weights.size
  decreases count

  spec shared = third_sum(weights, values, 0, at, (count + 1) / 2)
  claim weighted(weights, values, 2 * at, count)
    == shared + third_sum(weights, values, 1, at, (count + 1) / 2)
  claim weighted(weights, values, 2 * at + 1, count)
    == shared + third_sum(weights, values, 2, at, count / 2)

  if count > 0 { thirds_add_up(weights, values, at, (count - 1) / 2 * 2) }
}

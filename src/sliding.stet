// Slides a list of weights along a list of big numbers, with far fewer products than the plain way.
part proofs/sliding

import big { Integer }
import parallel

// The sum of `weights[j] * values[at + j]` over the first `count` weights.
pub spec fn weighted(weights: [Integer], values: [Integer], at: Int, count: Int) -> Int {
  decreases count

  if count <= 0 { return 0 }
  weighted(weights, values, at, count - 1) + item(weights, count - 1) * item(values, at + count - 1)
}

pub spec fn item(numbers: [Integer], at: Int) -> Int {
  if 0 <= at < numbers.size { numbers[at].value() } else { 0 }
}

// Returns the sum of `weights[j] * values[i + j]`, for each i at which all the weights have a
// value.
//
// This is Karatsuba's trick. The sums at even and odd places take four products of half the size,
// of which two can be made the same by paying with additions.
pub fn sums(weights: [Integer], values: [Integer]) -> List<Integer> {
  require weights.size > 0
  claim result.size == max(values.size - weights.size + 1, 0)
  claim every i in 0..result.size {
    result[i].value() == weighted(weights, values, i, weights.size)
  }

  count = values.size - weights.size + 1
  if weights.size < 4 or count < 4 { return plain_sums(weights, values) }

  pairs = count / 2
  thirds = parallel.filled_by(3, third => third_sums(weights, values, third, pairs))
  prove every i in 0..pairs {
    thirds[0][i].value() + thirds[1][i].value() == weighted(weights, values, 2 * i, weights.size)
      and thirds[0][i].value() + thirds[2][i].value()
        == weighted(weights, values, 2 * i + 1, weights.size)
  } by {
    thirds_add_up(weights, values, i, weights.size)
  }

  paired = List.filled_by(2 * pairs, i => thirds[0][i / 2].add(thirds[1 + i % 2][i / 2]))

  paired + plain_sums(weights, values, 2 * pairs)
}

// Returns one of the three products, at the first `pairs` places.
fn third_sums(weights: [Integer], values: [Integer], third: Int, pairs: Size) -> List<Integer> {
  require 0 <= third < 3, weights.size >= 2, pairs > 0, 2 * pairs <= values.size - weights.size + 1
  claim result.size == pairs
  claim every i in 0..pairs {
    result[i].value() == third_sum(weights, values, third, i, third_size(weights.size, third))
  }

  size = (weights.size + Int(third < 2)) / 2
  half_weights = List.filled_by(size, j => match third {
    0 if 2 * j + 1 < weights.size => weights[2 * j].add(weights[2 * j + 1])
    0 | 1 => weights[2 * j]
    else => weights[2 * j + 1]
  })

  half_values = List.filled_by(pairs + size - 1, i => match third {
    0 => values[2 * i + 1]
    1 => values[2 * i].sub(values[2 * i + 1])
    else => values[2 * i + 2].sub(values[2 * i + 1])
  })

  prove every i in 0..pairs {
    weighted(half_weights, half_values, i, size) == third_sum(weights, values, third, i, size)
  } by {
    is_third_sum(half_weights, half_values, weights, values, third, i, size)
  }

  sums(half_weights, half_values)
}

// Returns the sums from the one at `first` on.
fn plain_sums(weights: [Integer], values: [Integer], first: Size = 0) -> List<Integer> {
  require weights.size > 0
  claim result.size == max(values.size - weights.size + 1 - first, 0)
  claim every i in 0..result.size {
    result[i].value() == weighted(weights, values, first + i, weights.size)
  }

  List.filled_by(
    max(values.size - weights.size + 1 - first, 0),
    i => plain_sum(weights, values, first + i),
  )
}

fn plain_sum(weights: [Integer], values: [Integer], at: Size) -> Integer {
  require 0 < weights.size <= values.size - at
  claim result.value() == weighted(weights, values, at, weights.size)

  var sum = weights[0].mul(values[at])
  for j in 1..weights.size { sum = sum.add(weights[j].mul(values[at + j])) }

  sum
}

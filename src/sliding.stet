// Slides a list of weights along a list of big numbers, with far fewer products than the plain way.
import big { Integer }
import parallel

// Returns the sum of `weights[j] * values[i + j]`, for each i at which all the weights have a
// value.
//
// This is Karatsuba's trick. The sums at even and odd places take four products of half the size,
// of which two can be made the same by paying with additions.
pub fn sums(weights: [Integer], values: [Integer]) -> List<Integer> {
  require weights.size > 0
  tested claim same as plain_sums

  count = values.size - weights.size + 1
  if weights.size < 4 or count < 4 { return plain_sums(weights, values) }

  (evens, odds) = (weights.size.ceil_div(2), weights.size / 2)
  pairs = count / 2
  thirds = parallel.filled_by(3, third => match third {
    0 => sums(
      List.filled_by(evens, j => if j < odds {
        weights[2 * j].add(weights[2 * j + 1])
      } else {
        weights[2 * j]
      }),
      List.filled_by(pairs + evens - 1, i => values[2 * i + 1]),
    )
    1 => sums(
      List.filled_by(evens, j => weights[2 * j]),
      List.filled_by(pairs + evens - 1, i => values[2 * i].sub(values[2 * i + 1])),
    )
    else => sums(
      List.filled_by(odds, j => weights[2 * j + 1]),
      List.filled_by(pairs + odds - 1, i => values[2 * i + 2].sub(values[2 * i + 1])),
    )
  })

  List.filled_by(2 * pairs, i => thirds[0][i / 2].add(thirds[1 + i % 2][i / 2]))
    + plain_sums(weights, values[2 * pairs..])
}

fn plain_sums(weights: [Integer], values: [Integer]) -> List<Integer> {
  require weights.size > 0

  List.filled_by(max(values.size - weights.size + 1, 0), i => {
    var sum = weights[0].mul(values[i])
    for j in 1..weights.size { sum = sum.add(weights[j].mul(values[i + j])) }
    sum
  })
}

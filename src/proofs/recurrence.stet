// Why sliding a recurrence's weights along the totals checks its terms.
part of recurrence

// What the terms whose lags are more than `least` steps add to the value at `at`.
spec fn lagged(terms: [Term], values: [Integer], step: Int, at: Int, least: Int) -> Int {
  require step > 0

  terms.sum(term => if term.lag / step > least {
    term.coefficient.value() * item(values, at - term.lag / step)
  } else {
    0
  })
}

proof fn one_more_lag(terms: [Term], values: [Integer], step: Int, at: Int, steps: Int) {
  require step > 0
  claim lagged(terms, values, step, at, steps - 1)
    == lagged(terms, values, step, at, steps)
      + coefficient_at(terms, step, steps) * item(values, at - steps)

  if terms.size > 0 {
    one_more_lag(terms[..terms.size - 1], values, step, at, steps)
  }
}

proof fn weights_gather_terms(
  terms: [Term],
  weights: [Integer],
  values: [Integer],
  step: Int,
  at: Int,
  count: Int,
) {
  require are_weights(weights, terms, step), 0 <= count <= weights.size
  decreases count
  claim weighted(weights, values, at - weights.size, count)
    == lagged(terms, values, step, at, weights.size - count)

  if count > 0 {
    weights_gather_terms(terms, weights, values, step, at, count - 1)
    one_more_lag(terms, values, step, at, weights.size - count + 1)
  }
}

proof fn weights_predict(
  terms: [Term],
  weights: [Integer],
  totals: [Nat],
  values: [Integer],
  first: Int,
  step: Int,
  at: Int,
) {
  require are_weights(weights, terms, step), 0 <= first < step, 0 <= at < values.size
  require any term in terms { term.lag == weights.size * step }
  require every i in 0..values.size {
    0 <= first + i * step < totals.size and values[i].value() == totals[first + i * step].value()
  }

  claim is_predicted(terms, totals, first + at * step) == is_weighted_sum(weights, values, at)

  n = first + at * step
  if at >= weights.size {
    weights_gather_terms(terms, weights, values, step, at, weights.size)
    prove every term in terms {
      1 <= term.lag <= n
        and term_value(term, totals, n)
          == term.coefficient.value() * item(values, at - term.lag / step)
    }
  }
}

// Proposes a recurrence for the totals, once it has predicted some that it wasn't shown.
part proofs/recurrence

import big { Integer, Nat }
import parallel
import ./fit
import ./sliding { item, weighted }

// `coefficient` times the total from `lag` lengths earlier.
pub data Term { lag: Size, coefficient: Integer }

// The total for each length from `holds_from` on is the sum of the terms. They were found without
// the totals from `first_predicted` on. Other modules can only get one from `propose`.
pub type Recurrence {
  pub readonly terms: List<Term>,
  pub readonly holds_from: Size,
  pub readonly first_predicted: Size,
}

// Zeros are too easy to predict, so they don't count toward this.
pub const nonzero_predictions = 5

// `totals[n]` is the total for length n. The search begins at the length `start`, and the
// recurrence has to predict at least `least_predicted` lengths in a row.
pub fn propose(totals: [Nat], start: Size, least_predicted: Int) -> Recurrence? {
  // It gives exactly the right total for each length that it's said to hold for.
  claim if result is some(found) {
    every n in found.holds_from..totals.size { is_predicted(found.terms, totals, n) }
  }

  // Those include all the totals that were held back, and enough of these aren't 0.
  claim if result is some(found) {
    found.holds_from <= found.first_predicted <= totals.size - least_predicted
      and totals[found.first_predicted..].count(total => total.value() != 0) >= 5
  }

  // The totals that were held back had no part in finding it.
  claim if result is some(found) {
    start <= found.first_predicted
      and find_terms(totals[start..found.first_predicted]) == found.terms
  }

  // It holds back no more than it must, and never turns down terms that predict those. That the
  // search finds terms where there are some is only tested.
  claim every cut in start..totals.size {
    if is_last_cut(totals, least_predicted, cut)
        and find_terms(totals[start..cut]) returns some(terms)
        and every n in cut..totals.size { is_predicted(terms, totals, n) } {
      result is some(found) and found.terms == terms and found.first_predicted == cut
    }
  }

  first_predicted = try first_held_back(totals, least_predicted)
  if first_predicted < start { return none }

  terms = try find_terms(totals[start..first_predicted])
  holds_from = holds_from(terms, totals)
  if holds_from > first_predicted { return none }
  Recurrence { terms, holds_from, first_predicted }
}

spec fn is_predicted(terms: [Term], totals: [Nat], n: Int) -> Bool {
  0 <= n < totals.size
    and (every term in terms { 1 <= term.lag <= n })
    and totals[n].value() == terms.sum(term => term_value(term, totals, n))
}

spec fn term_value(term: Term, totals: [Nat], n: Int) -> Int {
  if 0 <= n - term.lag < totals.size {
    term.coefficient.value() * totals[n - term.lag].value()
  } else {
    0
  }
}

// The totals from `cut` on are enough to hold back.
spec fn is_cut(totals: [Nat], least_count: Int, cut: Int) -> Bool {
  0 <= cut < totals.size
    and totals.size - cut >= least_count
    and totals[cut..].count(total => total.value() != 0) >= 5
}

spec fn is_last_cut(totals: [Nat], least_count: Int, cut: Int) -> Bool {
  is_cut(totals, least_count, cut)
    and every later in cut + 1..totals.size { not is_cut(totals, least_count, later) }
}

// Holds back as few totals as it may, which leaves the most to search in.
fn first_held_back(totals: [Nat], least_count: Int) -> Size? {
  claim if result is some(cut) {
    is_last_cut(totals, least_count, cut)
  } else {
    every cut in 0..totals.size { not is_cut(totals, least_count, cut) }
  }

  var nonzero = 0
  for n in reverse 0..totals.size {
    invariant nonzero == totals[n..].count(total => total.value() != 0)
    invariant every later in n..totals.size { not is_cut(totals, least_count, later) }

    if not totals[n].is_zero() { nonzero += 1 }
    if nonzero >= nonzero_predictions and totals.size - n >= least_count { return n }
  }

  none
}

// Often only every third length can be tiled, say. It then fits a recurrence to just those.
fn find_terms(totals: [Nat]) -> List<Term>? {
  first = try totals.find_where(total => not total.is_zero())
  var step = 0
  for n in first..totals.size {
    if not totals[n].is_zero() { step = step.gcd(n - first) }
  }

  if step == 0 { return none }

  values = List.filled_by((totals.size - first).ceil_div(step), i => totals[first + i * step])
  var terms = List<Term>()
  for i, coefficient in try fit.coefficients(values) {
    if not coefficient.is_zero() { terms.push(Term { lag: (i + 1) * step, coefficient }) }
  }

  terms
}

// Returns the length after the last one whose total the terms get wrong.
fn holds_from(terms: [Term], totals: [Nat]) -> Size {
  claim every n in result..totals.size { is_predicted(terms, totals, n) }
  claim result == 0 or (result <= totals.size and not is_predicted(terms, totals, result - 1))

  if right_lengths(terms, totals).find_last(false) is some(wrong) { wrong + 1 } else { 0 }
}

// Returns whether the terms give each total. If all the lags are multiples of some step, the totals
// that are a step apart make a sequence of their own.
fn right_lengths(terms: [Term], totals: [Nat]) -> List<Bool> {
  claim result.size == totals.size
  claim every n in 0..totals.size { result[n] == is_predicted(terms, totals, n) }

  longest = terms.map(term => term.lag).max() else return plain_right_lengths(terms, totals)
  if terms.size < 8 or longest >= totals.size or terms.any(term => term.lag == 0) {
    return plain_right_lengths(terms, totals)
  }

  step = common_step(terms)
  weights = weights_of(terms, step, longest / step)
  sequences = List.filled_by(step, first => right_in_sequence(terms, weights, totals, first, step))
  List.filled_by(totals.size, n => sequences[n % step][n / step])
}

fn common_step(terms: [Term]) -> Size {
  require terms.size > 0, every term in terms { term.lag > 0 }
  claim result > 0 and every term in terms { term.lag % result == 0 }

  var step = 0
  for at, term in terms {
    invariant step >= 0 and (at == 0) == (step == 0)
    invariant every earlier in terms[..at] { earlier.lag % step == 0 }

    step = step.gcd(term.lag)
  }

  step
}

// The coefficient for each lag of `order` steps or fewer, with the longest first.
spec fn are_weights(weights: [Integer], terms: [Term], step: Int) -> Bool {
  step > 0
    and (every term in terms {
      term.lag % step == 0 and 1 <= term.lag / step <= weights.size
    })
    and every j in 0..weights.size {
      item(weights, j) == coefficient_at(terms, step, weights.size - j)
    }
}

spec fn coefficient_at(terms: [Term], step: Int, steps: Int) -> Int {
  require step > 0

  terms.sum(term => if term.lag / step == steps { term.coefficient.value() } else { 0 })
}

fn weights_of(terms: [Term], step: Size, order: Size) -> List<Integer> {
  require step > 0
  proved require every term in terms { term.lag % step == 0 and 1 <= term.lag / step <= order }
  claim result.size == order and are_weights(result, terms, step)

  var weights = List.filled(order, Integer.from_int(0))
  for at, term in terms {
    invariant every j in 0..order {
      item(weights, j) == coefficient_at(terms[..at], step, order - j)
    }

    edit weight = weights[order - term.lag / step]
    weight = weight.add(term.coefficient)
  }

  weights
}

// Returns whether the terms give the total at `first`, and each one that's some steps later.
fn right_in_sequence(
  terms: [Term],
  weights: [Integer],
  totals: [Nat],
  first: Size,
  step: Size,
) -> List<Bool> {
  require first < step <= totals.size, weights.size > 0
  proved require are_weights(weights, terms, step)
  proved require any term in terms { term.lag == weights.size * step }
  claim result.size == (totals.size - first).ceil_div(step)
  claim every i in 0..result.size { result[i] == is_predicted(terms, totals, first + i * step) }

  values =
    List.filled_by((totals.size - first).ceil_div(step), i => totals[first + i * step].to_integer())

  prove every i in 0..values.size {
    is_predicted(terms, totals, first + i * step) == is_weighted_sum(weights, values, i)
  } by {
    weights_predict(terms, weights, totals, values, first, step, i)
  }

  weighted_sums_in(weights, values)
}

// The value at `at` is the weighted sum of those just before it.
spec fn is_weighted_sum(weights: [Integer], values: [Integer], at: Int) -> Bool {
  at >= weights.size
    and item(values, at) == weighted(weights, values, at - weights.size, weights.size)
}

fn weighted_sums_in(weights: [Integer], values: [Integer]) -> List<Bool> {
  require weights.size > 0
  claim result.size == values.size
  claim every i in 0..values.size { result[i] == is_weighted_sum(weights, values, i) }

  order = weights.size
  if values.all(value => value.is_zero()) { return List.filled_by(values.size, i => i >= order) }

  // It takes a block of values at a time, to save memory.
  var is_right = List.filled(min(order, values.size), false)
  while is_right.size < values.size {
    invariant every i in 0..is_right.size { is_right[i] == is_weighted_sum(weights, values, i) }

    start = is_right.size
    end = min(start + max(2 * order, 256), values.size)
    sums = sliding.sums(weights, values[start - order..end - 1])

    is_right.append(List.filled_by(sums.size, i => sums[i].compare(values[start + i]) == 0))
  }

  is_right
}

fn plain_right_lengths(terms: [Term], totals: [Nat]) -> List<Bool> {
  claim result.size == totals.size
  claim every n in 0..totals.size { result[n] == is_predicted(terms, totals, n) }

  parallel.filled_by(totals.size, n => predicts(terms, totals, n))
}

fn predicts(terms: [Term], totals: [Nat], n: Int) -> Bool {
  require 0 <= n < totals.size
  claim result == is_predicted(terms, totals, n)

  if not terms.all(term => 1 <= term.lag <= n) { return false }

  var sum = Integer.from_int(0)
  for at, term in terms {
    invariant sum.value() == terms[..at].sum(earlier => term_value(earlier, totals, n))

    sum = sum.add(term.coefficient.mul(totals[n - term.lag].to_integer()))
  }

  sum.compare(totals[n].to_integer()) == 0
}

// Writes it as in "a(n) = 4*a(n-2) - a(n-4)", which most algebra systems can read.
pub fn Recurrence.formula(self) -> Text {
  // It has each term in turn, with its own sign, coefficient and lag.
  claim result == "a(n) =" + written_terms(@terms)

  var text = "a(n) ="
  for i, term in @terms { text.add(term.written(i == 0)) }

  text
}

spec fn written_terms(terms: [Term]) -> [u8] {
  last = terms.last() else return []
  written_terms(terms[..terms.size - 1]) + written_term(last, terms.size == 1)
}

spec fn written_term(term: Term, is_first: Bool) -> [u8] {
  value = term.coefficient.value()
  total = "a(n-" + decimal(term.lag) + ")"
  product = if value == 1 or value == -1 {
    total
  } else {
    decimal(max(value, -value)) + "*" + total
  }

  if is_first {
    if value < 0 { " -" + product } else { " " + product }
  } else {
    if value < 0 { " - " + product } else { " + " + product }
  }
}

fn Term.written(self, is_first: Bool) -> Text {
  claim result == written_term(self, is_first)

  sign = match (is_first, @coefficient.sign() < 0) {
    (true, true) => " -"
    (true, false) => " "
    (false, true) => " - "
    (false, false) => " + "
  }

  magnitude = @coefficient.magnitude
  factor = if magnitude.to_u64() == 1 { "" } else { "{magnitude.decimal()}*" }
  "{sign}{factor}a(n-{@lag})"
}

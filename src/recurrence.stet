// Proposes a recurrence for the totals, once it has predicted some that it wasn't shown.
import big { Integer, Nat }
import parallel
import ./fit
import ./sliding

// `coefficient` times the total from `lag` lengths earlier.
pub data Term { lag: Size, coefficient: Integer }

// The total for each length from `holds_from` on is the sum of the terms. They were found without
// the totals from `first_predicted` on.
pub data Recurrence { terms: List<Term>, holds_from: Size, first_predicted: Size }

// Zeros are too easy to predict, so they don't count toward this.
pub const nonzero_predictions = 5

// `totals[n]` is the total for length n. The search begins at the length `start`, and the
// recurrence has to predict at least `least_predicted` lengths in a row.
pub fn propose(totals: [Nat], start: Size, least_predicted: Size) -> Recurrence? {
  // It gives exactly the right total for each length that it's said to hold for.
  tested claim if result is some(found) {
    every n in found.holds_from..totals.size { is_predicted(found.terms, totals, n) }
  }

  // For the totals that were held back, that doesn't rest on the fast check.
  claim if result is some(found) {
    every n in found.first_predicted..totals.size { is_predicted(found.terms, totals, n) }
  }

  // It's said to hold for all of those, and enough of them aren't 0.
  claim if result is some(found) {
    found.holds_from <= found.first_predicted <= totals.size - least_predicted
      and totals[found.first_predicted..].count(total => total.value() != 0) >= 5
  }

  // The totals that were held back had no part in finding it.
  claim if result is some(found) {
    start <= found.first_predicted
      and find_terms(totals[start..found.first_predicted]) == found.terms
  }

  first_predicted = try first_held_back(totals, least_predicted)
  if first_predicted < start { return none }

  terms = try find_terms(totals[start..first_predicted])
  foreseen = parallel.filled_by(totals.size, n => n < first_predicted or predicts(terms, totals, n))
  if foreseen.has(false) { return none }

  holds_from = holds_from(terms, totals)
  if holds_from > first_predicted { return none }
  Recurrence { terms, holds_from, first_predicted }
}

spec fn is_predicted(terms: [Term], totals: [Nat], n: Int) -> Bool {
  0 <= n < totals.size
    and (every term in terms { 1 <= term.lag <= n })
    and totals[n].value() == terms.sum(term => term_value(term, totals, n))
}

spec fn term_value(term: Term, totals: [Nat], n: Int) -> Int {
  if 0 <= n - term.lag < totals.size {
    term.coefficient.value() * totals[n - term.lag].value()
  } else {
    0
  }
}

// Holds back as few totals as it may, which leaves the most to search in.
fn first_held_back(totals: [Nat], least_count: Size) -> Size? {
  var nonzero = 0
  for n in reverse 0..totals.size {
    if not totals[n].is_zero() { nonzero += 1 }
    if nonzero >= nonzero_predictions and totals.size - n >= least_count { return n }
  }

  none
}

// Often only every third length can be tiled, say. It then fits a recurrence to just those.
fn find_terms(totals: [Nat]) -> List<Term>? {
  first = try totals.find_where(total => not total.is_zero())
  var step = 0
  for n in first..totals.size {
    if not totals[n].is_zero() { step = step.gcd(n - first) }
  }

  if step == 0 { return none }

  values = List.filled_by((totals.size - first).ceil_div(step), i => totals[first + i * step])
  var terms = List<Term>()
  for i, coefficient in try fit.coefficients(values) {
    if not coefficient.is_zero() { terms.push(Term { lag: (i + 1) * step, coefficient }) }
  }

  terms
}

// Returns the length after the last one whose total the terms get wrong.
fn holds_from(terms: [Term], totals: [Nat]) -> Size {
  tested claim every n in result..totals.size { is_predicted(terms, totals, n) }

  if right_lengths(terms, totals).find_last(false) is some(wrong) { wrong + 1 } else { 0 }
}

// Returns whether the terms give each total. If all the lags are multiples of some step, the totals
// that are a step apart make a sequence of their own.
fn right_lengths(terms: [Term], totals: [Nat]) -> List<Bool> {
  tested claim same as plain_right_lengths

  longest = terms.map(term => term.lag).max() else return plain_right_lengths(terms, totals)
  var step = 0
  for term in terms { step = step.gcd(term.lag) }
  if terms.size < 8 or longest >= totals.size or terms.any(term => term.lag == 0) {
    return plain_right_lengths(terms, totals)
  }

  order = longest / step
  var weights = List.filled(order, Integer.from_int(0))
  for term in terms {
    edit weight = weights[order - term.lag / step]
    weight = weight.add(term.coefficient)
  }

  var is_right = List.filled_by(totals.size, n => n >= longest)
  for first in 0..step {
    values = List.filled_by(
      (totals.size - first).ceil_div(step),
      i => totals[first + i * step].to_integer(),
    )
    if values.all(value => value.is_zero()) { continue }

    // It takes a stretch at a time, to save memory.
    for start in order..values.size by stretch(order) {
      end = min(start + stretch(order), values.size)
      for i, sum in sliding.sums(weights, values[start - order..end - 1]) {
        is_right[first + (start + i) * step] = sum == values[start + i]
      }
    }
  }

  is_right
}

fn stretch(order: Size) -> Size { max(2 * order, 256) }

fn plain_right_lengths(terms: [Term], totals: [Nat]) -> List<Bool> {
  claim result.size == totals.size
  claim every n in 0..totals.size { result[n] == is_predicted(terms, totals, n) }

  parallel.filled_by(totals.size, n => predicts(terms, totals, n))
}

fn predicts(terms: [Term], totals: [Nat], n: Int) -> Bool {
  require 0 <= n < totals.size
  claim result == is_predicted(terms, totals, n)

  if not terms.all(term => 1 <= term.lag <= n) { return false }

  var sum = Integer.from_int(0)
  for at, term in terms {
    invariant sum.value() == terms[..at].sum(earlier => term_value(earlier, totals, n))

    sum = sum.add(term.coefficient.mul(totals[n - term.lag].to_integer()))
  }

  sum.compare(totals[n].to_integer()) == 0
}

// Writes it as in "a(n) = 4*a(n-2) - a(n-4)", which most algebra systems can read.
pub fn Recurrence.formula(self) -> Text {
  var text = "a(n) ="
  for i, term in @terms {
    is_negative = term.coefficient.negative
    text.add(
      if i == 0 {
        if is_negative { " -" } else { " " }
      } else if is_negative {
        " - "
      } else {
        " + "
      }
    )
    if term.coefficient.magnitude.to_u64() != 1 { text.add("{term.coefficient.magnitude}*") }
    text.add("a(n-{term.lag})")
  }

  text
}

fn nats(values: [u64]) -> List<Nat> { values.map(value => Nat.from_u64(value)) }

fn proposal(values: [u64], start: Size = 0, least_predicted: Size = 0) -> Text {
  found = propose(nats(values), start, least_predicted) else return "none"
  "{found.formula()} from {found.holds_from}, predicting from {found.first_predicted}"
}

const fibonacci: List<u64> = [1, 1, 2, 3, 5, 8, 13, 21, 34, 55, 89, 144]

test "it needs five totals beyond those that it's found from" {
  expect proposal(fibonacci[..10]) == "a(n) = a(n-1) + a(n-2) from 2, predicting from 5"
  expect proposal(fibonacci[..each(0..10)]) == "none"
}

test "it can be asked to predict more" {
  expect proposal(fibonacci, 0, 7) == "a(n) = a(n-1) + a(n-2) from 2, predicting from 5"
  expect proposal(fibonacci, 0, each(8, 12, 13)) == "none"
}

test "a pattern that breaks in any held-back total isn't shown" {
  var values = copy fibonacci
  values[each(7..12)] += 1
  expect proposal(values) == "none"
}

// A circle with 1 to 5 points on it is cut into 1, 2, 4, 8 and 16 regions, but then into 31.
test "a pattern that only holds at first isn't shown" {
  regions: List<u64> = [1, 2, 4, 8, 16, 31, 57, 99, 163, 256, 386, 562, 794, 1093, 1471, 1941]
  expect proposal(regions[..each(8..16)]) == "none"
  expect proposal(regions)
    == "a(n) = 5*a(n-1) - 10*a(n-2) + 10*a(n-3) - 5*a(n-4) + a(n-5) from 5, predicting from 11"
}

test "zeros don't count as predictions" {
  spread = fibonacci.flat_map(n => [0, n, 0])
  expect proposal(spread[..27]) == "none"
  expect proposal(spread[..30]) == "a(n) = a(n-3) + a(n-6) from 6, predicting from 16"
  expect proposal(List.filled(40, u64(0))) == "none"
  expect proposal([u64(1)] + List.filled(40, u64(0))) == "none"
}

test "it can start after an irregular beginning" {
  values = [u64(9), 4, 7, 7, 2] + fibonacci[..10]
  expect proposal(values) == "none"
  expect proposal(values, 5) == "a(n) = a(n-1) + a(n-2) from 7, predicting from 10"
  expect proposal(values, 99) == "none"
}

test "a formula can begin with a minus sign" {
  terms = [
    Term { lag: 1, coefficient: Integer.from_int(-1) },
    Term { lag: 3, coefficient: Integer.from_int(-2) },
  ]
  expect Recurrence { terms, holds_from: 3, first_predicted: 9 }.formula()
    == "a(n) = -a(n-1) - 2*a(n-3)"
}

test "a long recurrence is checked at every length, and at those between its steps" {
  step = each(1, 3)
  terms = List.filled_by(9, i => Term {
    lag: step * (i + 1 + i / 4),
    coefficient: Integer.from_int(i + 1),
  })

  var totals = List.filled_by(11 * step, n => Nat.from_u64(u64(Int(n % step == 0))))
  while totals.size < 300 * step {
    var sum = Nat.zero()
    for term in terms {
      sum = sum.add(term.coefficient.magnitude.mul(totals[totals.size - term.lag]))
    }

    totals.push(sum)
  }

  expect holds_from(terms, totals) == 11 * step
  (place, offset) = (each(20, 255, 256, 266, 267, 299), each(0..min(step, 2)))
  spoiled = place * step + offset
  totals[spoiled] = totals[spoiled].add(Nat.from_u64(1))
  expect holds_from(terms, totals) == min(place + 11, 299) * step + offset + 1
}

type Order = Int where 1 <= it <= 12
type Spacing = Int where 1 <= it <= 4
type Offset = Int where 0 <= it <= 5

// The coefficients are positive, so every total of the sequence is, and zeros are put between them.
test "a recurrence of order k is found from 2k + 1 totals, and five more" (
  coefficients: [u64; 12],
  seeds: [u64; 12],
  order: Order,
  step: Spacing,
  start: Offset,
) {
  var values = seeds[..order].map(seed => Nat.from_u64(seed).add(Nat.from_u64(1)))
  while values.size < 4 * order + 6 {
    var sum = copy values[values.size - order]
    for i in 0..order {
      sum = sum.add(Nat.from_u64(coefficients[i]).mul(values[values.size - 1 - i]))
    }

    values.push(sum)
  }

  totals = List.filled(start, Nat.from_u64(7))
    + values.flat_map(value => List.filled(step - 1, Nat.zero()) + [copy value])
  some(found) =
    propose(totals[..start + (2 * order + 6) * step], start, 0) else panic("none was found")

  // It's the right one, since it goes on to give totals that `propose` never saw.
  expect found.terms.all(term => term.lag <= order * step)
  expect plain_right_lengths(found.terms, totals)[found.holds_from..].all(is_right => is_right)
}

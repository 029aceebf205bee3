fn fit_small(values: [u64]) -> List<Int>? {
  found = try coefficients(values.map(value => Nat.from_u64(value)))
  found.map(coefficient => coefficient.to_int() else panic("it's small"))
}

expect fit_small([1, 1, 2, 3, 5]) == [1, 1]
expect fit_small([0, 1, 4, 9, 16, 25, 36]) == [3, -3, 1]
expect fit_small([7, 1, 2, 4, 8, 16]) == [2, 0]  // The first value isn't part of the pattern.

test "there's no answer without a value to spare, or if it would need fractions" {
  expect fit_small([]) is none
  expect fit_small([1, 1, 2, 3]) is none
  expect fit_small([1, 1, 2, 6, 24, 120, 720, 5040, 40320]) is none
  expect fit_small([16, 24, 36, 54, 81]) is none
}

test "coefficients of either sign can need many primes" (a: u64, b: u64) {
  // The sequence x^n + y^n has the coefficients x + y and -xy.
  x = Nat.from_u64(a).pow(3).add(Nat.from_u64(1))
  y = x.add(Nat.from_u64(b)).add(Nat.from_u64(1))
  values = List.filled_by(6, n => x.pow(n).add(y.pow(n)))
  expect coefficients(values) == [x.add(y).to_integer(), x.mul(y).to_integer().neg()]
}

test "a prime that divides every value is passed over" {
  unlucky = u64(prime_below(prime_below(prime_limit)))
  expect fit_small([1, 1, 2, 3, 5].map(n => u64(n) * unlucky)) == [1, 1]
}

test "the first prime may hide a part of the recurrence" {
  // Modulo 2^31 - 1, these are all 2.
  values = List.filled_by(6, n => Nat.from_u64(1 << 31).pow(n).add(Nat.from_u64(1)))
  expect coefficients(values) == [Integer.from_int((1 << 31) + 1), Integer.from_int(-(1 << 31))]

  unlucky = prime_below(prime_limit)
  expect fit_small([1, 1, 2, 3, 5].map(n => u64(n * unlucky))) == [1, 1]
  expect fit_small([1, u64(unlucky), u64(unlucky * unlucky)]) == [unlucky]
}

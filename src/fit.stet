// Finds the shortest linear recurrence of a list of numbers.
//
// Fractions would grow huge, so it runs the Berlekamp-Massey algorithm modulo one prime after
// another, and joins the answers by the Chinese remainder theorem until they stop changing. That
// makes the result very likely to be right, but not certain, so the caller has to check it.
import big { Integer, Nat }
import parallel

// A product of two residues fits in an Int.
const prime_limit = 1 << 31

const primes_per_round = 4

// Returns whole numbers c such that values[n] = c[0] values[n - 1] + c[1] values[n - 2] + ...
// Any 2k values fit some recurrence of order k, so this returns none unless there's one to spare.
pub fn coefficients(values: [Nat]) -> List<Integer>? {
  // Once in about 2^31 times, a prime hides a part of the recurrence. So several find the order.
  var primes = primes_below(prime_limit)
  var fits = parallel.map(primes, prime => berlekamp_massey(values, prime))
  order = fits.map(residues => residues.size).max() else 0
  if 2 * order >= values.size { return none }

  // Whole coefficients are far shorter than this, and fractions would never settle.
  most_bits = (values.map(value => value.bit_length()).max() else 0) + order + 64
  var lifted = List.filled(order, Integer.from_int(0)), modulus = Integer.from_int(1)
  loop {
    for i, residues in fits {
      if residues.size != order { continue }
      is_first = modulus == Integer.from_int(1)
      has_changed = lift(edit lifted, edit modulus, residues, primes[i])
      if not has_changed and not is_first { return lifted }
    }

    if modulus.magnitude.bit_length() > most_bits { return none }

    primes = primes_below(primes[primes.size - 1])
    fits = parallel.map(primes, prime => berlekamp_massey(values[..2 * order], prime))
  }
}

// Makes each number agree with its residue too, while keeping it as near to 0 as it can be. Returns
// whether any changed.
fn lift(edit numbers: [Integer], edit modulus: Integer, residues: [Int], prime: Int) -> Bool {
  scale = inverse(remainder(modulus.magnitude, prime), prime)
  var has_changed = false
  for i, edit number in numbers {
    known = number.sign() * remainder(number.magnitude, prime)
    steps = ((residues[i] - known).floor_mod(prime) * scale) % prime
    number = number.add(modulus.mul_int(if steps > prime / 2 { steps - prime } else { steps }))
    has_changed = has_changed or steps != 0
  }

  modulus = modulus.mul_int(prime)
  has_changed
}

// Returns the coefficients of the shortest recurrence modulo the prime.
fn berlekamp_massey(numbers: [Nat], prime: Int) -> List<Int> {
  var latest_first = parallel.map(numbers, number => Residue(remainder(number, prime)))
  latest_first.reverse()

  // Each list is a polynomial whose products with the latest values add up to 0. `previous` is the
  // one from before the order last grew, which missed at `previous_at`, by the inverse of
  // `to_unit`.
  var current: List<Residue> = [1], previous: List<Residue> = [1], to_unit = 1, previous_at = -1
  for at in 0..numbers.size {
    miss = Int(dot(current, latest_first[numbers.size - 1 - at..][..current.size]) % prime)
    if miss == 0 { continue }

    shift = at - previous_at
    var mended = current
    mended.grow_to(shift + previous.size, 0)
    add_multiple(
      edit mended[shift..shift + previous.size],
      previous,
      Residue(prime - miss * to_unit % prime),
      Residue(prime),
    )
    if mended.size > current.size {
      (previous, to_unit, previous_at) = (current, inverse(miss, prime), at)
    }

    current = mended
  }

  current[1..].map(coefficient => (prime - coefficient) % prime)
}

type Residue = u32 where it < prime_limit

simd fn dot(xs: [Residue], ys: [Residue]) -> i128 {
  require xs.size == ys.size <= u32.max_value()

  var low: u64 = 0, high: u64 = 0
  for i, x in xs {
    product = u64(x) * ys[i]
    low += product & 0xffff_ffff
    high += product >> 32
  }

  (i128(high) << 32) + low
}

// By Shoup's method, one division gives each product's quotient, or one less.
simd fn add_multiple(edit sums: [Residue], terms: [Residue], scale: Residue, prime: Residue) {
  require sums.size == terms.size, scale < prime

  fraction = u32((u64(scale) << 32) / prime)
  for i, term in terms {
    quotient = u32((u64(fraction) * term) >> 32)
    product = reduced(scale *% term -% quotient *% prime, prime)
    sums[i] = reduced(product + sums[i], prime)
  }
}

inline fn reduced(n: u32, prime: Residue) -> u32 {
  if n < prime { n } else { n - prime }
}

fn remainder(number: Nat, prime: Int) -> Int {
  var rest: u64 = 0
  for limb in reverse number.limbs { rest = rest.div_wide(limb, u64(prime)).1 }
  Int(rest)
}

// By Fermat's little theorem, this is n^(prime - 2).
fn inverse(n: Int, prime: Int) -> Int {
  var product = 1, square = n, exponent = prime - 2
  while exponent > 0 {
    if exponent % 2 == 1 { product = product * square % prime }
    square = square * square % prime
    exponent /= 2
  }

  product
}

// Returns the primes for one round, with the largest first.
fn primes_below(limit: Int) -> List<Int> {
  var primes = List<Int>()
  for _ in 0..primes_per_round { primes.push(prime_below(primes.last() else limit)) }
  primes
}

fn prime_below(limit: Int) -> Int {
  var candidate = limit - 1
  while not is_prime(candidate) { candidate -= 1 }
  candidate
}

fn is_prime(n: Int) -> Bool {
  for divisor in 2..=n.isqrt() {
    if n % divisor == 0 { return false }
  }

  true
}

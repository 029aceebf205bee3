// Follows a bound on each slot's limbs through a circuit's sums.
part of circuit

spec fn Program.never_wraps(self, limb_bits: LimbBits) -> Bool {
  @fits_from(@first_bounds(limb_bits), 0, 0)
}

spec fn Program.first_bounds(self, limb_bits: LimbBits) -> [u64] {
  range_list(0, @slot_count)
    .map(slot => if slot < @entry_count { largest_limb(limb_bits) } else { u64.max_value() })
}

// No sum overflows in the runs after the first `done`, whose operands start at `at`.
spec fn Program.fits_from(self, bounds: [u64], done: Int, at: Int) -> Bool {
  decreases @runs.size - done

  run = @runs.get(done) else return true
  end = at + run.sums * (run.terms + 1)
  0 <= at <= end <= @operands.size
    and bounds_after(bounds, @operands[at..end], run.terms, 0) is some(after)
    and @fits_from(after, done + 1, end)
}

// The bounds after the sums from `at` on, or none if one of those may overflow.
spec fn bounds_after(bounds: [u64], operands: [Slot], terms: Size, at: Int) -> [u64]? {
  decreases operands.size - at

  if at < 0 or at + terms >= operands.size { return bounds }
  sum = bound_of_sum(bounds, operands, at, terms)
  if sum > u64.max_value() { return none }
  bounds_after(with_bound(bounds, operands[at], sum), operands, terms, at + terms + 1)
}

spec fn bound_of(bounds: [u64], slot: Int) -> u64 { bounds.get(slot) else u64.max_value() }

spec fn with_bound(bounds: [u64], slot: Slot, bound: Int) -> [u64] {
  if slot < bounds.size {
    bounds.with_item_at(slot, u64.of(bound) else u64.max_value())
  } else {
    bounds
  }
}

// The bound on the first `count` terms of the sum at `at`.
spec fn bound_of_sum(bounds: [u64], operands: [Slot], at: Int, count: Int) -> Int {
  decreases count

  if count <= 0 { return 0 }
  bound_of_sum(bounds, operands, at, count - 1) + bound_of(bounds, operands.get(at + count) else 0)
}

spec fn are_within<n>(table: [u64], bounds: [u64]) -> Bool {
  every i in 0..table.size { table[i] <= bound_of(bounds, i / n) }
}

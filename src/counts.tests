// These limbs make long runs of carries.
table Limb | bits: u64 {
  zero     | 0
  one      | 1
  half     | 1 << 63
  full     | 0xffff_ffff_ffff_ffff
}

fn sums_of(groups: [List<Slot>]) -> Sums {
  var sums = Sums {}
  for terms in groups {
    sums.terms.extend(terms)
    sums.finish_sum()
  }

  sums
}

test "sums agree with the library's big integers" (a: List<Limb>, b: List<Limb>, c: List<Limb>) {
  values = [a, b, c].map(limbs => Nat.from_limbs(limbs.map(limb => limb.bits)))

  // The table starts with leftovers from other counts.
  var work = Counts(List.filled(9, Nat.from_u64(3).pow(200))), outputs = copy work
  work.load(Counts(values), 6, 3)
  work.write_sums(3, sums_of([[0, 1], [2, 1, 0]]))
  work.write_sums(5, sums_of([[3, 4]]))
  outputs.gather(work, [5, 2, 3])

  pair = values[0].add(values[1])
  expect outputs.get(0) == pair.add(pair).add(values[2])
  expect outputs.get(1) == values[2]
  expect outputs.get(2) == pair
}

test "a batch can be larger than one thread's share" {
  size = chunk_limbs + 5
  base = Nat.from_u64(1).shl(130)
  var work = Counts([])
  work.load(Counts(List.filled_by(size, i => base.add(Nat.from_u64(u64(i))))), 2 * size, 1)
  work.write_sums(size, sums_of(List.filled_by(size, i => [Slot(i), 1])))
  for i in 0..size {
    expect work.get(size + i) == base.shl(1).add(Nat.from_u64(u64(i + 1)))
  }
}

// These limbs make long runs of carries.
table Limb | bits: u64 {
  zero     | 0
  one      | 1
  half     | 1 << 63
  full     | 0xffff_ffff_ffff_ffff
}

test "sums agree with the library's big integers" (a: List<Limb>, b: List<Limb>, c: List<Limb>) {
  low = List.filled(each(0, long_stride - 2, long_stride), Limb.full)
  values = [a, b, c].map(limbs => Nat.from_limbs((low + limbs).map(limb => limb.bits)))
  links = [(0, 3), (1, 3), (2, 4), (1, 4), (0, 4), (3, 5), (4, 5)].map(((source, target)) => Link {
    source: u32(source),
    target: u32(target),
  })

  var work = Counts(values)
  work.follow(links, 6)
  var outputs = Counts([])
  outputs.add_picked(work, [5, 2, 3])

  pair = values[0].add(values[1])
  expect outputs.get(0) == pair.add(pair).add(values[2])
  expect outputs.get(1) == values[2]
  expect outputs.get(2) == pair
}

test "a count can grow by many limbs at once" {
  doublings = each(63, 64, 500, 1500)
  var work = Counts([Nat.from_u64(1)])
  work.follow(
    List.filled_by(2 * doublings, i => Link { source: u32(i / 2), target: u32(i / 2 + 1) }),
    doublings + 1,
  )
  expect work.get(doublings) == Nat.from_u64(1).shl(doublings)
}

test "sums of products agree with the library's big integers" (a: List<Limb>, b: List<Limb>) {
  values = [a, b].map(limbs => Nat.from_limbs(limbs.map(limb => limb.bits)))
  links = List.filled_by(4, i => Link { source: u32(i / 2), target: u32(i % 2) })
  expect Counts(values).sum_products(links) == values[0].add(values[1]).pow(2)
}

import big { Nat }
import ./counts

// Its one exit is a multiple of its one entry.
fn multiplier(factor: Size) -> Circuit {
  Circuit.compile(1, List.filled(factor, Link { source: 0, target: 1 }), [1], [0, 1])
    else panic("it's small")
}

test "a limb with one more bit would have no room" {
  circuit = multiplier(each(3, 5, 255, 257))
  expect not circuit.program.check_room(circuit.limb_bits + 1)
}

test "the largest limbs and carries are added exactly, in a row of any length" {
  (factor, row) = (each(1, 2, 3, 7, 255, 256), each(Row.all))
  circuit = multiplier(factor)
  bits = circuit.limb_bits
  var table = List.filled(circuit.slot_count() * row.limbs, largest_limb(bits))
  var carries: List<u32> = [u32.max_value()]
  expected =
    value_of(table[..row.limbs], bits).mul(Nat.from_u64(u64(factor))).add(Nat.from_u64(carries[0]))
  circuit.run(edit table, row, edit carries, bits)
  expect value_of(table[..row.limbs] + [u64(carries[0])], bits) == expected
}

fn value_of(limbs: [u64], limb_bits: LimbBits) -> Nat {
  counts.sum(List.filled_by(limbs.size, i => Nat.from_u64(limbs[i]).shl(i * limb_bits)))
}

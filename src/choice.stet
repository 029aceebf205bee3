// Which tiling the user asked for. Only a number means anything before the total is known.
import big { Nat }

pub type Choice = number(Nat) | last | random

pub fn Choice.parse(word: Str) -> Choice? {
  match word {
    "last" => :last
    "random" => :random
    else => :number(try Nat.parse_decimal(word, max_digits: word.size))
  }
}

// Returns none if there's no such tiling.
pub fn Choice.resolve(self, total: Nat) -> Nat? {
  claim if result is some(number) { number.value() < total.value() }
  claim if self is :number(asked) {
    if asked.value() < total.value() { result == asked } else { result is none }
  }

  claim if self is not :number(_) and total.value() > 0 { result is not none }
  claim if self is :last and result is some(number) { number.value() == total.value() - 1 }

  last = try total.checked_sub(Nat.from_u64(1))
  match self {
    :number(asked) => if asked.compare(total) < 0 { asked } else { none }
    :last => last
    :random => random_up_to(last)
  }
}

// Every number is as likely as any other. A try succeeds at least half of the time.
fn random_up_to(last: Nat) -> Nat {
  claim result.value() <= last.value()

  loop {
    bytes = last.limbs.flat_map(_ => Random.bytes(8))
    number = Nat.from_bytes(bytes).low_bits(last.bit_length())
    if number.compare(last) <= 0 { return number }
  }
}

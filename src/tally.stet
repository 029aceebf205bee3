// Keeps count of the pieces that each limit is about, packed into words.
//
// A counter is a field of bits with a flag just above it. It counts down to 0 from its limit's
// upper bound, and then its flag turns away any more pieces. With no upper bound, it counts down
// from the lower one, has no flag, and stays at 0. A tile's charge is a mask of the fields that
// count it.
part proofs/tally

import ./edge { word_bits }
import ./limits { Quota, Range }
import ./tile { Tile }

pub trait Tally: Ordered + Equal + Key + Copy + Owned {
  from_words(words: [u64]) -> Self
  word(self, at: Size) -> u64

  // Returns true if one more such piece would pass an upper bound.
  refuses(self, charge: Self) -> Bool

  // Counts a piece that it doesn't refuse.
  charged(self, charge: Self) -> Self

  mixed_into(self, digest: u64) -> u64
}

pub u64 is Tally {
  fn from_words(words: [u64]) -> u64 {
    [only] = words else panic("the counters take one word")
    only
  }

  inline fn word(self, _at: Size) -> u64 { self }
  inline fn refuses(self, charge: u64) -> Bool { is_used_up(self, charge) }
  inline fn charged(self, charge: u64) -> u64 { count_down(self, charge) }
  inline fn mixed_into(self, digest: u64) -> u64 { edge.mix(digest ^ self) }
}

inline fn lowest_bit(bits: u64) -> u64 { bits & (0 -% bits) }

spec fn flag_of(field: u64) -> u64 { field +% lowest_bit(field) }

// The field is a whole run of the charge's bits.
spec fn is_field(field: u64, charge: u64) -> Bool {
  field != 0
    and (flag_of(field) & field) == 0
    and (charge & (field | (field <<% 1) | (field >> 1))) == field
}

spec fn is_full(word: u64, field: u64) -> Bool {
  (word & field) == 0 and (word & flag_of(field)) != 0
}

// Adding a field's mask to it carries into the flag's place, unless the field is 0.
inline fn is_used_up(word: u64, charge: u64) -> Bool {
  // One of the charge's fields has a flag, and is at 0.
  claim result == any flag in 0..64 {
    any low in 0..64 {
      field = (u64(1) << flag) -% (u64(1) << low)
      is_field(field, charge) and is_full(word, field)
    }
  } by bits

  flags = word & (charge <<% 1) & ~charge
  (flags & ~((word & charge) +% charge)) != 0
}

spec fn one_less(word: u64, field: u64) -> u64 {
  if (word & field) == 0 { 0 } else { (word & field) -% lowest_bit(field) }
}

inline fn count_down(word: u64, charge: u64) -> u64 {
  // Each of the charge's fields goes down by one, or stays at 0. Nothing else changes.
  claim every field: u64 {
    if is_field(field, charge) { (result & field) == one_less(word, field) }
  }

  claim (result & ~charge) == (word & ~charge)

  var counted = word, rest = charge
  while rest != 0 {
    invariant (rest & ~charge) == 0 and (counted & ~charge) == (word & ~charge)
    invariant every field: u64 { is_under_way(field, word, charge, counted, rest) }

    prove every field: u64 {
      is_under_way(
        field,
        word,
        charge,
        with_lowest_counted(counted, rest),
        rest & ~lowest_field(rest),
      )
    } by {
      counts_one_field(field, word, charge, counted, rest)
    }

    counted = with_lowest_counted(counted, rest)
    rest &= ~lowest_field(rest)
  }

  counted
}

inline fn lowest_field(charge: u64) -> u64 { charge & ~(charge +% lowest_bit(charge)) }

inline fn with_lowest_counted(word: u64, charge: u64) -> u64 {
  if (word & lowest_field(charge)) == 0 { word } else { word - lowest_bit(charge) }
}

// A tally of any number of words.
pub type LongTally { words: List<u64> }

pub LongTally is Ordered

pub LongTally is Tally {
  fn from_words(words: [u64]) -> LongTally { LongTally { words: words.list() } }

  fn word(self, at: Size) -> u64 { @words[at] }

  fn refuses(self, charge: LongTally) -> Bool {
    for at, word in @words {
      if word.refuses(charge.words[at]) { return true }
    }

    false
  }

  fn charged(self, charge: LongTally) -> LongTally {
    LongTally { words: List.filled_by(@words.size, at => @words[at].charged(charge.words[at])) }
  }

  fn mixed_into(self, digest: u64) -> u64 {
    var mixed = digest
    for word in @words { mixed = word.mixed_into(mixed) }
    mixed
  }
}

// Where a limit's field is.
data Counter { word: Size, shift: Size, field: u64, range: Range }

// How some limits are laid out in a tally.
pub type Meter {
  counters: List<Counter> = [],
  pub readonly start: List<u64> = [],  // The tally before any piece is placed.
  counters_by_tile: Map<Tile, List<Counter>> = Map(),
}

pub fn Meter.new(quotas: [Quota]) -> Meter {
  var meter = Meter {}, shift = word_bits
  for quota in quotas {
    range = quota.range
    bits = max(u64(range.largest()).bit_width(), 1)
    if shift + bits >= word_bits {
      meter.start.push(0)
      shift = 0
    }

    word = meter.start.size - 1
    flag: u64 = if range.most is none { 0 } else { u64(1) << bits }
    meter.start[word] |= (flag | u64(range.largest())) << shift

    counter = Counter { word, shift, field: ((u64(1) << bits) - 1) << shift, range }
    meter.counters.push(counter)
    for counted in quota.tiles {
      meter.counters_by_tile.get_or_insert(counted, []).push(counter)
    }

    shift += bits + 1
  }

  meter
}

pub fn Meter.no_charge(self) -> List<u64> { List.filled(@start.size, u64(0)) }

pub fn Meter.charge(self, placed: Tile) -> List<u64> {
  var words = @no_charge()
  if @counters_by_tile.get(placed) is some(counters) {
    for counter in counters { words[counter.word] |= counter.field }
  }

  words
}

// Returns true if the tally with these words has reached every lower bound.
pub fn Meter.is_met(self, word: fn(Size) -> u64) -> Bool {
  @counters.all(counter => {
    left = Int((word(counter.word) & counter.field) >> counter.shift)
    counter.range.allows(counter.range.largest() - left)
  })
}

// Counting down one field leaves the others alone.
part of tally

// A field is either still to be counted, or has been counted once.
spec fn is_under_way(field: u64, word: u64, charge: u64, counted: u64, rest: u64) -> Bool {
  not is_field(field, charge)
    or (is_field(field, rest) and (counted & field) == (word & field))
    or ((rest & field) == 0 and (counted & field) == one_less(word, field))
}

proof fn counts_one_field(field: u64, word: u64, charge: u64, counted: u64, rest: u64) {
  claim if is_under_way(field, word, charge, counted, rest) {
    is_under_way(
      field,
      word,
      charge,
      with_lowest_counted(counted, rest),
      rest & ~lowest_field(rest),
    )
  } by bits
}

// Why a long multiplication's columns add up to the product.
part of counts

proof fn zeros_are_nothing(columns: [i128], count: Int) {
  require every column in columns { column == 0 }
  claim columns_value(columns, count) == 0
}

proof fn one_column_differs(before: [i128], after: [i128], at: Int, count: Int) {
  require before.size == after.size, 0 <= at < before.size
  require every i in 0..before.size { i == at or before[i] == after[i] }
  decreases count
  claim columns_value(after, count)
    == columns_value(before, count)
      + if at < count { (after[at] - before[at]) * place_value(2 * at) } else { 0 }

  if count > 0 { one_column_differs(before, after, at, count - 1) }
}

proof fn halves_in_place(x: u64, y: u64, i: Int, j: Int) {
  require i >= 0, j >= 0
  claim (x *% y) * place_value(2 * (i + j)) + x.mul_high(y) * place_value(2 * (i + j + 1))
    == place_value(2 * i) * x * (place_value(2 * j) * y)

  big.word_product_splits(x, y)
  big.limb_place_value(i + j)
  big.place_value_of_sum(2 * i, 2 * j)
}

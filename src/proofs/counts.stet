// Why a long multiplication's columns add up to the product.
part of counts

proof fn halves_in_place(x: u64, y: u64, i: Int, j: Int) {
  require i >= 0, j >= 0
  claim (x *% y) * place_value(2 * (i + j)) + x.mul_high(y) * place_value(2 * (i + j + 1))
    == place_value(2 * i) * x * (place_value(2 * j) * y)

  big.place_value_of_sum(2 * i, 2 * j)
}

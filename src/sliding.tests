test "every size of list gives the sums that small numbers do" {
  weights = List.filled_by(each(1, 4, 7, 16, 21), j => j * j * 7 % 23 - 11)
  values = List.filled_by(each(0..60), i => i * i * i % 101 - 50)
  expected = List.filled_by(max(values.size - weights.size + 1, 0), i => {
    Integer.from_int(List.filled_by(weights.size, j => weights[j] * values[i + j]).sum())
  })

  expect sums(weights.map(n => Integer.from_int(n)), values.map(n => Integer.from_int(n)))
    == expected
}

expect factors(1, 1).is_empty()
expect factors(360, 42) == [(2, 2), (3, 1), (5, 1), (7, -1)]

test "small numbers split as they do by trial division" {
  for number in 1..5_000 {
    var expected = List<Int>(), rest = number
    for divisor in 2..=number {
      while rest % divisor == 0 {
        expected.push(divisor)
        rest /= divisor
      }
    }

    expect split(number).sorted() == expected
  }
}

test "the hardest Ints are split" {
  expect factors(9_223_372_036_854_775_783, 1) == [(9_223_372_036_854_775_783, 1)]
  expect factors(3_037_000_493 * 3_037_000_493, 1) == [(3_037_000_493, 2)]

  // This one fools the first nine witnesses.
  expect factors(3_825_123_056_546_413_051, 1) == [(149_491, 1), (747_451, 1), (34_233_211, 1)]
}

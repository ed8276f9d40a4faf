test "sums and products are printed tidily" {
  (n, m, k) = (size("n"), size("m"), size("k"))
  expect "{constant()}" == "O(1)"
  expect "{log("m").times(n)}" == "O(n log m)"
  expect "{log("n").times(log("n")).times(n)}" == "O(n log^2 n)"
  expect "{log("n").times(exponential(Fraction(2), "n")).times(n)}" == "O(n 2^n log n)"
  expect k.plus(n.plus(m).times(n.plus(m))).formula() == "m^2 + m n + n^2 + k"
}

test "a term is dropped if another grows at least as fast in every size" {
  (n, m) = (size("n"), size("m"))
  expect n.plus(log("n")).plus(constant()) == n
  expect n.plus(m).plus(n.times(m)) == n.times(m)
  expect n.times(n).plus(exponential(Fraction(1_001, 1_000), "n")).formula() == "1.001^n"
}

test "a term is kept if it's the faster in any size" {
  expect exponential(Fraction(2), "n").plus(log("m")).formula() == "2^n + log m"
  expect size("n").times(exponential(Fraction(1, 2), "m")).plus(constant()).formula()
    == "1 + n / 2^m"
}

test "the bases of exponentials multiply" {
  doubling = exponential(Fraction(2), "n")
  expect doubling.times(exponential(Fraction(3), "n")) == exponential(Fraction(6), "n")
  expect doubling.times(exponential(Fraction(1, 2), "n")) == constant()
  expect exponential(Fraction(1), "n") == constant()
}

test "sums and products are printed tidily" {
  (n, m, k) = (size("n"), size("m"), size("k"))
  expect "{constant()}" == "O(1)"
  expect "{log("m").times(n)}" == "O(n log m)"
  expect "{log("n").times(log("n")).times(n)}" == "O(n log^2 n)"
  expect "{log("n").times(exponential(Fraction(2), "n")).times(n)}" == "O(n 2^n log n)"
  expect k.plus(n.plus(m).times(n.plus(m))).formula() == "m^2 + m n + n^2 + k"
}

test "a term is dropped if another grows at least as fast in every size" {
  (n, m) = (size("n"), size("m"))
  expect n.plus(log("n")).plus(constant()) == n
  expect n.plus(m).plus(n.times(m)) == n.times(m)
  expect n.times(n).plus(exponential(Fraction(1_001, 1_000), "n")).formula() == "1.001^n"
}

test "a term is kept if it's the faster in any size" {
  expect exponential(Fraction(2), "n").plus(log("m")).formula() == "2^n + log m"
  expect size("n").times(exponential(Fraction(1, 2), "m")).plus(constant()).formula()
    == "1 + n / 2^m"
}

test "the bases of exponentials multiply" {
  doubling = exponential(Fraction(2), "n")
  expect doubling.times(exponential(Fraction(3), "n")) == exponential(Fraction(6), "n")
  expect doubling.times(exponential(Fraction(1, 2), "n")) == constant()
  expect exponential(Fraction(1), "n") == constant()
}

test "powers and quotients are printed tidily" {
  (n, m) = (size("n"), size("m"))
  expect n.power(1, 2).formula() == "sqrt(n)"
  expect n.power(3, 2).times(m.power(2, 3)).formula() == "m^(2/3) n^1.5"
  expect n.power(-2).formula() == "1 / n^2"
  expect n.power(3).over(m.times(log("n"))).formula() == "n^3 / (m log n)"
  expect log("n").power(3, 2).times(log("n").log().power(2)).formula()
    == "(log n)^1.5 (log log n)^2"
  expect exponential(Fraction(9), "n").power(1, 2).formula() == "3^n"
}

test "a sum can be raised to any power that isn't negative" {
  both = size("n").plus(size("m"))
  expect both.power(0) == constant()
  expect both.power(3) == both.times(both).times(both)
  expect both.power(1, 2).formula() == "sqrt(m) + sqrt(n)"
  expect size("n").over(both) fails :sum_in_denominator
}

test "a logarithm keeps the leading factor of each size" {
  (n, m) = (size("n"), size("m"))
  expect n.power(5).over(log("n")).log() == log("n")
  expect n.times(m).log().formula() == "log m + log n"
  expect n.plus(m).log() == n.times(m).log()
  expect exponential(Fraction(3), "n").times(m).log().formula() == "n + log m"
  expect constant().log() == constant() and n.power(-1).log() == constant()
  expect n.over(m).log() fails :log_of_quotient
}

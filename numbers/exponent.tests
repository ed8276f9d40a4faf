type Small = Int where 1 <= it <= 40

fn log(base: Positive, number: Positive) -> Exponent {
  Exponent.log(Fraction(base), Fraction(number))
}

test "equal numbers have one spelling" {
  expect log(2, 8) == Exponent(3)
  expect log(8, 4) == Exponent(2, 3)
  expect log(7, 1) == Exponent(0)
  expect log(4, 9) == log(2, 3)
  expect log(2, 6) == log(2, 3).plus(Exponent(1))
  expect log(6, 2).plus(log(6, 3)) == Exponent(1)
  expect Exponent.log(Fraction(9, 4), Fraction(8, 27)) == Exponent(-3, 2)
}

test "only a product of two logarithms is refused" {
  expect log(2, 3).times(Exponent(2)) == log(2, 9)
  expect Exponent(1, 2).times(log(2, 3)) == log(4, 3)
  expect log(2, 3).times(log(2, 7)) is none
}

test "logarithms turn products into sums" (below: Small, extra: Small, a: Small, b: Small) {
  base = Fraction(below + extra, below)
  sum = Exponent.log(base, Fraction(a)).plus(Exponent.log(base, Fraction(b)))
  expect sum == Exponent.log(base, Fraction(a * b))
  expect Exponent.log(base, base) == Exponent(1)
}

test "comparisons agree with floats" (a: [Small; 3], b: [Small; 3]) {
  exact = [a, b].map(x => Exponent.log(Fraction(x[0] + x[1], x[0]), Fraction(x[2])))
  floats = [a, b].map(x => F64(x[2]).ln() / (F64(x[0] + x[1]) / F64(x[0])).ln())
  gap = floats[0] - floats[1]
  expected = if gap.abs() < 1e-11 { 0 } else if gap > 0.0 { 1 } else { -1 }
  expect exact[0].compare(exact[1]) == expected
  expect (exact[0] == exact[1]) == (expected == 0)
}

test "a logarithm is told from its first 18 decimal places" {
  expect log(2, 3).compare(Exponent(1_584_962_500_721_156_181, 1_000_000_000_000_000_000)) == 1
  expect log(2, 3).compare(Exponent(1_584_962_500_721_156_182, 1_000_000_000_000_000_000)) == -1
}

type Small = Int where -60 <= it <= 60
type Positive = Int where 1 <= it <= 60

expect Rational(6, -4) == Rational(-3, 2)
expect Rational(0, -7) == Rational(0)
expect Rational(6, 3).to_int() == 2 and Rational(1, 2).to_int() is none
expect common_denominator([Rational(1, 4), Rational(-5, 6), Rational(7)]) == Rational(12)

test "arithmetic agrees with the school rules" (a: Small, b: Positive, c: Small, d: Positive) {
  left = Rational(a, b)
  right = Rational(c, d)
  expect left.plus(right) == Rational(a * d + c * b, b * d)
  expect left.times(right) == Rational(a * c, b * d)
  expect left.negated() == Rational(-a, b)
  expect left.compare(right) == (a * d - c * b).sign()
  if c != 0 { expect left.over(right) == Rational(a * d, b * c) }
}

test "nothing overflows" {
  extreme = Rational(each(Int.max_value(), Int.min_value()), 3)
  expect extreme.times(extreme).over(extreme) == extreme
  expect extreme.times(extreme).compare(extreme) == 1
}

test "a fraction is in lowest terms, however large the common factor" (top: Small, bottom: Small) {
  if bottom == 0 { return }

  factor = Integer.from_int(each(1, -6, Int.max_value())).pow(each(1, 9))
  fraction = reduced(factor.mul_int(top), factor.mul_int(bottom))
  common = top.gcd(bottom) * bottom.sign()
  expect fraction.numerator.to_int() == top / common
  expect fraction.denominator.to_int() == bottom / common
}

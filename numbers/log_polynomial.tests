type Small = Int where -9 <= it <= 9

// Returns a + b ln(2) + c ln(3) + d ln(5).
fn linear(parts: [Small; 4]) -> LogPolynomial {
  LogPolynomial(parts[0]).plus(LogPolynomial.ln([(2, parts[1]), (3, parts[2]), (5, parts[3])]))
}

fn linear_float(parts: [Small; 4]) -> F64 {
  F64(parts[0])
    + F64(parts[1]) * F64(2).ln()
    + F64(parts[2]) * F64(3).ln()
    + F64(parts[3]) * F64(5).ln()
}

test "signs agree with floats" (a: [Small; 4], b: [Small; 4], c: [Small; 4]) {
  value = linear_float(a) * linear_float(b) - linear_float(c)
  expected = if value.abs() < 1e-11 { 0 } else if value > 0.0 { 1 } else { -1 }
  expect linear(a).times(linear(b)).minus(linear(c)).sign() == expected
}

test "dividing undoes multiplying" (a: [Small; 4], b: [Small; 4], c: [Small; 4]) {
  factor = linear(b).times(linear(c)).plus(linear(a))
  if factor.is_zero() { return }
  expect linear(a).times(factor).over_factor(factor) == linear(a)
}

test "a logarithm's range holds it, and is narrow" {
  number = each(2, 3, 5, 7, 127, 65_537, Int.max_value())
  range = ln_range(number, 32)
  low = range.low.to_float() else panic("it fits")
  high = range.high.to_float() else panic("it fits")
  expect low <= F64(number).ln() * 4_294_967_296.0 <= high < low + 3_000.0
}

test "signs are right beyond the precision of floats" {
  // These come from two fractions that lie on either side of log_2(3), within 10^-32 of it.
  expect LogPolynomial.ln([(3, 6_234_549_927_241_963), (2, -9_881_527_843_552_324)]).sign() == 1
  expect LogPolynomial.ln([(3, 397_560_349_370_386_783), (2, -630_118_245_525_664_765)]).sign()
    == -1
}

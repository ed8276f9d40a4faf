type Small = Int where 1 <= it <= 40

fn log(base: Positive, number: Positive) -> Exponent {
  Exponent.log(Fraction(base), Fraction(number))
}

test "equal numbers have one spelling" {
  expect log(2, 8) == Exponent(3)
  expect log(8, 4) == Exponent(2, 3)
  expect log(7, 1) == Exponent(0)
  expect log(4, 9) == log(2, 3)
  expect log(2, 6) == log(2, 3).plus(Exponent(1))
  expect log(6, 2).plus(log(6, 3)) == Exponent(1)
  expect Exponent.log(Fraction(9, 4), Fraction(8, 27)) == Exponent(-3, 2)
}

test "only a product of two logarithms is refused" {
  expect log(2, 3).times(Exponent(2)) == log(2, 9)
  expect Exponent(1, 2).times(log(2, 3)) == log(4, 3)
  expect log(2, 3).times(log(2, 7)) is none
}

test "logarithms turn products into sums" (below: Small, extra: Small, a: Small, b: Small) {
  base = Fraction(below + extra, below)
  sum = Exponent.log(base, Fraction(a)).plus(Exponent.log(base, Fraction(b)))
  expect sum == Exponent.log(base, Fraction(a * b))
  expect Exponent.log(base, base) == Exponent(1)
}

test "comparisons agree with floats" (a: [Small; 3], b: [Small; 3]) {
  exact = [a, b].map(x => Exponent.log(Fraction(x[0] + x[1], x[0]), Fraction(x[2])))
  floats = [a, b].map(x => F64(x[2]).ln() / (F64(x[0] + x[1]) / F64(x[0])).ln())
  gap = floats[0] - floats[1]
  expected = if gap.abs() < 1e-11 { 0 } else if gap > 0.0 { 1 } else { -1 }
  expect exact[0].compare(exact[1]) == expected
  expect (exact[0] == exact[1]) == (expected == 0)
}

test "a logarithm is told from its first 18 decimal places" {
  expect log(2, 3).compare(Exponent(1_584_962_500_721_156_181, 1_000_000_000_000_000_000)) == 1
  expect log(2, 3).compare(Exponent(1_584_962_500_721_156_182, 1_000_000_000_000_000_000)) == -1
}

// log_base(number) / divisor, where the base is `(below + extra) / below`, raised to `degree`.
type Part { below: Tiny, extra: Tiny, degree: Tiny, number: (Small, Small), divisor: Tiny }
type Tiny = Int where 1 <= it <= 4

fn Part.base(self) -> Fraction {
  Fraction((@below + @extra).pow(@degree), @below.pow(@degree))
}

fn Part.exact(self) -> Exponent {
  Exponent.log(@base(), Fraction(@number.0, @number.1)).scaled(Rational(1, @divisor))
}

fn Part.float(self) -> F64 {
  base = F64(@base().numerator) / F64(@base().denominator)
  (F64(@number.0) / F64(@number.1)).ln() / base.ln() / F64(@divisor)
}

fn ln_of(factors: [(Int, Int)]) -> F64 {
  var total = 0.0
  for (prime, power) in factors { total += F64(power) * F64(prime).ln() }
  total
}

fn float_of(exponent: Exponent) -> F64 {
  fraction = exponent.rational
  var total = fraction.numerator.divide_to_float(fraction.denominator) else panic("it fits")
  for (logarithm, weight) in exponent.logs {
    multiple = float_of(Exponent.from_rational(weight))
    total += multiple * F64(logarithm.prime).ln() / ln_of(logarithm.base)
  }

  total
}

test "arithmetic keeps an exponent's value, and its bases in normal form" (a: Part, b: Part) {
  (x, y) = (a.exact(), b.exact())
  var results = List.filled(1, (x.plus(y.negated()), a.float() - b.float()))
  if x.times(y) is some(product) { results.push((product, a.float() * b.float())) }
  if x.times_log_of_two(b.base()) is some(product) {
    results.push((product, a.float() * Part { ..b, number: (2, 1), divisor: 1 }.float()))
  }

  for (exact, float) in results {
    expect (float_of(exact) - float).abs() < 1e-9
    for (logarithm, _) in exact.logs {
      expect ln_of(logarithm.base) > 0.0
      expect not any degree in 2..64 { logarithm.base.all(factor => factor.1 % degree == 0) }
    }
  }
}

test "sums of logarithms are equal just when their values are" {
  var logs = List<(Exponent, F64)>()
  for base in [Fraction(2), Fraction(3), Fraction(4), Fraction(6), Fraction(3, 2), Fraction(9, 4)] {
    ln_base = (F64(base.numerator) / F64(base.denominator)).ln()
    for number in [Fraction(1), Fraction(2), Fraction(3), Fraction(12), Fraction(4, 9)] {
      ln_number = (F64(number.numerator) / F64(number.denominator)).ln()
      logs.push((Exponent.log(base, number), ln_number / ln_base))
    }
  }

  sums = logs.flat_map(a => logs.map(b => (a.0.plus(b.0), a.1 + b.1))).sorted_by(sum => sum.1)
  for at in 1..sums.size {
    (lower, higher) = (sums[at - 1], sums[at])
    is_equal = higher.1 - lower.1 < 1e-11
    expect (higher.0 == lower.0) == is_equal
    expect higher.0.compare(lower.0) == if is_equal { 0 } else { 1 }
  }
}

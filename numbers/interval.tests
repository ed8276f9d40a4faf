import big { Integer }

import ./exponent { Fraction }

fn exactly(value: F64) -> Rational {
  (mantissa, power) = value.frexp()
  digits = Integer.from_float(mantissa.ldexp(53)) else panic("{value} isn't finite")
  above = Rational.from_decimal(digits.shl(max(power - 53, 0)), 0)
  above.over(Rational.from_decimal(Integer.from_int(1).shl(max(53 - power, 0)), 0))
}

fn Interval.holds(self, value: Rational) -> Bool {
  (@low == -F64.infinity() or exactly(@low).compare(value) <= 0)
    and (@high == F64.infinity() or exactly(@high).compare(value) >= 0)
}

// The ends of the range are past what a float can hold.
type Number { top: Int, tens: Int where 0 <= it <= 400, places: Int where 0 <= it <= 400 }

fn Number.value(self) -> Rational {
  Rational.from_decimal(Integer.from_int(10).pow(@tens).mul_int(@top), @places)
}

test "an interval holds the exact answer" (first: Number, second: Number) {
  (a, b) = (first.value(), second.value())
  (x, y) = (Interval.from_rational(a), Interval.from_rational(b))
  expect x.holds(a) and x.negated().holds(a.negated())
  expect x.plus(y).holds(a.plus(b))
  expect x.times(y).holds(a.times(b))
  if b.sign() > 0 {
    expect x.over(y).holds(a.over(b))
    expect y.raised(Interval.around(3.0)).holds(b.times(b).times(b))
    expect y.times(y).raised(Interval.around(0.5)).holds(b)
    if b.compare(Rational(1)) > 0 { expect y.times(y).log(y).holds(Rational(2)) }
  }
}

test "an irrational exponent is bounded closely" {
  (base, number) = each((Fraction(2), 3), (Fraction(3, 2), 2), (Fraction(100), 7))
  power = Interval.from_exponent(Exponent.log(base, Fraction(number)))
  back = Interval.from_rational(Rational(base.numerator, base.denominator)).raised(power)
  expect back.holds(Rational(number)) and back.high - back.low < 1e-12
}

test "rounding doesn't give a sign to zero" {
  tenths = [1, 2, -3].map(count => Interval.from_rational(Rational(count, 10)))
  expect tenths[0].plus(tenths[1]).plus(tenths[2]).holds(Rational(0))
}

test "zero times an unknown number is still bounded" {
  unknown = Interval(F64.nan(), F64.nan())
  expect Interval { low: 0.0, high: 0.0 }.times(unknown).holds(Rational(0))
  expect Interval { low: 0.0, high: 1.0 }.times(unknown) == unknown
}

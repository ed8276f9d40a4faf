// Exact fractions of any size, so that arithmetic on exponents never rounds or overflows.

import big { Integer }

// It's always in lowest terms, so `==` compares values.
pub type Rational { pub readonly numerator: Integer, pub readonly denominator: Integer }
  where denominator.sign() > 0

pub fn Rational.new(numerator: Int, denominator: Int = 1) -> Rational {
  require denominator != 0

  reduced(Integer.from_int(numerator), Integer.from_int(denominator))
}

// Returns `digits / 10^places`.
pub fn Rational.from_decimal(take digits: Integer, places: Size) -> Rational {
  reduced(digits, Integer.from_int(10).pow(places))
}

fn reduced(take numerator: Integer, take denominator: Integer) -> Rational {
  if denominator.to_int() == 1 { return Rational { numerator, denominator } }

  // Giving the divisor the denominator's sign leaves the denominator positive.
  common = numerator.magnitude.gcd(denominator.magnitude)
  divisor = Integer.from_sign_and_magnitude(denominator.negative, common)
  Rational { numerator: quotient(numerator, divisor), denominator: quotient(denominator, divisor) }
}

// Divides by a number that isn't zero, and rounds down.
pub fn quotient(dividend: Integer, divisor: Integer) -> Integer {
  division = dividend.div_rem_floor(divisor) else panic("the divisor is zero")
  division.quotient
}

pub fn Rational.sign(self) -> Int { @numerator.sign() }
pub fn Rational.is_zero(self) -> Bool { @numerator.is_zero() }
pub fn Rational.is_whole(self) -> Bool { @denominator.to_int() == 1 }

pub fn Rational.to_int(self) -> Int? {
  if @is_whole() { @numerator.to_int() } else { none }
}

pub fn Rational.negated(self) -> Rational {
  Rational { numerator: @numerator.neg(), denominator: @denominator }
}

pub fn Rational.plus(self, other: Rational) -> Rational {
  numerator = @numerator.mul(other.denominator).add(other.numerator.mul(@denominator))
  reduced(numerator, @denominator.mul(other.denominator))
}

pub fn Rational.times(self, other: Rational) -> Rational {
  reduced(@numerator.mul(other.numerator), @denominator.mul(other.denominator))
}

pub fn Rational.over(self, divisor: Rational) -> Rational {
  require not divisor.is_zero()

  reduced(@numerator.mul(divisor.denominator), @denominator.mul(divisor.numerator))
}

// Returns -1, 0 or 1, as this number is less than, equal to or greater than the other.
pub fn Rational.compare(self, other: Rational) -> Int {
  if @denominator == other.denominator { return @numerator.compare(other.numerator) }
  @numerator.mul(other.denominator).compare(other.numerator.mul(@denominator))
}

// Returns the least positive whole number whose product with each fraction is whole.
pub fn common_denominator(fractions: [Rational]) -> Rational {
  var common = Rational(1)
  for fraction in fractions {
    common.numerator = common.numerator.mul(fraction.times(common).denominator)
  }

  common
}

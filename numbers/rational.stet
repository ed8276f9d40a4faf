// Exact fractions of any size, so that arithmetic on exponents never rounds or overflows.

import big { Integer }

// It's always in lowest terms, so `==` compares values. That's only tested, as big's gcd is.
pub type Rational { pub readonly numerator: Integer, pub readonly denominator: Integer }
  where denominator.sign() > 0

// These two are exact, for claims.
pub spec fn Rational.top(self) -> Int { @numerator.value() }

pub spec fn Rational.bottom(self) -> Int {
  claim result > 0

  @denominator.value()
}

pub spec fn Rational.is_ratio(self, top: Int, bottom: Int) -> Bool {
  @top() * bottom == top * @bottom()
}

pub spec fn Rational.is_in_lowest_terms(self) -> Bool {
  every other: Rational {
    if other.is_ratio(@top(), @bottom()) { @bottom() <= other.bottom() }
  }
}

pub proof fn lowest_terms_are_unique(a: Rational, b: Rational) {
  require a.is_in_lowest_terms(), b.is_in_lowest_terms(), a.is_ratio(b.top(), b.bottom())
  claim a == b

  a.numerator.equals_by_value(b.numerator)
  a.denominator.equals_by_value(b.denominator)
}

pub fn Rational.new(numerator: Int, denominator: Int = 1) -> Rational {
  require denominator != 0
  claim result.is_ratio(numerator, denominator)

  reduced(Integer.from_int(numerator), Integer.from_int(denominator))
}

// Returns `digits / 10^places`.
pub fn Rational.from_decimal(take digits: Integer, places: Size) -> Rational {
  reduced(digits, Integer.from_int(10).pow(places))
}

fn reduced(take numerator: Integer, take denominator: Integer) -> Rational {
  claim result.is_ratio(numerator.value(), denominator.value())

  if denominator.to_int() == 1 { return Rational { numerator, denominator } }

  // Giving the divisor the denominator's sign leaves the denominator positive.
  common = numerator.magnitude.gcd(denominator.magnitude)
  divisor = Integer.from_sign_and_magnitude(denominator.negative, common)
  Rational {
    numerator: exact_quotient(numerator, divisor),
    denominator: exact_quotient(denominator, divisor),
  }
}

fn exact_quotient(dividend: Integer, factor: Integer) -> Integer {
  claim result.value() * factor.value() == dividend.value()

  division = dividend.div_rem_floor(factor) else panic("the divisor is zero")
  if not division.remainder.is_zero() { panic("the divisor isn't a factor") }
  division.quotient
}

// Divides by a number that isn't zero, and rounds down.
pub fn quotient(dividend: Integer, divisor: Integer) -> Integer {
  division = dividend.div_rem_floor(divisor) else panic("the divisor is zero")
  division.quotient
}

pub fn Rational.sign(self) -> Int {
  claim result == @top().sign()

  @numerator.sign()
}

pub fn Rational.is_zero(self) -> Bool { @numerator.is_zero() }
pub fn Rational.is_whole(self) -> Bool { @denominator.to_int() == 1 }

pub fn Rational.to_int(self) -> Int? {
  if @is_whole() { @numerator.to_int() } else { none }
}

pub fn Rational.negated(self) -> Rational {
  claim result.is_ratio(-@top(), @bottom())

  Rational { numerator: @numerator.neg(), denominator: @denominator }
}

pub fn Rational.plus(self, other: Rational) -> Rational {
  claim result.is_ratio(
    @top() * other.bottom() + other.top() * @bottom(),
    @bottom() * other.bottom(),
  )

  numerator = @numerator.mul(other.denominator).add(other.numerator.mul(@denominator))
  reduced(numerator, @denominator.mul(other.denominator))
}

pub fn Rational.times(self, other: Rational) -> Rational {
  claim result.is_ratio(@top() * other.top(), @bottom() * other.bottom())

  reduced(@numerator.mul(other.numerator), @denominator.mul(other.denominator))
}

pub fn Rational.over(self, divisor: Rational) -> Rational {
  require not divisor.is_zero()
  claim result.is_ratio(@top() * divisor.bottom(), @bottom() * divisor.top())

  reduced(@numerator.mul(divisor.denominator), @denominator.mul(divisor.numerator))
}

// Returns -1, 0 or 1, as this number is less than, equal to or greater than the other.
pub fn Rational.compare(self, other: Rational) -> Int {
  claim result == (@top() * other.bottom() - other.top() * @bottom()).sign()

  if @denominator == other.denominator { return @numerator.compare(other.numerator) }
  @numerator.mul(other.denominator).compare(other.numerator.mul(@denominator))
}

// Returns the least positive whole number whose product with each fraction is whole.
pub fn common_denominator(fractions: [Rational]) -> Rational {
  var common = Rational(1)
  for fraction in fractions {
    common.numerator = common.numerator.mul(fraction.times(common).denominator)
  }

  common
}

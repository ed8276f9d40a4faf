// The numbers that a size can be raised to, such as 2, 1/3 or `1 + log_2(3)`. They're exact, since
// rounding one could make two different costs equal, or two equal costs different.

import ./log_polynomial { LogPolynomial }
import ./primes { Positive }
import ./rational { Rational }
import ./sparse

// A positive fraction, written as `Fraction(2)` or `Fraction(3, 2)`.
pub data Fraction { numerator: Positive, denominator: Positive }

pub fn Fraction.new(numerator: Positive, denominator: Positive = 1) -> Fraction {
  Fraction { numerator, denominator }
}

// The logarithm of a prime. The base is given as primes and their powers.
pub data Logarithm { base: List<(Int, Int)>, prime: Int }

Logarithm is Ordered

// A fraction plus multiples of logarithms. It has one spelling, so that `==` compares values. That
// takes these claims, and that each base is over 1 and isn't a power of another fraction.
pub type Exponent {
  pub readonly rational: Rational,
  pub readonly logs: List<(Logarithm, Rational)>,
}
  claim sparse.has_rising_keys(@logs)
  claim every entry in @logs { not entry.1.is_zero() and is_basic(entry.0) }

// The logarithm of the base's smallest prime can be written with those of its other primes.
spec fn is_basic(logarithm: Logarithm) -> Bool {
  logarithm.base.first() is some((smallest, _)) and logarithm.prime != smallest
}

fn from_parts(take constant: Rational, take logs: List<(Logarithm, Rational)>) -> Exponent {
  proved require every entry in logs { is_basic(entry.0) }

  collected = sparse.collect(logs, (a, b) => a.plus(b), weight => weight.is_zero())
  Exponent { rational: constant, logs: collected }
}

pub fn Exponent.new(numerator: Int, denominator: Positive = 1) -> Exponent {
  Exponent.from_rational(Rational(numerator, denominator))
}

pub fn Exponent.from_rational(take value: Rational) -> Exponent {
  Exponent { rational: value, logs: [] }
}

pub fn Exponent.log(base: Fraction, number: Fraction) -> Exponent {
  require base.numerator > base.denominator

  // If the base is `root^degree`, then log_base(x) is log_root(x) / degree.
  base_factors = primes.factors(base.numerator, base.denominator)
  var degree = 0
  for (_, power) in base_factors { degree = degree.gcd(power) }
  root = base_factors.map(((prime, power)) => (prime, power / degree))

  var total = Exponent(0)
  for (prime, power) in primes.factors(number.numerator, number.denominator) {
    total = total.plus(log_of_prime(root, prime).scaled(Rational(power, degree)))
  }

  total
}

fn log_of_prime(base: List<(Int, Int)>, prime: Int) -> Exponent {
  proved require sparse.has_rising_keys(base)

  (smallest, smallest_power) = base[0]
  if prime != smallest {
    return from_parts(Rational(0), [(Logarithm { base, prime }, Rational(1))])
  }

  // The base's own logarithm is 1, which gives this one in terms of its other primes.
  others = base[1..].map(((other, power)) => {
    (Logarithm { base, prime: other }, Rational(-power, smallest_power))
  })

  from_parts(Rational(1, smallest_power), others)
}

pub fn Exponent.is_zero(self) -> Bool { @rational.is_zero() and @logs.is_empty() }

pub fn Exponent.to_int(self) -> Int? {
  if @logs.is_empty() { @rational.to_int() } else { none }
}

pub fn Exponent.negated(self) -> Exponent {
  logs = @logs.map(((logarithm, weight)) => (logarithm, weight.negated()))
  Exponent { rational: @rational.negated(), logs }
}

pub fn Exponent.plus(take self, other: Exponent) -> Exponent {
  from_parts(@rational.plus(other.rational), @logs + other.logs)
}

pub fn Exponent.scaled(self, factor: Rational) -> Exponent {
  logs = @logs.map(((logarithm, weight)) => (logarithm, weight.times(factor)))
  from_parts(@rational.times(factor), logs)
}

// Returns none if both are irrational, since an Exponent can't hold a product of logarithms.
pub fn Exponent.times(self, other: Exponent) -> Exponent? {
  if other.logs.is_empty() { return @scaled(other.rational) }
  if @logs.is_empty() { other.scaled(@rational) } else { none }
}

// Multiplies by `log_base(2)`, which turns each `log_2(x)` into `log_base(x)`. Returns none as
// `times` does, if there are logarithms to other bases.
pub fn Exponent.times_log_of_two(self, base: Fraction) -> Exponent? {
  require base.numerator > base.denominator

  log_of_two = Exponent.log(base, Fraction(2))
  if @logs.any(((logarithm, _)) => logarithm.base != [(2, 1)]) { return @times(log_of_two) }

  var total = log_of_two.scaled(@rational)
  for (logarithm, weight) in @logs {
    total = total.plus(Exponent.log(base, Fraction(logarithm.prime)).scaled(weight))
  }

  total
}

pub fn Exponent.sign(self) -> Int {
  if @logs.is_empty() { @rational.sign() } else { clear_denominators([self])[0].sign() }
}

// Returns -1, 0 or 1, as this number is less than, equal to or greater than the other.
pub fn Exponent.compare(self, other: Exponent) -> Int {
  if @logs == other.logs { return @rational.compare(other.rational) }
  @plus(other.negated()).sign()
}

// Multiplies all the exponents by one positive number, which leaves no division in any of them.
pub fn clear_denominators(exponents: [Exponent]) -> List<LogPolynomial> {
  var fractions = List<Rational>(), bases = List<List<(Int, Int)>>()
  for exponent in exponents {
    fractions.push(exponent.rational)
    for (logarithm, weight) in exponent.logs {
      fractions.push(weight)
      bases.push_unique(logarithm.base)
    }
  }

  scale = rational.common_denominator(fractions)
  exponents.map(exponent => {
    var total = times_logs(exponent.rational.times(scale), bases)
    for (logarithm, weight) in exponent.logs {
      others = times_logs(weight.times(scale), bases.filter(base => base != logarithm.base))
      total = total.plus(others.times(LogPolynomial.ln([(logarithm.prime, 1)])))
    }

    total
  })
}

fn times_logs(whole: Rational, numbers: [List<(Int, Int)>]) -> LogPolynomial {
  var product = LogPolynomial.from_integer(whole.numerator)
  for number in numbers { product = product.times(LogPolynomial.ln(number)) }
  product
}

// Real numbers such as `3 ln(2) ln(5) - 2 ln(3)^2`, which are polynomials in the logarithms of
// primes. Every question about which exponent is larger comes down to the sign of one of these.

import big { Integer }

import ./rational { quotient }
import ./sparse

// Each term is a sorted list of primes, whose logarithms are multiplied, and its coefficient.
pub type LogPolynomial { terms: List<(List<Int>, Integer)> }
  claim sparse.has_rising_keys(@terms)
  claim every term in @terms { not term.1.is_zero() }

fn from_terms(take terms: List<(List<Int>, Integer)>) -> LogPolynomial {
  LogPolynomial { terms: sparse.collect(terms, (a, b) => a.add(b), value => value.is_zero()) }
}

pub fn LogPolynomial.new(value: Int) -> LogPolynomial {
  LogPolynomial.from_integer(Integer.from_int(value))
}

pub fn LogPolynomial.from_integer(take value: Integer) -> LogPolynomial {
  from_terms([(List<Int>(), value)])
}

// Returns the natural logarithm of a number that's given as primes and their powers.
pub fn LogPolynomial.ln(factors: [(Int, Int)]) -> LogPolynomial {
  from_terms(factors.map(((prime, power)) => (List.filled(1, prime), Integer.from_int(power))))
}

pub fn LogPolynomial.is_zero(self) -> Bool { @terms.is_empty() }

pub fn LogPolynomial.negated(self) -> LogPolynomial {
  LogPolynomial { terms: @terms.map(((primes, coefficient)) => (primes, coefficient.neg())) }
}

pub fn LogPolynomial.plus(take self, other: LogPolynomial) -> LogPolynomial {
  from_terms(@terms + other.terms)
}

pub fn LogPolynomial.minus(take self, other: LogPolynomial) -> LogPolynomial {
  @plus(other.negated())
}

pub fn LogPolynomial.times(self, other: LogPolynomial) -> LogPolynomial {
  var terms = List<(List<Int>, Integer)>()
  for (primes, coefficient) in @terms {
    for (other_primes, other_coefficient) in other.terms {
      terms.push(((primes + other_primes).sorted(), coefficient.mul(other_coefficient)))
    }
  }

  from_terms(terms)
}

// Divides by a polynomial that's known to be a factor of this one.
pub fn LogPolynomial.over_factor(self, factor: LogPolynomial) -> LogPolynomial {
  (factor_primes, factor_coefficient) = factor.leading_term() else panic("the divisor is zero")

  var answer = LogPolynomial(0), rest = copy self
  while rest.leading_term() is some((primes, coefficient)) {
    var remaining = copy primes
    for prime in factor_primes {
      _ = remaining.remove(remaining.find(prime) else panic("the divisor isn't a factor"))
    }

    step = from_terms([(remaining, quotient(coefficient, factor_coefficient))])
    if step.is_zero() { panic("the divisor isn't a factor") }
    answer = answer.plus(step)
    rest = rest.minus(step.times(factor))
  }

  answer
}

fn LogPolynomial.leading_term(self) -> (List<Int>, Integer)? {
  @terms.max_by(((primes, _)) => (primes.size, primes))
}

// Returns -1, 0 or 1. It never rounds: it narrows a range around the value until the range excludes
// zero. That ends for every nonzero polynomial if Schanuel's conjecture holds, and no answer that
// it gives depends on the conjecture.
pub fn LogPolynomial.sign(self) -> Int {
  if @is_zero() { return 0 }
  if @terms.all(term => term.1.negative) { return -1 }
  if @terms.all(term => not term.1.negative) { return 1 }

  var bits: Size = 16
  loop {
    range = @range(bits)
    if range.low.sign() > 0 { return 1 }
    if range.high.sign() < 0 { return -1 }
    bits *= 2
  }
}

type Range { low: Integer, high: Integer }

// Bounds the value times 2^(bits * degree).
fn LogPolynomial.range(self, bits: Size) -> Range {
  degree = @terms.map(term => term.0.size).max() else 0

  var total = Range { low: Integer.from_int(0), high: Integer.from_int(0) }
  for (primes, coefficient) in @terms {
    var low = coefficient.shl(bits * (degree - primes.size))
    var high = copy low
    for prime in primes {
      logarithm = ln_range(prime, bits)
      low = low.mul(logarithm.low)
      high = high.mul(logarithm.high)
    }

    if coefficient.negative { swap(edit low, edit high) }
    total = Range { low: total.low.add(low), high: total.high.add(high) }
  }

  total
}

// Bounds ln(number) * 2^bits, as `doublings * ln(2) + ln(number / 2^doublings)`.
fn ln_range(number: Int, bits: Size) -> Range {
  var doublings = 0, power = 1
  while power <= number / 2 {
    power *= 2
    doublings += 1
  }

  two = ln_ratio_range(2, 1, bits)
  rest = ln_ratio_range(number, power, bits)
  Range {
    low: two.low.mul_int(doublings).add(rest.low),
    high: two.high.mul_int(doublings).add(rest.high),
  }
}

// Bounds ln(top / bottom) * 2^bits, for a ratio from 1 to 2. The logarithm is
// `2 (z + z^3/3 + z^5/5 + …)`, where `z = (top - bottom) / (top + bottom)` is at most 1/3.
fn ln_ratio_range(top: Int, bottom: Int, bits: Size) -> Range {
  difference = Integer.from_int(top).sub_int(bottom)
  sum = Integer.from_int(top).add_int(bottom)

  var power = quotient(difference.shl(bits + 1), sum), low = Integer.from_int(0), count = 0
  while not power.is_zero() {
    low = low.add(quotient(power, Integer.from_int(2 * count + 1)))
    power = quotient(power.mul(difference).mul(difference), sum.mul(sum))
    count += 1
  }

  // Rounding leaves each power short by less than 9/8, and so each term by less than 3. The terms
  // that were left out come to less than 2.
  Range { high: low.add_int(3 * count + 2), low }
}

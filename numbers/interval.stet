// Bounds on a real number that can't be held exactly, such as `2 ln(3) - sqrt(2)`. Every step
// rounds outward, so rounding can hide a number's sign, but never gives the wrong one.

import ./exponent { Exponent }
import ./rational { Rational }

// The ends may be infinite, but the number never is.
pub data Interval { low: F64, high: F64 }

// Takes ends that were rounded, and moves each out past the error of arithmetic, `ln` or `exp`.
pub fn Interval.new(low: F64, high: F64) -> Interval {
  Interval { low: moved_toward(low, -F64.infinity()), high: moved_toward(high, F64.infinity()) }
}

fn moved_toward(end: F64, limit: F64) -> F64 {
  if end.is_nan() { limit } else { end.nextafter(limit).nextafter(limit) }
}

pub fn Interval.around(value: F64) -> Interval { Interval(value, value) }

pub fn Interval.from_rational(value: Rational) -> Interval {
  nearest = value.numerator.divide_to_float(value.denominator)
  Interval.around(nearest else F64.infinity().copysign(F64(value.sign())))
}

pub fn Interval.from_exponent(value: Exponent) -> Interval {
  var total = Interval.from_rational(value.rational)
  for (logarithm, weight) in value.logs {
    ratio = ln_of([(logarithm.prime, 1)]).over(ln_of(logarithm.base))
    total = total.plus(ratio.times(Interval.from_rational(weight)))
  }

  total
}

// Takes a number as primes and their powers.
fn ln_of(factors: [(Int, Int)]) -> Interval {
  var total = Interval.around(0.0)
  for (prime, power) in factors {
    total = total.plus(Interval.around(F64(prime)).ln().times(Interval.around(F64(power))))
  }

  total
}

pub fn Interval.negated(self) -> Interval { Interval { low: -@high, high: -@low } }

pub fn Interval.plus(self, other: Interval) -> Interval {
  Interval(@low + other.low, @high + other.high)
}

pub fn Interval.times(self, other: Interval) -> Interval {
  // Zero times an infinite end is NaN, and the other corners cover it.
  var low = F64.nan(), high = F64.nan()
  for corner in [@low * other.low, @low * other.high, @high * other.low, @high * other.high] {
    low = low.min_ignoring_nan(corner)
    high = high.max_ignoring_nan(corner)
  }

  Interval(low, high)
}

// The divisor has to be positive, though its bounds needn't show that.
pub fn Interval.over(self, divisor: Interval) -> Interval {
  @times(divisor.raised(Interval.around(-1.0)))
}

// The number has to be positive, and the base over 1.
pub fn Interval.log(self, base: Interval) -> Interval { @ln().over(base.ln()) }

fn Interval.ln(self) -> Interval { Interval(@low.ln(), @high.ln()) }

// The number has to be positive, though its bounds needn't show that.
pub fn Interval.raised(self, power: Interval) -> Interval {
  exponent = @ln().times(power)
  Interval(exponent.low.exp(), exponent.high.exp())
}

// Widens the bounds to take in a value.
pub fn Interval.including(self, value: F64) -> Interval {
  Interval { low: min(@low, value), high: max(@high, value) }
}

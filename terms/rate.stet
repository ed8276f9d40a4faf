// How fast a term grows with one size.

import ../numbers/exponent { Exponent }
import ./order { are_fractions, growth_order, leading_exponent_decides }

// The levels are `2^n`, `n`, `log n`, `log log n` and so on. Each is the logarithm of the one
// before it, so any positive power of one outgrows every power of those after it.
pub const exponential_level = 0
pub const power_level = 1
pub const log_level = 2

// A product of the levels, each raised to its exponent. `n^2 log n` is [0, 2, 1].
pub type Rate { pub readonly exponents: List<Exponent> }
  // Otherwise `==` would tell equal rates apart.
  claim if @exponents.last() is some(last) { not last.is_zero() }

pub fn Rate.new(take exponents: List<Exponent>) -> Rate {
  last = exponents.find_last_where(power => not power.is_zero()) else -1
  exponents.truncate(last + 1)
  Rate { exponents }
}

pub fn Rate.constant() -> Rate { Rate { exponents: [] } }

pub fn Rate.single(level: Size, take power: Exponent) -> Rate {
  Rate(List.filled(level, Exponent(0)) + [power])
}

pub fn Rate.at(self, level: Size) -> Exponent { @exponents.get(level) else Exponent(0) }
pub fn Rate.is_constant(self) -> Bool { @exponents.is_empty() }

// Returns the level that decides whether the rate grows, or none if it's constant.
pub fn Rate.leading_level(self) -> Size? { @exponents.find_where(power => not power.is_zero()) }

// Returns -1, 0 or 1, as the rate shrinks, stays constant or grows.
pub fn Rate.sign(self) -> Int {
  claim if are_fractions(@exponents) { (result == 0) == @is_constant() }

  sign_of(@exponents)
}

fn sign_of(exponents: [Exponent]) -> Int {
  claim if are_fractions(exponents) {
    result == growth_order(exponents, []) and result == -growth_order([], exponents)
  } by {
    leading_exponent_decides(exponents)
  }

  leading = exponents.first_where(power => not power.is_zero()) else return 0
  leading.sign()
}

// Returns -1, 0 or 1, as this rate is slower than, the same as or faster than the other.
pub fn Rate.compare(self, other: Rate) -> Int {
  claim if are_fractions(@exponents) and are_fractions(other.exponents) {
    result == growth_order(@exponents, other.exponents)
  }

  common = min(@exponents.size, other.exponents.size)
  for level in 0..common {
    invariant if are_fractions(@exponents) and are_fractions(other.exponents) {
      growth_order(@exponents, other.exponents)
        == growth_order(@exponents[level..], other.exponents[level..])
    }

    order = @exponents[level].compare(other.exponents[level])
    if order != 0 { return order }
  }

  sign_of(@exponents[common..]) - sign_of(other.exponents[common..])
}

pub fn Rate.times(self, other: Rate) -> Rate {
  levels = max(@exponents.size, other.exponents.size)
  Rate(List.filled_by(levels, level => @at(level).plus(other.at(level))))
}

pub fn Rate.inverse(self) -> Rate { Rate { exponents: @exponents.map(power => power.negated()) } }
pub fn Rate.over(self, other: Rate) -> Rate { @times(other.inverse()) }

// Returns none if that would multiply two irrational exponents.
pub fn Rate.raised(self, power: Exponent) -> Rate? {
  var exponents = List<Exponent>()
  for own in @exponents { exponents.push(try own.times(power)) }
  Rate(exponents)
}

pub fn Rate.without_exponential(self) -> Rate {
  @over(Rate.single(exponential_level, @at(exponential_level)))
}

// Returns the rate of `f(1) + f(2) + … + f(n)`, where this is the rate of f.
pub fn Rate.summed(self) -> Rate {
  // A geometric series is about its largest term.
  steepness = @at(exponential_level).sign()
  if steepness != 0 {
    return if steepness > 0 { self } else { Rate.constant() }
  }

  // This integrates. An exponent of -1 passes on to the next level, since dx / x is d(log x).
  var sum = copy self, level = power_level
  loop {
    sum = sum.times(Rate.single(level, Exponent(1)))
    direction = sum.at(level).sign()
    if direction != 0 {
      return if direction > 0 { sum } else { Rate.constant() }
    }

    level += 1
  }
}

// Returns the rate of `f(1) + f(2) + f(4) + … + f(n)`, where this is the rate of f.
pub fn Rate.summed_by_doubling(self) -> Rate {
  if not @at(exponential_level).is_zero() { return @summed() }

  // Without an exponential, f(i) is about the sum of f(j) / j from i to 2 i.
  @over(Rate.single(power_level, Exponent(1))).summed()
}

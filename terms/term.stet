// A product of powers, logarithms and exponentials of sizes, such as `n^2 2^k log m`.

import ../numbers/exponent { Exponent }
import ../numbers/sparse
import ./order { exponents_of, growth_order, has_fractions_only, never_outgrows }
import ./rate { Rate }

pub type Term { pub readonly rates: List<(Text, Rate)> }
  // Otherwise `==` would tell equal terms apart.
  claim sparse.has_rising_keys(@rates)
  claim every entry in @rates { not entry.1.is_constant() }

// Multiplies the rates.
pub fn Term.new(take rates: List<(Text, Rate)>) -> Term {
  Term { rates: sparse.collect(rates, (a, b) => a.times(b), product => product.is_constant()) }
}

pub fn Term.constant() -> Term { Term { rates: [] } }
pub fn Term.single(take size: Text, take growth: Rate) -> Term { Term([(size, growth)]) }
pub fn Term.has(self, size: Str) -> Bool { @rates.any(entry => entry.0 == size) }
pub fn Term.times(self, other: Term) -> Term { Term(@rates + other.rates) }

pub fn Term.over(self, other: Term) -> Term {
  Term(@rates + other.rates.map(((size, growth)) => (size, growth.inverse())))
}

pub fn Term.without(self, size: Str) -> Term {
  Term { rates: @rates.filter(entry => entry.0 != size) }
}

pub fn Term.rate_of(self, size: Str) -> Rate {
  (_, growth) = @rates.first_where(entry => entry.0 == size) else return Rate.constant()
  growth
}

// Returns none if that would multiply two irrational exponents.
pub fn Term.raised(self, power: Exponent) -> Term? {
  var rates = List<(Text, Rate)>()
  for (size, growth) in @rates { rates.push((size, try growth.raised(power))) }
  Term(rates)
}

// Returns the leading part of this term's logarithm in each size, with its coefficient in base 2.
// For `8^k n^2 log n`, those are `k` with 3 and `log n` with 2.
pub fn Term.log_parts(self) -> List<(Term, read Exponent)> {
  var parts = List<(Term, read Exponent)>()
  for (size, growth) in @rates {
    level = growth.leading_level() else panic("a term has no constant rate")
    parts.push((Term.single(size, Rate.single(level + 1, Exponent(1))), growth.exponents[level]))
  }

  parts
}

// Returns -1, 0 or 1, as this term is slower than, the same as or faster than the other, when only
// one size grows.
pub fn Term.compare_in(self, size: Str, other: Term) -> Int {
  claim if has_fractions_only(self) and has_fractions_only(other) {
    result == growth_order(exponents_of(self, size), exponents_of(other, size))
  }

  mine = @rates.first_where(entry => entry.0 == size)
  theirs = other.rates.first_where(entry => entry.0 == size)
  match (mine, theirs) {
    (some(a), some(b)) => a.1.compare(b.1)
    (some(a), none) => a.1.sign()
    (none, some(b)) => -b.1.sign()
    (none, none) => 0
  }
}

// Returns whether the other term grows at least as fast, however the sizes vary.
pub fn Term.is_within(self, other: Term) -> Bool {
  claim if has_fractions_only(self) and has_fractions_only(other) {
    result == never_outgrows(self, other)
  } by {
    order.rates_are_found(self)
    order.rates_are_found(other)
  }

  @rates.all(entry => @compare_in(entry.0, other) <= 0)
    and other.rates.all(entry => @has(entry.0) or entry.1.sign() > 0)
}

// Breaks ties, in favor of the term that's faster in the first size by name where they differ.
pub fn Term.comes_before(self, other: Term) -> Bool {
  @over(other).rates.first() is some((_, growth)) and growth.sign() > 0
}

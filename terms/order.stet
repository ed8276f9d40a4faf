// Says, for claims, when one term grows at least as fast as another. It calls none of the code that
// compares them. It only covers exponents that are fractions, since a proof has no real numbers.

import ../numbers/exponent { Exponent }
import ../numbers/rational
import ./term { Term }

pub spec fn are_fractions(exponents: [Exponent]) -> Bool {
  every power in exponents { power.logs.is_empty() }
}

pub spec fn has_fractions_only(product: Term) -> Bool {
  every entry in product.rates { are_fractions(entry.1.exponents) }
}

// Returns -1, 0 or 1, as the first rate is slower than, the same as or faster than the second. The
// first level at which their exponents differ decides, and a missing exponent is zero.
pub spec fn growth_order(a: [Exponent], b: [Exponent]) -> Int {
  decreases a.size + b.size
  claim -1 <= result <= 1

  if a.size == 0 and b.size == 0 { return 0 }
  gap = first_gap(a, b)
  if gap != 0 { gap.sign() } else { growth_order(later(a), later(b)) }
}

spec fn first_gap(a: [Exponent], b: [Exponent]) -> Int {
  first_top(a) * first_bottom(b) - first_top(b) * first_bottom(a)
}

spec fn first_top(exponents: [Exponent]) -> Int {
  if exponents.size == 0 { 0 } else { exponents[0].rational.top() }
}

spec fn first_bottom(exponents: [Exponent]) -> Int {
  if exponents.size == 0 { 1 } else { exponents[0].rational.bottom() }
}

spec fn later(exponents: [Exponent]) -> [Exponent] { exponents[min(1, exponents.size)..] }

pub spec fn exponents_of(product: Term, size: Text) -> [Exponent] {
  (_, growth) = product.rates.first_where(entry => entry.0 == size) else return []
  growth.exponents
}

// Sizes vary independently, so there can't be any in which `small` is the faster.
pub spec fn never_outgrows(small: Term, large: Term) -> Bool {
  every size: Text {
    growth_order(exponents_of(small, size), exponents_of(large, size)) <= 0
  }
}

pub proof fn leading_exponent_decides(exponents: [Exponent]) {
  require are_fractions(exponents)
  claim growth_order(exponents, []) == -growth_order([], exponents)
  claim growth_order(exponents, []) == match exponents.first_where(power => not power.is_zero()) {
    some(leading) => leading.rational.top().sign()
    none => 0
  }

  if exponents.size > 0 { leading_exponent_decides(exponents[1..]) }
}

pub proof fn rates_are_found(product: Term) {
  claim every entry in product.rates { exponents_of(product, entry.0) == entry.1.exponents }
}

pub proof fn never_outgrows_itself(product: Term) {
  claim never_outgrows(product, product)

  prove every size: Text {
    growth_order(exponents_of(product, size), exponents_of(product, size)) == 0
  } by {
    order_reverses(exponents_of(product, size), exponents_of(product, size))
  }
}

proof fn order_reverses(a: [Exponent], b: [Exponent]) {
  decreases a.size + b.size
  claim growth_order(a, b) == -growth_order(b, a)

  if a.size + b.size > 0 { order_reverses(later(a), later(b)) }
}

pub proof fn bounds_chain(a: Term, b: Term, c: Term) {
  require never_outgrows(a, b), never_outgrows(b, c)
  claim never_outgrows(a, c)

  prove every size: Text {
    growth_order(exponents_of(a, size), exponents_of(c, size)) <= 0
  } by {
    order_chains(exponents_of(a, size), exponents_of(b, size), exponents_of(c, size))
  }
}

proof fn order_chains(a: [Exponent], b: [Exponent], c: [Exponent]) {
  require growth_order(a, b) <= 0, growth_order(b, c) <= 0
  decreases a.size + b.size + c.size
  claim growth_order(a, c) <= 0

  fractions_chain(
    first_top(a),
    first_bottom(a),
    first_top(b),
    first_bottom(b),
    first_top(c),
    first_bottom(c),
  )
  if a.size + b.size + c.size > 0 and first_gap(a, b) == 0 and first_gap(b, c) == 0 {
    order_chains(later(a), later(b), later(c))
  }
}

// Compares a/p, b/q and c/r.
proof fn fractions_chain(a: Int, p: Int, b: Int, q: Int, c: Int, r: Int) {
  require p > 0, q > 0, r > 0
  claim if a * q <= b * p and b * r <= c * q {
    a * r <= c * p and (a * r == c * p) == (a * q == b * p and b * r == c * q)
  }

  // The gap between the ends is the sum of the two gaps between neighbors.
  prove (c * p - a * r) * q == (b * p - a * q) * r + (c * q - b * r) * p
}

pub spec fn is_in_lowest_terms(exponents: [Exponent]) -> Bool {
  every power in exponents {
    power.logs.is_empty() and power.rational.is_in_lowest_terms()
  }
}

pub spec fn has_reduced_fractions(product: Term) -> Bool {
  every entry in product.rates { is_in_lowest_terms(entry.1.exponents) }
}

// The normal forms are enough: terms that grow equally fast are `==`.
pub proof fn equally_fast_terms_are_equal(a: Term, b: Term) {
  require has_reduced_fractions(a), has_reduced_fractions(b)
  require never_outgrows(a, b), never_outgrows(b, a)
  claim a == b

  prove every size: Text { exponents_of(a, size) == exponents_of(b, size) } by {
    order_reverses(exponents_of(a, size), exponents_of(b, size))
    equally_fast_rates_are_equal(exponents_of(a, size), exponents_of(b, size))
  }

  rates_are_shared(a, b)
  rates_are_shared(b, a)

  // Both lists are sorted by size, so having the same rates makes them equal.
  same_members_sorted(a.rates, b.rates, (x, y) => x.0 < y.0)
}

proof fn rates_are_shared(a: Term, b: Term) {
  require every size: Text { exponents_of(a, size) == exponents_of(b, size) }
  claim every entry in a.rates { b.rates.has(entry) }

  rates_are_found(a)
}

spec fn is_trimmed(exponents: [Exponent]) -> Bool {
  exponents.size == 0 or exponents[exponents.size - 1].rational.top() != 0
}

proof fn equally_fast_rates_are_equal(a: [Exponent], b: [Exponent]) {
  require is_in_lowest_terms(a), is_in_lowest_terms(b), is_trimmed(a), is_trimmed(b)
  require growth_order(a, b) == 0
  decreases a.size + b.size
  claim a == b

  if a.size + b.size > 0 { equally_fast_rates_are_equal(later(a), later(b)) }
  if a.size > 0 and b.size > 0 {
    rational.lowest_terms_are_unique(a[0].rational, b[0].rational)
  }
}

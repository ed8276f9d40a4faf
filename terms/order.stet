// Says, for claims, when one term grows at least as fast as another. It calls none of the code that
// compares them. It only covers exponents that are fractions, since a proof has no real numbers.

import ../numbers/exponent { Exponent }
import ./term { Term }

pub spec fn are_fractions(exponents: [Exponent]) -> Bool {
  every power in exponents { power.logs.is_empty() }
}

pub spec fn has_fractions_only(product: Term) -> Bool {
  every entry in product.rates { are_fractions(entry.1.exponents) }
}

// Returns -1, 0 or 1, as the first rate is slower than, the same as or faster than the second. The
// first level at which their exponents differ decides, and a missing exponent is zero.
pub spec fn growth_order(a: [Exponent], b: [Exponent]) -> Int {
  decreases a.size + b.size
  claim -1 <= result <= 1

  if a.size == 0 and b.size == 0 { return 0 }
  gap = first_top(a) * first_bottom(b) - first_top(b) * first_bottom(a)
  if gap != 0 { gap.sign() } else { growth_order(later(a), later(b)) }
}

spec fn first_top(exponents: [Exponent]) -> Int {
  if exponents.size == 0 { 0 } else { exponents[0].rational.top() }
}

spec fn first_bottom(exponents: [Exponent]) -> Int {
  if exponents.size == 0 { 1 } else { exponents[0].rational.bottom() }
}

spec fn later(exponents: [Exponent]) -> [Exponent] { exponents[min(1, exponents.size)..] }

pub spec fn exponents_of(product: Term, size: Text) -> [Exponent] {
  (_, growth) = product.rates.first_where(entry => entry.0 == size) else return []
  growth.exponents
}

// Sizes vary independently, so there can't be any in which `small` is the faster.
pub spec fn never_outgrows(small: Term, large: Term) -> Bool {
  every size: Text {
    growth_order(exponents_of(small, size), exponents_of(large, size)) <= 0
  }
}

pub proof fn leading_exponent_decides(exponents: [Exponent]) {
  require are_fractions(exponents)
  claim growth_order(exponents, []) == -growth_order([], exponents)
  claim growth_order(exponents, []) == match exponents.first_where(power => not power.is_zero()) {
    some(leading) => leading.rational.top().sign()
    none => 0
  }

  if exponents.size > 0 { leading_exponent_decides(exponents[1..]) }
}

pub proof fn rates_are_found(product: Term) {
  claim every entry in product.rates { exponents_of(product, entry.0) == entry.1.exponents }
}

pub proof fn never_outgrows_itself(product: Term) {
  claim never_outgrows(product, product)

  prove every size: Text {
    growth_order(exponents_of(product, size), exponents_of(product, size)) == 0
  } by {
    order_reverses(exponents_of(product, size), exponents_of(product, size))
  }
}

proof fn order_reverses(a: [Exponent], b: [Exponent]) {
  decreases a.size + b.size
  claim growth_order(a, b) == -growth_order(b, a)

  if a.size + b.size > 0 { order_reverses(later(a), later(b)) }
}

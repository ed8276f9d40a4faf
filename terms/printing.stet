// Writes terms and their sums.

import ../numbers/exponent { Exponent }
import ../numbers/notation { exponent_text, exponential_text }
import ../numbers/sparse
import ./rate { Rate, exponential_level, log_level, power_level }
import ./term { Term }

// Puts the terms that are fastest when all sizes are equal first, as in `m^2 + m n + n^2 + k`.
pub fn sum_text(terms: Set<Term>) -> Text { join_fastest_first(in_text_order(terms)) }

pub proof fn equal_sets_print_alike(a: Set<Term>, b: Set<Term>) {
  require a == b
  claim if sum_text(a) returns left {
    if sum_text(b) returns right { left == right }
  }

  same_members_sorted(in_text_order(a), in_text_order(b), (x, y) => x.0 < y.0)
}

// Gives a set's terms one order, whichever they were added in, and however they compare in growth.
fn in_text_order(terms: Set<Term>) -> List<(Text, Term)> {
  claim sparse.has_rising_keys(result)
  claim every entry in result { terms.has(entry.1) and entry.0 == term_text(entry.1) }
  claim every product in terms {
    any entry in result { entry.1 == product }
  }

  var entries = terms.map(product => (term_text(product), product))
  entries.sort_with((a, b) => a.0 < b.0)
  for at in 1..entries.size {
    if entries[at - 1].0 == entries[at].0 { panic("two terms are printed alike") }
  }

  entries
}

fn join_fastest_first(take entries: List<(Text, Term)>) -> Text {
  var ordered = List<(Rate, Term, Text)>()
  for (text, product) in take entries { ordered.push((overall_rate(product), product, text)) }
  ordered.sort_with((a, b) => if a.0 == b.0 { a.1.comes_before(b.1) } else { a.0.compare(b.0) > 0 })
  ordered.map(entry => entry.2[..]).join(" + ")
}

fn overall_rate(product: Term) -> Rate {
  var overall = Rate.constant()
  for (_, growth) in product.rates { overall = overall.times(growth) }
  overall
}

type Factor { size: Str, level: Size, power: Exponent }

// Puts powers first and logarithms last, as in `n 2^n log n`, so it's clear where a `log` ends.
fn term_text(product: Term) -> Text {
  var factors = List<Factor>()
  for (size, growth) in product.rates {
    for level, power in growth.exponents {
      if not power.is_zero() { factors.push(Factor { size, level, power }) }
    }
  }

  factors.sort_by(factor => (factor.level != power_level, factor.level))

  var above = List<Text>(), below = List<Text>()
  for factor in factors {
    if factor.power.sign() > 0 {
      above.push(factor_text(factor))
    } else {
      below.push(factor_text(Factor { ..factor, power: factor.power.negated() }))
    }
  }

  numerator: Text = if above.is_empty() { "1" } else { above.join(" ") }
  match below {
    [] => numerator
    [only] => "{numerator} / {only}"
    else => "{numerator} / ({below.join(" ")})"
  }
}

fn factor_text(factor: Factor) -> Text {
  Factor { size, level, power } = factor
  if level == exponential_level { return exponential_text(power, size) }

  base = "log ".repeat(level - power_level) + size
  if power == Exponent(1) { return base }
  if power == Exponent(1, 2) { return "sqrt({base})" }
  if level == power_level { return "{base}^{exponent_text(power)}" }
  if level == log_level and power.to_int() is some(whole) { return "log^{whole} {size}" }
  "({base})^{exponent_text(power)}"
}

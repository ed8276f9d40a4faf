// Writes terms and their sums.

import ../numbers/exponent { Exponent }
import ../numbers/notation { exponent_text, exponential_text }
import ./rate { Rate, exponential_level, log_level, power_level }
import ./term { Term }

// Puts the terms that are fastest when all sizes are equal first, as in `m^2 + m n + n^2 + k`.
pub fn sum_text(terms: Set<Term>) -> Text {
  var ordered = terms.map(product => (overall_rate(product), product))
  ordered.sort_with((a, b) => if a.0 == b.0 { a.1.comes_before(b.1) } else { a.0.compare(b.0) > 0 })
  ordered.map(entry => term_text(entry.1)).join(" + ")
}

fn overall_rate(product: Term) -> Rate {
  var overall = Rate.constant()
  for (_, growth) in product.rates { overall = overall.times(growth) }
  overall
}

type Factor { size: Str, level: Size, power: Exponent }

// Puts powers first and logarithms last, as in `n 2^n log n`, so it's clear where a `log` ends.
fn term_text(product: Term) -> Text {
  var factors = List<Factor>()
  for (size, growth) in product.rates {
    for level, power in growth.exponents {
      if not power.is_zero() { factors.push(Factor { size, level, power }) }
    }
  }

  factors.sort_by(factor => (factor.level != power_level, factor.level))

  var above = List<Text>(), below = List<Text>()
  for factor in factors {
    if factor.power.sign() > 0 {
      above.push(factor_text(factor))
    } else {
      below.push(factor_text(Factor { ..factor, power: factor.power.negated() }))
    }
  }

  numerator: Text = if above.is_empty() { "1" } else { above.join(" ") }
  match below {
    [] => numerator
    [only] => "{numerator} / {only}"
    else => "{numerator} / ({below.join(" ")})"
  }
}

fn factor_text(factor: Factor) -> Text {
  Factor { size, level, power } = factor
  if level == exponential_level { return exponential_text(power, size) }

  base = "log ".repeat(level - power_level) + size
  if power == Exponent(1) { return base }
  if power == Exponent(1, 2) { return "sqrt({base})" }
  if level == power_level { return "{base}^{exponent_text(power)}" }
  if level == log_level and power.to_int() is some(whole) { return "log^{whole} {size}" }
  "({base})^{exponent_text(power)}"
}

// Writes exponents as a textbook would, without rounding them.

import ./exponent { Exponent }
import ./rational { Rational }
import ./sparse

// Writes a positive exponent so that it can follow a `^`, as in `1.5`, `(1/3)` or `log_2(7)`.
pub fn exponent_text(power: Exponent) -> Text {
  (first, _) = power.logs.first() else return number_text(power.rational)

  sum = "({sum_text(power)})"
  single = single_log_text(power, first.base) else return sum
  if single.size <= sum.size { single } else { sum }
}

// Writes `2^(rate * size)` for a positive rate, as in `3^n`, `2^(n/2)` or `2^(0.3 n)`.
pub fn exponential_text(rate: Exponent, size: Str) -> Text {
  // Without this, 2^(0.3 n) would be written as 8^(n/10).
  keeps_base_two = rate.logs.is_empty() and not rate.rational.is_whole()
  if not keeps_base_two and as_single_log(rate, [(2, 1)]) is some(log) {
    power = if log.divisor == 1 { "{size}" } else { "({size}/{log.divisor})" }
    return "{number_text(log.number)}^{power}"
  }

  if rate.logs.is_empty() { return "2^({multiple_text(rate.rational, size)})" }
  "2^({exponent_text(rate)} {size})"
}

fn sum_text(power: Exponent) -> Text {
  var parts = List<(Bool, Text)>()
  if not power.rational.is_zero() {
    parts.push((power.rational.sign() < 0, number_text(magnitude(power.rational))))
  }

  for (logarithm, weight) in power.logs {
    base = multiply_out(logarithm.base) else panic("a base is a root of a Fraction")
    log = log_text(base, Rational(logarithm.prime))
    parts.push((weight.sign() < 0, multiple_text(magnitude(weight), log)))
  }

  // The exponent is positive, so this brings a positive part to the front.
  parts.sort_by(part => part.0)
  var text = ""
  for (is_negative, part) in parts {
    if not text.is_empty() {
      text.add(if is_negative { " - " } else { " + " })
    }

    text.add(part)
  }

  text
}

fn magnitude(value: Rational) -> Rational {
  if value.sign() < 0 { value.negated() } else { value }
}

fn single_log_text(power: Exponent, base: [(Int, Int)]) -> Text? {
  log = try as_single_log(power, base)
  var raised = List<(Int, Int)>()
  for (prime, count) in base { raised.push((prime, try count.checked_mul(log.divisor))) }
  log_text(try multiply_out(raised), log.number)
}

fn log_text(base: Rational, number: Rational) -> Text {
  argument = number_text(number)
  "log_{number_text(base)}" + if argument.starts_with("(") { argument } else { "({argument})" }
}

// Stands for `log(number) / divisor`.
type SingleLog { number: Rational, divisor: Int }

// Returns none if the exponent uses another base, or the number would be too long.
fn as_single_log(power: Exponent, base: [(Int, Int)]) -> SingleLog? {
  if power.logs.any(((logarithm, _)) => logarithm.base != base) { return none }

  parts = base.map(((prime, count)) => (prime, power.rational.times(Rational(count))))
    + power.logs.map(((logarithm, weight)) => (logarithm.prime, weight))
  weights = sparse.collect(parts, (a, b) => a.plus(b), weight => weight.is_zero())
  divisor = rational.common_denominator(weights.map(entry => entry.1))

  var factors = List<(Int, Int)>()
  for (prime, weight) in weights { factors.push((prime, try weight.times(divisor).to_int())) }
  SingleLog { number: try multiply_out(factors), divisor: try divisor.to_int() }
}

// Multiplies powers of primes. Returns none unless both halves of the fraction fit in an Int.
fn multiply_out(factors: [(Int, Int)]) -> Rational? {
  var numerator = 1, denominator = 1
  for (prime, count) in factors {
    if not (-64 < count < 64) { return none }
    power = try prime.checked_pow(count.abs())
    edit half = if count > 0 { numerator } else { denominator }
    half = try half.checked_mul(power)
  }

  Rational(numerator, denominator)
}

// Writes a positive multiple, as in `n`, `n/2`, `0.3 n` or `2 n/3`.
fn multiple_text(weight: Rational, unit: Str) -> Text {
  if weight.to_int() == 1 { return unit }
  if weight.numerator.to_int() == 1 { return "{unit}/{weight.denominator}" }
  if decimal_text(weight) is some(decimal) { return "{decimal} {unit}" }
  "{weight.numerator} {unit}/{weight.denominator}"
}

fn number_text(value: Rational) -> Text { decimal_text(value) else fraction_text(value) }
fn fraction_text(value: Rational) -> Text { "({value.numerator}/{value.denominator})" }

// Writes a positive number as a decimal, if that's exact and no longer than the fraction.
fn decimal_text(value: Rational) -> Text? {
  if value.is_whole() { return "{value.numerator}" }

  longest = fraction_text(value).size
  var shifted = copy value
  for places in 1..=longest - 2 {
    shifted = shifted.times(Rational(10))
    if shifted.is_whole() {
      var digits = "{shifted.numerator}".pad_start(places + 1, '0')
      digits.insert(digits.size - places, ".")
      return digits
    }
  }

  none
}

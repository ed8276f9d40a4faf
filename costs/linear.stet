// Works out the exact value of a formula in an exponent, where constant factors matter.

import ../numbers/exponent { Exponent, Fraction }
import ../numbers/primes { Positive }
import ../numbers/rational { Rational }
import ./syntax { Formula }

// A number plus multiples of sizes, such as `n/2 + 3 k - 1`.
pub data Linear { constant: Exponent, multiples: List<(Text, Exponent)> = [] }

// Returns none if the formula doesn't have that form.
pub fn evaluate(formula: Formula) -> Linear? {
  match formula.shape {
    :number(value) => Linear { constant: Exponent.from_rational(value) }
    :size(name) => Linear { constant: Exponent(0), multiples: [(name, Exponent(1))] }
    :sum(parts) => {
      var sum = Linear { constant: Exponent(0) }
      for part in parts { sum = sum.plus(try evaluate(part)) }
      sum
    }
    :product(parts) => {
      var product = Linear { constant: Exponent(1) }
      for part in parts { product = try product.times(try evaluate(part)) }
      product
    }
    :subtracted(inner) | :negated(inner) => (try evaluate(inner)).scaled(Exponent(-1))
    :inverse(inner) => {
      divisor = try (try evaluate(inner)).to_rational()
      if divisor.is_zero() { return none }
      Linear { constant: Exponent.from_rational(Rational(1).over(divisor)) }
    }
    :log(:number(base), inner) => {
      number = try (try evaluate(inner)).to_fraction()
      Linear { constant: Exponent.log(try fraction_of(base), number) }
    }
    :log(_, _) | :power(_, _) => none
  }
}

fn Linear.plus(take self, other: Linear) -> Linear {
  Linear { constant: @constant.plus(other.constant), multiples: @multiples + other.multiples }
}

fn Linear.times(self, other: Linear) -> Linear? {
  if other.multiples.is_empty() { return @scaled(other.constant) }
  if @multiples.is_empty() { other.scaled(@constant) } else { none }
}

fn Linear.scaled(self, factor: Exponent) -> Linear? {
  var multiples = List<(Text, Exponent)>()
  for (name, weight) in @multiples { multiples.push((name, try weight.times(factor))) }
  Linear { constant: try @constant.times(factor), multiples }
}

fn Linear.to_rational(self) -> Rational? {
  if @multiples.is_empty() and @constant.logs.is_empty() { @constant.rational } else { none }
}

// Returns none unless it's a positive fraction of two Ints.
pub fn Linear.to_fraction(self) -> Fraction? { fraction_of(try @to_rational()) }

fn fraction_of(value: Rational) -> Fraction? {
  numerator = try Positive.of(try value.numerator.to_int())
  Fraction(numerator, try Positive.of(try value.denominator.to_int()))
}

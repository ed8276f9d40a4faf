// Big-O costs in several sizes. README.md shows how to use them.
//
// `f` is O(`g`) if one constant times `g` bounds `f` for all sizes of 1 or more. A logarithm is
// never less than 1.

pub module

part costs/building
part costs/conversion
part costs/laws
part costs/loops
part costs/parsing
part costs/recurrences
part costs/substitution
part costs/subtraction

import scan

import ./costs/linear
import ./costs/syntax { Formula }
import ./numbers/exponent { Exponent }
import ./numbers/interval { Interval }
import ./numbers/primes
import ./numbers/squaring
import ./ranking/assumptions
import ./ranking/dropping { accounts_for, displaces, survivors }
import ./ranking/escape
import ./terms/fastest { have_reduced_fractions, is_sum }
import ./terms/names
import ./terms/order { has_fractions_only, never_outgrows }
import ./terms/printing
import ./terms/rate { Rate, exponential_level, log_level, power_level }
import ./terms/term { Term }

// A size's name: a letter followed by letters, digits and underscores, other than `sqrt` or a name
// for logarithms, such as `ln`, `log_B` or `loglog`. A superscript or a loose mark such as `ˆ`
// isn't a letter, and a subscript has to follow a name. Check one from outside with `Name.of`.
pub type Name = names.Name

// An Int that's 1 or more.
pub type Positive = primes.Positive

// A positive fraction, written as `Fraction(2)` or `Fraction(3, 2)`.
pub type Fraction = exponent.Fraction

// Statements that one size never exceeds another, or that one cost is within another. Start with
// `at_most` or `within`, or `Assumptions()` for none.
pub type Assumptions = assumptions.Assumptions

// A sum of terms with no constant factors, in which no term grows at least as fast as another.
pub type Cost { internal readonly terms: Set<Term> }
  claim every kept in @terms {
    every other in @terms { not displaces(other, kept, Assumptions()) }
  }

Cost is Equal

pub Cost is Shown {
  fn text(self) -> Text { "O({@formula()})" }
}

// How one cost compares with another.
// - `grows_slower`: it's O(the other), but the other isn't O(it).
// - `same`: each is O(the other).
// - `grows_faster`: the other is O(it), but it isn't O(the other).
// - `incomparable`: neither is O(the other), so the sizes decide which is larger.
pub type Ranking = grows_slower | same | grows_faster | incomparable

// Why there's no answer. The package refuses rather than give a bound that isn't tight.
pub type Refusal =
  | sum_in_denominator
  | log_of_quotient
  | irrational_product
  | inexact_exponent
  | log_base_not_over_one
  | parts_not_smaller
  | size_in_base_case

pub Refusal is Shown {
  fn text(self) -> Text {
    match self {
      :sum_in_denominator => "can't divide by a sum, as in 1 / (m + n)"
      :log_of_quotient => "can't take the logarithm of one size over another, as in log(n / m)"
      :irrational_product => "can't multiply two irrational exponents, such as log_2(3)"
      :inexact_exponent => "an exponential needs an exact amount, since 2^(2 n) isn't O(2^n)"
      :log_base_not_over_one => "a logarithm's base has to be over 1"
      :parts_not_smaller => "a recurrence never ends unless its parts are smaller than the whole"
      :size_in_base_case => "a recurrence's base case can't depend on the size that's split"
    }
  }
}

// Returns the cost as it's printed, but without the `O( )`.
pub fn Cost.formula(self) -> Text { printing.sum_text(@terms) }

// Returns O(1).
pub fn constant() -> Cost { single(Term.constant()) }

// Returns O(n), for the size n.
pub fn size(name: Name) -> Cost { single(factor(name, power_level, Exponent(1))) }

// Returns O(log n), for the size n.
pub fn log(name: Name) -> Cost { single(factor(name, log_level, Exponent(1))) }

// Returns O(base^n), for the size n.
pub fn exponential(base: Fraction, name: Name) -> Cost {
  single(factor(name, exponential_level, Exponent.log(Fraction(2), base)))
}

// Assumes that one size never exceeds another. Add more with `and_at_most`.
pub fn at_most(smaller: Name, larger: Name) -> Assumptions {
  claim every a: Text {
    every b: Text {
      result.is_at_most(a, b) == (a == b or (a == smaller and b == larger))
    }
  }

  claim result.has_no_bounds()

  Assumptions().and_at_most(smaller, larger)
}

// Assumes that one cost is O(another), with a constant factor that nobody knows. So `m` within `n`
// allows `m = 2 n`, which `at_most` doesn't. Add more with `and_within`.
pub fn within(small: Cost, large: Cost) -> Assumptions { Assumptions().and_within(small, large) }

// Returns the cost of doing both.
pub fn Cost.plus(self, other: Cost) -> Cost {
  claim every product: Term {
    result.terms.has(product) == belongs_in_sum(product, self, other)
  }

  claim accounts_for(result.terms, @terms, Assumptions())
  claim accounts_for(result.terms, other.terms, Assumptions())
  claim if have_reduced_fractions(@terms) and have_reduced_fractions(other.terms) {
    is_sum(result.terms, @terms, other.terms) and have_reduced_fractions(result.terms)
  }

  both = @terms.union(other.terms)
  prove every product in both {
    belongs_in_sum(product, self, other)
      == every rival in both { not displaces(rival, product, Assumptions()) }
  }

  total(both)
}

spec fn belongs_in_sum(product: Term, a: Cost, b: Cost) -> Bool {
  (a.terms.has(product) or b.terms.has(product))
    and every rival in a.terms { not displaces(rival, product, Assumptions()) }
    and every rival in b.terms { not displaces(rival, product, Assumptions()) }
}

// Returns the cost of doing one for each step of the other.
pub fn Cost.times(self, other: Cost) -> Cost {
  var products = Set<Term>()
  for left in @terms {
    for right in other.terms { products.put(left.times(right)) }
  }

  total(products)
}

// Divides by a cost that has only one term.
pub fn Cost.over(self, divisor: Cost) -> Cost fails Refusal { @times(divisor.power(-1)) }

// Raises the cost to a fraction, so `power(1, 2)` is its square root. A whole power of a sum is
// multiplied out as `times` would, so limit one that comes from outside.
pub fn Cost.power(self, numerator: Int, denominator: Positive = 1) -> Cost fails Refusal {
  @raised(Exponent(numerator, denominator))
}

fn Cost.raised(self, power: Exponent) -> Cost fails Refusal {
  if @terms.size > 1 {
    if power.sign() < 0 { fail :sum_in_denominator }
    if power.to_int() is some(count) {
      return squaring.power(self, count, constant(), (a, b) => a.times(b))
    }
  }

  // A sum is within a constant factor of its largest term.
  var powers = Set<Term>()
  for base in @terms { powers.put(base.raised(power) else fail :irrational_product) }
  total(powers)
}

// Returns the cost's logarithm, which is never less than O(1).
pub fn Cost.log(self) -> Cost fails Refusal {
  var logs = Set.of([Term.constant()])
  for product in @terms {
    if product.is_within(Term.constant()) { continue }

    for (part, coefficient) in product.log_parts() {
      if coefficient.sign() < 0 { fail :log_of_quotient }
      logs.put(part)
    }
  }

  total(logs)
}

// Drops the terms that the assumptions make redundant. The result is only right where they hold.
pub fn Cost.simplified(self, given: Assumptions) -> Cost {
  claim accounts_for(result.terms, @terms, given)
  claim every product: Term {
    result.terms.has(product)
      == (@terms.has(product) and every rival in @terms { not displaces(rival, product, given) })
  }

  Cost { terms: survivors(@terms, given) }
}

// Returns whether this cost is O(the other).
pub fn Cost.is_within(self, other: Cost, given: Assumptions = Assumptions()) -> Bool {
  @terms.all(product => escape.is_bounded(product, other.terms, given))
}

pub fn Cost.compare(self, other: Cost, given: Assumptions = Assumptions()) -> Ranking {
  claim (result is :same | :grows_slower) == @is_within(other, given)
  claim (result is :same | :grows_faster) == other.is_within(self, given)

  match (@is_within(other, given), other.is_within(self, given)) {
    (true, true) => :same
    (true, false) => :grows_slower
    (false, true) => :grows_faster
    (false, false) => :incomparable
  }
}

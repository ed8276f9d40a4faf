// Big-O costs in several sizes. README.md shows how to use them.
//
// `f` is O(`g`) if one constant times `g` bounds `f` for all sizes of 1 or more. A logarithm is
// never less than 1.

pub module

import ./numbers/exponent { Exponent }
import ./terms/names
import ./terms/printing
import ./terms/rate { Rate, exponential_level, log_level, power_level }
import ./terms/term { Term }
import ./numbers/primes

// A size's name: a letter followed by letters, digits and underscores, other than `sqrt` or a name
// for `log`. Check one that comes from outside with `Name.of`.
pub type Name = names.Name

// An Int that's 1 or more.
pub type Positive = primes.Positive

// A positive fraction, written as `Fraction(2)` or `Fraction(3, 2)`.
pub type Fraction = exponent.Fraction

// A sum of terms with no constant factors, in which no term grows at least as fast as another.
pub type Cost { terms: Set<Term> }

Cost is Equal

pub Cost is Shown {
  fn text(self) -> Text { "O({@formula()})" }
}

// Returns the cost as it's printed, but without the `O( )`.
pub fn Cost.formula(self) -> Text { printing.sum_text(@terms) }

// Returns O(1).
pub fn constant() -> Cost { single(Term.constant()) }

// Returns O(n), for the size n.
pub fn size(name: Name) -> Cost { single(factor(name, power_level, Exponent(1))) }

// Returns O(log n), for the size n.
pub fn log(name: Name) -> Cost { single(factor(name, log_level, Exponent(1))) }

// Returns O(base^n), for the size n.
pub fn exponential(base: Fraction, name: Name) -> Cost {
  single(factor(name, exponential_level, Exponent.log(Fraction(2), base)))
}

// Returns the cost of doing both.
pub fn Cost.plus(self, other: Cost) -> Cost { total(@terms.union(other.terms)) }

// Returns the cost of doing one for each step of the other.
pub fn Cost.times(self, other: Cost) -> Cost {
  var products = Set<Term>()
  for left in @terms {
    for right in other.terms { products.put(left.times(right)) }
  }

  total(products)
}

fn factor(name: Str, level: Size, power: Exponent) -> Term {
  Term.single(name, Rate.single(level, power))
}

fn single(only: Term) -> Cost { Cost { terms: Set.of([only]) } }

// This is the only place where terms are dropped.
fn total(terms: Set<Term>) -> Cost {
  Cost {
    terms: terms.filter(kept => not terms.any(other => kept.is_within(other) and other != kept)),
  }
}

// Replaces a size with an amount.

part of growth

// What replaces a size, or ends a loop. Constant factors matter in an exponential, since 2^(2 n)
// isn't O(2^n), so `about` is refused there unless it's O(1). The other cases are exact.
pub type Amount =
  | size(Name)
  | sum(Name, Name)
  | log(Fraction, Name)  // The logarithm of a size, to a base.
  | about(Cost)          // Anything within a constant factor of the cost, rounded up to 1 or more.

spec fn is_about_constant(amount: Amount, given: Assumptions) -> Bool {
  amount is :about(cost) and cost.is_within(constant(), given)
}

// Replaces a size. The assumptions are about the sizes in the result.
pub fn Cost.substitute(self, name: Name, amount: Amount, given: Assumptions = Assumptions()) -> Cost
    fails Refusal {
  claim if is_about_constant(amount, given) { succeeds }

  @with_amount(name, amount, given) catch refusal {
    if not amount.order().is_within(constant(), given) { fail refusal }

    // The amount stays between 1 and a constant, so any factor that's made of it is about 1. This
    // is the last resort, since it takes the amount out of every factor, and not just the one at
    // fault.
    @map_rates(name, _ => Rate.constant()).simplified(given)
  }
}

// Writes the amount in the size's place, even if the assumptions make it constant.
fn Cost.with_amount(self, name: Str, amount: Amount, given: Assumptions) -> Cost fails Refusal {
  order = amount.order().simplified(given)

  var terms = Set<Term>()
  for product in @terms {
    growth = product.rate_of(name)
    rest = product.without(name).times(amount.exponential(growth.at(exponential_level), given))
    terms.add_all(order.passed_to(growth.without_exponential()).times(single(rest)).terms)
  }

  total(terms).simplified(given)
}

fn Amount.order(self) -> Cost fails Refusal {
  match self {
    :size(name) => size(name)
    :sum(first, second) => size(first).plus(size(second))
    :log(base, _) if base.numerator <= base.denominator => fail :log_base_not_over_one
    :log(_, name) => log(name)
    :about(cost) => cost.plus(constant())
  }
}

// Returns `2^(power * self)`.
fn Amount.exponential(self, power: Exponent, given: Assumptions) -> Term fails Refusal {
  if power.is_zero() { return Term.constant() }

  match self {
    :size(name) => factor(name, exponential_level, power)
    :sum(first, second) => {
      factor(first, exponential_level, power).times(factor(second, exponential_level, power))
    }
    :log(base, name) => {
      factor(name, power_level, power.times_log_of_two(base) else fail :irrational_product)
    }

    // `substitute` would catch a refusal here, but would then make the amount 1 everywhere. This
    // keeps it in the other factors, so if `E / V` is about 1, it makes `V x 2^x` into `E`, not
    // `V`.
    :about(cost) if cost.is_within(constant(), given) => Term.constant()
    :about(_) => fail :inexact_exponent
  }
}

// Applies powers and logarithms to this cost, which has to be at least O(1).
fn Cost.passed_to(self, growth: Rate) -> Cost fails Refusal {
  // A growing function of a sum is about that function of its largest term. This gives `n / log n`
  // an answer that doesn't divide by a sum.
  divides = growth.exponents.any(power => power.sign() < 0)
  if divides and growth.sign() > 0 and @terms.all(product => Term.constant().is_within(product)) {
    var terms = Set<Term>()
    for product in @terms { terms.add_all(single(product).raised_by_level(growth).terms) }
    return total(terms)
  }

  @raised_by_level(growth)
}

// Multiplies the powers of this cost, of its logarithm, and so on.
fn Cost.raised_by_level(self, growth: Rate) -> Cost fails Refusal {
  var product = constant(), base = copy self
  for level in power_level..growth.exponents.size {
    if level > power_level { base = base.log() }
    product = product.times(base.raised(growth.at(level)))
  }

  product
}

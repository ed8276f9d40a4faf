// Checks that a count keeps its order of growth when its subtracted terms are left out.
//
// That depends on constant factors, which a Cost doesn't have: `2 n - n` is O(n), but
// `(n + 1)^2 - n^2` isn't of the order of n^2. So this multiplies the count out, signs and all, and
// bounds the factor of each *leading* term, which is one that no other displaces. Once all the
// sizes are large, the other terms only change those factors by amounts that go to zero. A term
// that cancels stays, with a factor of about zero, since it still bounds what's left of it.

part of growth

// `minus_at` is the place of the minus sign to blame for the term, if any bears on it.
type Weight { factor: Interval, minus_at: Size? = none }

// The leading terms, with their logarithms taken to base 2.
type Count = Map<Term, Weight>

// `log_base` is what a plain `log` is taken to mean.
type Counter { log_base: F64 }

// Fails unless `cost`, which was read without the subtracted terms, is the formula's order.
fn check_subtractions(formula: Formula, cost: Cost) fails Fault {
  if not formula.subtracts() { return }

  // `lg n - log n` is zero in some books, and `log n - ln n` in others.
  for log_base in [2.0, natural_base, 10.0] {
    counter = Counter { log_base }
    counter.check(counter.count(formula), cost)
  }
}

const natural_base = 1.0.exp()

fn Counter.check(self, count: Count, cost: Cost) fails Fault {
  var places = List<Size>()
  for product, weight in count {
    if cost.terms.has(product) and weight.is_positive() { continue }
    places.push(weight.minus_at else panic("only a minus sign can put a term at fault"))
  }

  if places.min() is some(at) { fail Fault { at, reason: :bad_subtraction } }
}

fn Counter.count(self, formula: Formula) -> Count fails Fault {
  {
    match formula.shape {
      :number(value) if value.is_zero() => Count()
      :number(value) => weighted(constant(), Interval.from_rational(value))
      :size(name) => weighted(size(name), Interval.around(1.0))
      :sum(parts) => {
        var sum = Count()
        for part in parts {
          for product, weight in @count(part) { add_weight(edit sum, product, weight) }
        }

        leading(sum)
      }
      :product(parts) => {
        var product = count_of_one()
        for part in parts { product = count_times(product, @count(part)) }
        product
      }
      :subtracted(inner) => {
        var negative = @count(inner)
        for _, edit weight in negative {
          weight = Weight { factor: weight.factor.negated(), minus_at: formula.at }
        }

        negative
      }
      :negated(_) => fail Fault { at: formula.at, reason: :bad_subtraction }
      :inverse(inner) => count_raised(@positive_count(inner), Exponent(-1))
      :power(base, power) => {
        value = exponent_of(power)
        if not value.multiples.is_empty() {
          // `2^(n + 1)` is twice `2^n`.
          cost = cost_of(formula)
          number = linear.evaluate(base) else panic("the exponential has just been read")
          exact = Interval.from_exponent(number.constant)
          weighted(cost, exact.raised(Interval.from_exponent(value.constant)))
        } else if value.constant.to_int() is some(whole) and whole >= 0 {
          squaring.power(@count(base), whole, count_of_one(), count_times)
        } else {
          count_raised(@positive_count(base), value.constant)
        }
      }
      :log(base, inner) => {
        argument = @count(inner)
        @check(argument, argument_cost(formula.at, inner))
        count_log(argument, @value_of(base))
      }
    }
  } catch Refusal(refusal) {
    fail Fault { at: formula.at, reason: :refused(refusal) }
  }
}

// Counts what's divided by, or under a root, which has to pass the check by itself.
fn Counter.positive_count(self, formula: Formula) -> Count fails Fault {
  count = @count(formula)
  @check(count, cost_of(formula))
  count
}

fn Counter.value_of(self, base: syntax.FixedBase) -> Interval {
  match base {
    :number(value) => Interval.from_rational(value)
    :natural => Interval.around(natural_base)
    :unstated => Interval.around(@log_base)
  }
}

// With no minus sign, a factor is positive even if it's too small for a float.
fn Weight.is_positive(self) -> Bool { @minus_at is none or @factor.low > 0.0 }

// Returns the weight of a sum or a product of this and another, given its factor.
fn Weight.joined(self, other: Weight, factor: Interval) -> Weight {
  minus_at = if @is_positive() { other.minus_at else @minus_at } else { @minus_at }
  Weight { factor, minus_at }
}

fn weighted(cost: Cost, factor: Interval) -> Count {
  Map.of_pairs(cost.terms.map(product => (product, Weight { factor })))
}

fn count_of_one() -> Count { weighted(constant(), Interval.around(1.0)) }

fn add_weight(edit sum: Count, product: Term, weight: Weight) {
  sum[product] = match sum.get(product) {
    some(earlier) => earlier.joined(weight, earlier.factor.plus(weight.factor))
    none => weight
  }
}

fn leading(take count: Count) -> Count {
  kept = total(Set.of(count.keys())).terms
  count.retain((product, _) => kept.has(product))
  count
}

fn count_times(first: Count, second: Count) -> Count {
  var products = Count()
  for left, a in first {
    for right, b in second {
      add_weight(edit products, left.times(right), a.joined(b, a.factor.times(b.factor)))
    }
  }

  leading(products)
}

// Raises a positive count term by term.
fn count_raised(base: Count, power: Exponent) -> Count fails Refusal {
  exact = Interval.from_exponent(power)

  // The power p of a sum of k terms is between 1 and k^(p - 1) times the sum of their powers. If p
  // is negative there's only the upper bound, which will do for a term that's left out.
  var spread = Interval.around(1.0)
  if base.size > 1 {
    terms = Interval.around(F64(base.size))
    spread = terms.raised(exact).over(terms).including(1.0)
    if power.sign() < 0 { spread = spread.including(0.0) }
  }

  var powers = Count()
  for product, weight in base {
    factor = weight.factor.raised(exact).times(spread)
    add_weight(edit powers, product.raised(power) else fail :irrational_product, Weight { factor })
  }

  leading(powers)
}

// Takes the logarithm of a positive count.
fn count_log(count: Count, base: Interval) -> Count {
  growing = count.keys().filter(product => not product.is_within(Term.constant()))
  if growing.is_empty() {
    // A logarithm is never less than 1, but a writer of `ln(2)` means 0.69. This allows for both.
    exact =
      count.get(Term.constant()).map(weight => weight.factor.log(base)) else Interval.around(1.0)
    return weighted(constant(), Interval { ..exact, high: max(exact.high, 1.0) })
  }

  // The logarithm of a sum is between the mean and the sum of its terms' logarithms. If a size
  // divides, there's only the upper bound, which will do for a term that's left out.
  var spread = Interval.around(1.0 / F64(growing.size)).including(1.0)
  if growing.any(product => not Term.constant().is_within(product)) {
    spread = spread.including(0.0)
  }

  scale = Interval.around(2.0).log(base).times(spread)
  var logs = Count()
  for product in growing {
    for (part, coefficient) in product.log_parts() {
      if coefficient.sign() < 0 { continue }

      weight = Weight { factor: Interval.from_exponent(coefficient).times(scale) }
      add_weight(edit logs, part, weight)
    }
  }

  leading(logs)
}

// Converts a Formula to a Cost, or says where and why it can't.

part of growth

// `at` is an offset in the formula's text.
type Fault { at: Size, reason: Reason }

// The last three hold what `blame` needs to look for a fault behind them.
type Reason =
  | zero
  | bad_subtraction
  | refused(Refusal)
  | log_near_zero(Frozen<Formula>, Cost)  // The logarithm's argument, and its cost.
  | bad_exponent(List<Formula>)           // The exponent's outermost logarithms.
  | bad_base(List<Formula>)               // The base's outermost logarithms.

fn Reason.message(self) -> Text {
  match self {
    :zero => "a cost can't be zero"
    :bad_subtraction => "a cost can't be subtracted"
    :refused(refusal) => "{refusal}"
    :log_near_zero(_, _) =>
      "this logarithm may be near zero, since its argument has a size but is O(1)"
    :bad_exponent(_) => "expected an exponent such as 2, (1/3), log_2(7), n or (n/2 + k)"
    :bad_base(_) => "an exponential's base has to be a positive number, of up to 18 digits"
  }
}

// Leaves out the subtracted terms, and doesn't check that it may.
fn cost_of(formula: Formula) -> Cost fails Fault {
  {
    match formula.shape {
      :number(value) if value.is_zero() => fail Fault { at: formula.at, reason: :zero }
      :number(_) => constant()
      :size(name) => size(name)
      :sum(parts) => {
        var terms = Set<Term>()
        for part in parts {
          if part.shape is not :subtracted(_) { terms.add_all(cost_of(part).terms) }
        }

        total(terms)
      }
      :product(parts) => {
        var product = constant()
        for part in parts { product = product.times(cost_of(part)) }
        product
      }
      :subtracted(_) | :negated(_) => fail Fault { at: formula.at, reason: :bad_subtraction }
      :inverse(inner) => cost_of(inner).power(-1)
      :power(base, power) => {
        value = exponent_of(power)
        if value.multiples.is_empty() {
          cost_of(base).raised(value.constant)
        } else {
          exponential_of(base, value)
            else fail Fault { at: base.at, reason: :bad_base(base.outer_logs()) }
        }
      }
      :log(_, inner) => argument_cost(formula.at, inner).log()
    }
  } catch Refusal(refusal) {
    fail Fault { at: formula.at, reason: :refused(refusal) }
  }
}

// Returns the cost of the argument of the logarithm at `at`. A Cost's logarithm is never less than
// 1, but a writer of `log(1 + 1/k)` means about `1 / k`, so that's refused.
fn argument_cost(at: Size, argument: Frozen<Formula>) -> Cost fails Fault {
  cost = cost_of(argument.value)
  if argument.is_constant() or not cost.is_within(constant()) { return cost }
  fail Fault { at, reason: :log_near_zero(argument, cost) }
}

fn exponent_of(power: Formula) -> linear.Linear fails Fault {
  linear.evaluate(power) else fail Fault { at: power.at, reason: :bad_exponent(power.outer_logs()) }
}

// Returns none if the base isn't a Fraction.
fn exponential_of(base: Formula, power: linear.Linear) -> Cost? fails Refusal {
  fraction = try (try linear.evaluate(base)).to_fraction()

  var product = constant()
  for (name, weight) in power.multiples {
    product = product.times(exponential(fraction, name).raised(weight))
  }

  product
}

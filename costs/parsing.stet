// Turns a formula's text into a Cost.

part of growth

// Has a `message`, and the `offset`, `line` and `column` of the problem.
pub type ParseError = scan.ParseError

// Reads a cost such as `n^2 log n + 2^k`, with or without `O( )` around it. A subtracted term is
// left out, as in `n (n - 1) / 2`. That's refused if it could change the order, as in `n - m`.
pub fn parse(text: Str) -> Cost fails ParseError {
  source = scan.new(text)
  formula = syntax.parse(text) catch TooDeep(_) {
    fail source.error("a formula can't be nested over 100 deep")
  }

  checked_cost(formula, source)
}

fn checked_cost(formula: Formula, source: scan.Scanner) -> Cost fails ParseError {
  cost = cost_of(formula, source)
  if formula.subtracts() { check_subtractions(formula, cost, source) }
  cost
}

// Leaves out the subtracted terms, and doesn't check that it may.
fn cost_of(formula: Formula, source: scan.Scanner) -> Cost fails ParseError {
  {
    match formula.shape {
      :number(value) if value.is_zero() => fail source.error_at(formula.at, "a cost can't be zero")
      :number(_) => constant()
      :size(name) => size(name)
      :sum(parts) => {
        var terms = Set<Term>()
        for part in parts {
          if part.shape is not :subtracted(_) { terms.add_all(cost_of(part, source).terms) }
        }

        total(terms)
      }
      :product(parts) => {
        var product = constant()
        for part in parts { product = product.times(cost_of(part, source)) }
        product
      }
      :subtracted(_) | :negated(_) => fail source.error_at(formula.at, bad_subtraction)
      :inverse(inner) => cost_of(inner, source).power(-1)
      :power(base, power) => {
        value = exponent_of(power, source)
        if value.multiples.is_empty() {
          cost_of(base, source).raised(value.constant)
        } else {
          exponential_of(base, value) else {
            check_logs_in(base, source)
            fail source.error_at(base.at, bad_base)
          }
        }
      }
      :log(_, inner) => argument_cost(formula.at, inner, source).log()
    }
  } catch Refusal(refusal) {
    fail source.error_at(formula.at, "{refusal}")
  }
}

// Returns the cost of the argument of the logarithm at `at`. A Cost's logarithm is never less than
// 1, but a writer of `log(1 + 1/k)` means about `1 / k`, so that's refused.
fn argument_cost(at: Size, argument: Formula, source: scan.Scanner) -> Cost fails ParseError {
  cost = cost_of(argument, source)
  if argument.is_constant() or not cost.is_within(constant()) { return cost }

  // `1 - n` only looks O(1) without its subtracted term, so the minus sign is to blame.
  if argument.subtracts() { check_subtractions(argument, cost, source) }
  fail source.error_at(at, log_near_zero)
}

// Fails if an exponent or a base that's about to be refused has a logarithm near zero to blame.
fn check_logs_in(formula: Formula, source: scan.Scanner) fails ParseError {
  match formula.shape {
    :number(_) | :size(_) => {}
    :sum(parts) | :product(parts) => {
      for part in parts { check_logs_in(part, source) }
    }
    :subtracted(inner) | :negated(inner) | :inverse(inner) => check_logs_in(inner, source)
    :power(base, power) => {
      check_logs_in(base, source)
      check_logs_in(power, source)
    }
    :log(_, _) => {
      _ = checked_cost(formula, source) catch error {
        if error.message == log_near_zero { fail error }
      }
    }
  }
}

fn exponent_of(power: Formula, source: scan.Scanner) -> linear.Linear fails ParseError {
  linear.evaluate(power) else {
    check_logs_in(power, source)
    fail source.error_at(power.at, bad_exponent)
  }
}

const log_near_zero = "this logarithm may be near zero, since its argument has a size but is O(1)"
const bad_exponent = "expected an exponent such as 2, (1/3), log_2(7), n or (n/2 + k)"
const bad_base = "an exponential's base has to be a positive number, of up to 18 digits"

// Returns none if the base isn't a Fraction.
fn exponential_of(base: Formula, power: linear.Linear) -> Cost? fails Refusal {
  fraction = try (try linear.evaluate(base)).to_fraction()

  var product = constant()
  for (name, weight) in power.multiples {
    product = product.times(exponential(fraction, name).raised(weight))
  }

  product
}

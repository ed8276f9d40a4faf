// Turns a formula's text into a Cost.
//
// That takes three passes, and the first fault that any of them meets ends the reading:
// 1. `syntax.parse` reads the text into a Formula.
// 2. `cost_of` converts that to a Cost, without looking at its subtracted terms.
// 3. `check_subtractions` looks at those, and checks that they could be left out.
//
// After a fault in the last two, `blame` may report another that's behind it. It runs those passes
// on parts of the formula, and they never call it.

part of growth

// Has a `message`, and the `offset`, `line` and `column` of the problem.
pub type ParseError = scan.ParseError

// Reads a cost such as `n^2 log n + 2^k`, with or without `O( )` around it. A subtracted term is
// left out, as in `n (n - 1) / 2`. That's refused if it could change the order, as in `n - m`.
pub fn parse(text: Str) -> Cost fails ParseError {
  source = scan.new(text)
  formula = syntax.parse(text) catch TooDeep(_) {
    fail source.error("a formula can't be nested over 100 deep")
  }

  checked_cost(formula) catch fault {
    cause = blame(fault)
    fail source.error_at(cause.at, cause.reason.message())
  }
}

fn checked_cost(formula: Formula) -> Cost fails Fault {
  cost = cost_of(formula)
  check_subtractions(formula, cost)
  cost
}

// Returns the fault to report, which is this one unless another inside it explains it better.
fn blame(take fault: Fault) -> Fault {
  // allow(may-not-terminate): each call goes inside a logarithm, and those nest at most 100 deep.
  match fault.reason {
    // `1 - n` only looks O(1) without its subtracted term, so a fault in that term wins.
    :log_near_zero(argument, cost) => {
      check_subtractions(argument.value, cost) catch inner { return blame(inner) }
    }

    // A logarithm near zero wins, as in `2^log(1/k)`. One with any other fault doesn't, so
    // `2^log(0)` is just a bad exponent.
    :bad_exponent(logs) | :bad_base(logs) => {
      for logarithm in logs {
        _ = checked_cost(logarithm) catch inner {
          cause = blame(inner)
          if cause.reason is :log_near_zero(_, _) { return cause }
        }
      }
    }
    :zero | :bad_subtraction | :refused(_) => {}
  }

  fault
}

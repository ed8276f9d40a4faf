import ../numbers/exponent { Exponent }
import ../terms/rate { power_level }

fn power(exponent: Int) -> Rate { Rate.single(power_level, Exponent(exponent)) }
fn product(m: Int, n: Int) -> Term { Term([("m", power(m)), ("n", power(n))]) }

test "moves only show a bound if they go up, carry growth and are enough" {
  given = Assumptions().and_at_most("m", "n")
  up = Move { from: "m", to: "n", amount: power(1) }
  expect shows_bound([up], product(1, 1), product(0, 2), given)

  expect not shows_bound([up], product(1, 1), product(0, 2), Assumptions().and_at_most("n", "m"))
  expect not shows_bound([Move { ..up, amount: power(-1) }], product(0, 2), product(1, 1), given)
  expect not shows_bound([up], product(2, 0), product(0, 2), given)
  expect not shows_bound([up], product(1, 1), product(0, 1), given)
}

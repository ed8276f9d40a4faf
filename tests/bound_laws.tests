// The laws that bounds obey, on generated costs and assumptions.

import growth { Amount, Assumptions, Cost, at_most, constant, parse, size, within }

import ./drawing { Factor, Letter, Recipe, Statement, assume_drawn, build }

type Statements = [Statement; 3]

// Returns what each kind of call says about two costs.
fn answers(a: Cost, b: Cost, given: Assumptions) -> List<Text> {
  [
    "{a.compare(b, given)}",
    "{a.plus(b).simplified(given)}",
    "{a.substitute("n", :about(b), given)}" catch refusal { "{refusal}" },
    "{a.sum_over("n", :about(b), given)}" catch refusal { "{refusal}" },
  ]
}

test "reordering or repeating assumptions changes no answer" (
  stated: Statements,
  costs: [Recipe; 2],
) {
  (a, b) = (build(costs[0]), build(costs[1]))
  expect answers(a, b, assume_drawn(stated.reversed() + stated))
    == answers(a, b, assume_drawn(stated))
}

test "adding a bound that follows changes no answer" (stated: Statements, costs: [Recipe; 4]) {
  given = assume_drawn(stated)
  [a, b, c, d] = costs.map(build) else panic("there are four")
  large = if c.is_within(d, given) { d } else { c.plus(d).simplified(given) }
  expect answers(a, b, given.and_within(c, large)) == answers(a, b, given)
}

test "a cost stays within another as assumptions are added" (
  stated: [Statement; 4],
  costs: [Recipe; 2],
) {
  (a, b) = (build(costs[0]), build(costs[1]))
  verdicts = List.filled_by(5, count => a.is_within(b, assume_drawn(stated[..count])))
  expect verdicts.is_sorted()
}

test "what follows from two bounds is found" (stated: Statement, costs: [Recipe; 4]) {
  [a, b, c, d] = costs.map(build) else panic("there are four")
  given = assume_drawn([stated]).and_within(a, b).and_within(c, d)
  expect a.is_within(b, given) and c.is_within(d, given)
  expect a.plus(c).is_within(b.plus(d), given)
  expect a.times(c).is_within(b.times(d), given)
  expect a.power(2, 3).is_within(b.power(2, 3), given)
  expect a.is_within(d, given.and_within(b, c))

  // The logarithm of a quotient is refused.
  (small_log, large_log) = (a.log(), b.log()) catch _ { return }
  expect small_log.is_within(large_log, given)
}

test "under bounds, no order of additions changes the printed form, and no growth is lost" (
  stated: Statements,
  costs: [Recipe; 3],
) {
  given = assume_drawn(stated)
  [a, b, c] = costs.map(build) else panic("there are three")
  sum = a.plus(b).plus(c)
  simpler = sum.simplified(given)
  expect "{c.plus(b).simplified(given).plus(a).simplified(given)}" == "{simpler}"
  expect "{a.plus(c).simplified(given).plus(b).simplified(given)}" == "{simpler}"
  expect simpler.plus(simpler).simplified(given) == simpler
  expect simpler.compare(sum, given) == :same
}

test "no bounds on other sizes make a size constant, or equal to another" (stated: Statements) {
  given = assume_drawn(stated)
  expect size("x").compare(constant(), given) == :grows_faster
  expect not size("x").is_within(size("n"), given)
}

// The first is settled by moving growth between sizes, and the second by the search.
test "that m never exceeds n says as much as that 2^m is within 2^n" (costs: [Recipe; 2]) {
  (a, b) = (build(costs[0]), build(costs[1]))
  ordered = at_most("k", "m").and_at_most("m", "n")
  bounded = within(parse("2^k"), parse("2^m")).and_within(parse("2^m"), parse("2^n"))
  expect a.compare(b, bounded) == a.compare(b, ordered)
  expect a.plus(b).simplified(bounded) == a.plus(b).simplified(ordered)
}

test "an amount goes into an exponential just when it's O(1), however that's stated" (
  stated: Statements,
  recipe: Recipe,
) {
  rewritten = stated.map(statement => {
    :order(smaller, larger) = statement else return statement
    Statement.bound(doubling(smaller), doubling(larger))
  })

  (cost, amount) = (parse("2^x"), build(recipe).over(size("n")))
  for given in [assume_drawn(stated), assume_drawn(rewritten)] {
    if amount.is_within(constant(), assume_drawn(stated)) {
      expect cost.substitute("x", :about(amount), given) == constant()
    } else {
      expect cost.substitute("x", :about(amount), given) fails :inexact_exponent
    }
  }
}

fn doubling(letter: Letter) -> Recipe { [[Factor { shape: :doubling, letter }, none, none]; 2] }

test "an amount that's O(1) is never refused, and gives what 1 would" (
  stated: Statement,
  costs: [Recipe; 2],
  letter: Letter,
) {
  (body, cost) = (build(costs[0]), build(costs[1]).over(size(letter.name)))
  bounded = assume_drawn([stated]).and_within(cost, constant())
  (amount, at_one) = (Amount.about(cost), body.substitute("n", :about(constant())))

  // With the second, the amount ties with 1.
  for given in [bounded, bounded.and_within(constant(), cost)] {
    expect body.substitute("n", amount, given).compare(at_one, given) == :same
    expect body.sum_over("n", amount, given).compare(at_one, given) == :same
    expect body.sum_over_doubling("n", amount, given).compare(at_one, given) == :same
  }
}

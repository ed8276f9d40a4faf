// The laws that costs obey, on generated costs and assumptions.

import growth { Assumptions, Cost, constant, parse }

import ./drawing { Letter, Recipe, Statement, assume_drawn, build }

type Pairs = [(Letter, Letter); 3]

fn order_of(pairs: Pairs) -> Assumptions {
  assume_drawn(pairs.map(((smaller, larger)) => Statement.order(smaller, larger)))
}

test "adding a cost to itself doesn't change its printed form" (recipe: Recipe) {
  cost = build(recipe)
  expect "{cost.plus(cost)}" == "{cost}"
}

test "no order or grouping of additions changes the printed form" (
  recipes: [Recipe; 3],
  pairs: Pairs,
) {
  (costs, given) = (recipes.map(build), order_of(pairs))
  sum = costs[0].plus(costs[1].plus(costs[2]))
  for [a, b, c] in [[0, 1, 2], [0, 2, 1], [1, 0, 2], [1, 2, 0], [2, 0, 1], [2, 1, 0]] {
    partial = costs[a].plus(costs[b])
    expect "{partial.plus(costs[c])}" == "{sum}"
    expect "{partial.simplified(given).plus(costs[c]).simplified(given)}"
      == "{sum.simplified(given)}"
  }
}

test "the terms that are kept still bound those that were dropped" (
  a: Recipe,
  b: Recipe,
  pairs: Pairs,
) {
  sum = build(a).plus(build(b))
  expect build(a).is_within(sum) and build(b).is_within(sum)
  expect sum.simplified(order_of(pairs)).compare(sum, order_of(pairs)) == :same
}

test "multiplication distributes over addition" (a: Recipe, b: Recipe, c: Recipe) {
  (x, y, z) = (build(a), build(b), build(c))
  expect "{x.times(y.plus(z))}" == "{z.times(x).plus(y.times(x))}"
}

test "a product is within the sum of the squares" (a: Recipe, b: Recipe, pairs: Pairs) {
  (x, y) = (build(a), build(b))
  expect x.times(y).is_within(x.power(2).plus(y.power(2)), order_of(pairs))
}

test "the slightest extra growth is noticed" (recipe: Recipe, letter: Letter, pairs: Pairs) {
  larger = build(recipe).times(parse("(log log log {letter.name})^0.001"))
  expect larger.compare(build(recipe), order_of(pairs)) == :grows_faster
}

test "renaming a size is like assuming that it equals the other" (recipe: Recipe) {
  equal = Assumptions().and_at_most("m", "n").and_at_most("n", "m")
  expect build(recipe).substitute("n", :size("m")).compare(build(recipe), equal) == :same
}

test "substituting is like writing the amount in the formula" (recipe: Recipe) {
  (cost, amount) = (build(recipe), each("k + m", "m^2 / log m", "k log n", "2^k + m", "1"))

  // A formula may be refused where a substitution isn't, as `(k + m) / log(k + m)` is.
  written = parse(cost.formula().replace("n", "({amount})")) catch _ { return }
  expect cost.substitute(
    "n",
    if amount == "k + m" { :sum("k", "m") } else { :about(parse(amount)) },
  ).compare(written) == :same
}

test "costs in twenty sizes are ranked and simplified" {
  names = List.filled_by(20, at => "x{at}")
  all = parse(names.join(" + "))
  sorting_each = parse(names.map(name => "{name} log {name}").join(" + "))
  expect all.times(all.log()).compare(sorting_each) == :same

  var given = Assumptions()
  for name in names { given = given.and_at_most(name, "n") }
  expect parse("n^20 + {names.join(" ")}").simplified(given).formula() == "n^20"
}

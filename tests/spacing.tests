// Spaces around punctuation, and the `O( )` around a formula, never change what it means.

import growth { Cost, constant, parse }

// A `~` marks where spaces may stand. Several of these are printed with a leading parenthesis,
// which looks like the wrapper's when it follows the size O.
table Factor    | pattern: Str {
  size_named_o  | "O"
  linear        | "n"
  sum           | "(~m~+~n~)"
  inverse       | "(~1~/~m~)"
  root          | "sqrt~(~n~)"
  power_of_log  | "(~log n~)~^~1.5"
  root_of_log   | "log~(~m~)~^~(~1~/~3~)"
  exponential   | "(~4~/~3~)~^~n"
  log_to_a_size | "log_O~(~n~)"
}

const gaps = ["", " ", "   ", "\t", "\n"]

fn product_of(factors: [Factor]) -> Cost {
  var product = constant()
  for factor in factors {
    product = product.times(parse(factor.pattern.replace("~", "")))
  }

  product
}

test "a formula is the same cost however it's spaced or wrapped" (factors: [Factor; 3]) {
  pattern = factors.map(factor => factor.pattern).join("~*~")
  text = each("~{pattern}~", "~O~(~{pattern}~)~").replace("~", each(gaps))
  expect parse(text) == product_of(factors)
}

test "a size named O survives printing, with or without the wrapper" {
  cost = product_of([:size_named_o, each(Factor.all), each(Factor.all)])
  expect parse("{cost}") == cost
  expect parse(cost.formula()) == cost
}

import growth { at_most, parse }

import ./stating { simplified }

test "a term in a smaller size is dropped" {
  given = at_most("m", "n")
  expect simplified("m + n", given) == "n"
  expect simplified("m log n + n log m", given) == "n log m"
  expect simplified("n 2^m + m 2^n", given) == "m 2^n"
  expect simplified("n / m + 1", given) == "n / m"
  expect simplified("1 / m + 1 / n", given) == "1 / m"
  expect simplified("k + n", given.and_at_most("k", "m")) == "n"
}

test "a term is kept if it wins anywhere that the assumptions allow" {
  given = at_most("m", "n")
  expect simplified("m^2 + n", given) == "m^2 + n"
  expect simplified("m log n + n", given) == "m log n + n"
  expect simplified("3^m + 2^n", given) == "3^m + 2^n"
  expect simplified("k + m", given.and_at_most("k", "n")) == "k + m"
}

test "growth is shared among larger sizes, even if the first choice has to be undone" {
  given = at_most("a", "x").and_at_most("a", "y").and_at_most("b", "x")
  expect simplified("a^2 + x y", given) == "x y"
  expect simplified("a b + x y", given) == "x y"
  expect simplified("a b^2 + x y^2", given) == "a b^2 + x y^2"
}

test "of two sizes that never exceed each other, one is kept" {
  given = at_most("m", "n").and_at_most("n", "m")
  expect simplified(each("m + n", "n + m"), given) == "m"
  expect parse("m^2").compare(parse("m n"), given) == :same
}

test "assumptions rank costs that couldn't be ranked" {
  given = at_most("m", "n")
  expect parse("m").compare(parse("n"), given) == :grows_slower
  expect parse("m + n").compare(parse("n"), given) == :same
  expect parse("m log n").compare(parse("m + n"), given) == :incomparable
  expect parse("k m").compare(parse("k^2 + n^2")) == :incomparable
  expect parse("k m").compare(parse("k^2 + n^2"), given) == :grows_slower
}

import growth { parse, within }

import ./stating { assume, numbered, rank, simplified }

test "a graph has at most V^2 edges, however that's stated" {
  given = assume(
    each(
      "V <= E; E within V^2",
      "E within V^2; V <= E",
      "V <= E; E within V^2; V <= E; E within V^2",
      "V <= E; E within V^2; log E within log V",
      "V <= E; E within V^2; {numbered("x# within y# + z#", 40, "; ")}",
    )
  )

  expect rank("E log E", "E log V", given) == :same
  expect rank("V^2 log V + V E", "V^3", given) == :grows_slower
  expect rank("E log V", "V^2", given) == :incomparable
  expect simplified("E + V^2", given) == "V^2"
  expect simplified("E log E + E log V", given) == "E log E"
}

test "bounds chain through sizes that neither cost mentions" {
  given = assume("r within a b; s within c r; t within d s")
  expect rank("t", "a b c d", given) == :grows_slower
  expect rank("t log t", "a b c d log(a b c d)", given) == :grows_slower
  expect rank("log t", "log(a b c)", given) == :incomparable
}

test "a bound by a sum ranks a term, but doesn't drop it" {
  given = within(parse("u"), parse("m + n"))
  expect rank("u^2", "m^2 + n^2", given) == :grows_slower
  expect rank("u", "m", given) == :incomparable
  expect rank("u + m + n", "m + n", given) == :same
  expect simplified("u + m + n", given) == "m + n + u"
}

test "a bound by a sum drops a term if every part of the sum leads to the same other" {
  expect simplified("u + k", assume("u within m + n; m <= k; n within sqrt(k)")) == "k"
  expect simplified("u + k", assume("u within m + n; m <= k")) == "k + u"
}

test "a bound on a sum covers each of its terms" {
  expect simplified("a + b + c + n", assume("a + b^2 within n")) == "c + n"
}

test "a bound's constant matters in an exponent" {
  given = assume("m within n")
  expect rank("m^3 log m", "n^3 log n", given) == :grows_slower
  expect rank("2^m", "2^n", given) == :incomparable
  expect simplified("2^m + 2^n", given) == "2^m + 2^n"
  expect rank("2^m", "2^n", given.and_at_most("m", "n")) == :grows_slower
  expect rank("2^k", "n^100", assume("k within log n")) == :incomparable
}

test "a bound on an exponential says more" {
  given = assume("2^k within n")
  expect rank("4^k", "n^2", given) == :grows_slower
  expect rank("k", "log n", given) == :grows_slower
  expect rank("3^k", "n^log_2(3)", given) == :grows_slower
  expect rank("3^k", "n^1.58496250072115618145", given) == :incomparable
}

test "a bound drops a quotient's neighbor" {
  expect simplified("n / p + log n", assume("p log n within n")) == "n / p"
  expect simplified("log_B n", assume("n within B^3")) == "1"
}

test "bounds can make a size constant" {
  small = assume("d within 1")
  expect rank("2^d n", "n", small) == :same
  expect simplified("d + log n", small) == "log n"
  expect simplified("d n", small) == "d n"
  expect rank("2^k", "1", small.and_at_most("k", "d")) == :same

  squared = assume("n^2 within n")
  expect rank("n", "1", squared) == :same
  expect rank("m", "1", squared) == :grows_faster
  expect rank("2^n", "1", assume(each("n within log n", "1 within 1 / log log n"))) == :same
}

test "bounds can make one of two sizes constant, without saying which" {
  given = assume("a b within a + b")
  expect rank("log a log b", "log a + log b", given) == :same
  expect rank(each("a", "b"), "1", given) == :grows_faster
}

test "two bounds give a name to a quotient" {
  given = assume("r within n / m; n / m within r")
  expect rank("m log r", "n", given) == :grows_slower
  expect rank("m log r", "m log n", given) == :grows_slower
  expect rank("log r + log m", "log n", given) == :same
}

test "a schema's other bounds don't slow a call down" {
  // The second kind are connected with the costs, but can't bear on them.
  others = numbered(each("x# log x# within y# + z#", "x# within E y# + V"), 2_000, "; ")
  given = assume("{others}; V <= E; E within V^2")
  for _ in 0..100 { expect rank("E log E", "E log V + V", given) == :same }
}

test "bounds that bear on a size, but don't settle the answer, don't each double the search" {
  given = assume("{numbered("n within y# + z#", 25, "; ")}; n within a + b; a within m; b within m")
  expect rank("n log n", "m log m", given) == :grows_slower
}

test "long chains of joins and unions are followed" {
  joins = assume(numbered("t# within t@ a#", 10, "; "))
  product = "t0 {numbered("a#", 10, " ")}"
  expect rank("t10 log t10", "{product} log({product})", joins) == :grows_slower
  expect rank("t10 log t10", product, joins) == :incomparable

  unions = assume(numbered("u# within u@ + a#", 10, "; "))
  sorting_each = "u0 log u0 + {numbered("a# log a#", 10, " + ")}"
  expect rank("u10 log u10", sorting_each, unions) == :grows_slower
  expect rank("u10 log^2 u10", sorting_each, unions) == :incomparable
}

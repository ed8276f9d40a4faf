import growth { Amount, Assumptions, Fraction, at_most, parse, within }

import ./evaluating { Point, expect_tight, points, points_within, read_formula }
import ./stating { assume }

fn with_n(text: Str, amount: Amount) -> Text { parse(text).substitute("n", amount).formula() }
fn about(text: Str) -> Amount { :about(parse(text)) }

test "a cost goes into powers and logarithms" {
  expect with_n("n log n + k", about("m^2")) == "m^2 log m + k"
  expect with_n("n log n", about("k m")) == "k m log k + k m log m"
  expect with_n("n^2", about("k + m")) == "k^2 + k m + m^2"
  expect with_n("n log n log log n", about("2^k")) == "k 2^k log k"
  expect with_n("n^lg(3)", about("2^k")) == "3^k"
  expect with_n("m / n + log n", about("sqrt(m)")) == "sqrt(m)"
  expect with_n("n^2", about("n log n")) == "n^2 log^2 n"
  expect with_n("n / log n", about("k + m")) == "k / log k + m / log m"
  expect with_n("m", about("k / p")) == "m"
}

test "a size is never less than 1" {
  expect with_n("m n log n", about(each("1", "1 / k"))) == "m"
  expect with_n("n", about("m / p")) == "m / p + 1"
  expect parse("n + k / n").substitute("n", about("m / p"), at_most("p", "m")).formula()
    == "k p / m + m / p"
}

test "only an exact amount goes into an exponential" {
  expect with_n("n 2^n 3^m", :size("m")) == "m 6^m"
  expect with_n("n 2^n", :sum("k", "m")) == "k 2^k 2^m + m 2^k 2^m"
  expect with_n("2^n", :sum("m", "m")) == "4^m"
  expect with_n("m 2^n", about("1")) == "m"
  expect with_n("2^n", about("m + m")) fails :inexact_exponent
}

test "a logarithm turns an exponential into a power" {
  expect with_n("n 2^n", :log(Fraction(2), "m")) == "m log m"
  expect with_n("7^n", :log(Fraction(2), "m")) == "m^log_2(7)"
  expect with_n("9^n", :log(Fraction(3), "m")) == "m^2"
  expect with_n("3^n", :log(Fraction(3, 2), "m")) == "m^log_1.5(3)"
  expect with_n("2^(log_3(5) n)", :log(Fraction(4), "m")) == "m^log_9(5)"
  expect with_n("2^n", :log(each(Fraction(1), Fraction(1, 2)), "m")) fails :log_base_not_over_one
}

test "a result that a cost can't hold is refused" {
  expect with_n("1 / n", about("k + m")) fails :sum_in_denominator
  expect with_n("n / log n", about("k m")) fails :sum_in_denominator
  expect with_n("log n", about("m / p")) fails :log_of_quotient
  expect with_n("n^lg(3)", about("m^lg(7)")) fails :irrational_product
  expect with_n("2^(log_3(5) n)", :log(Fraction(7), "m")) fails :irrational_product
}

test "dividing by the logarithm of a product is refused, even where that's about one term" {
  expect parse("x / log x")
    .substitute("x", about("V E"), at_most("V", "E")) fails :sum_in_denominator
}

// Puts the amount's value, rounded up to 1, in place of i.
fn expect_same_values(text: Str, amount: Amount, written: Str, given: Assumptions = Assumptions()) {
  (before, value) = (read_formula(text), read_formula(written))
  expect_tight(parse(text).substitute("i", amount, given), points(given), at => {
    before.bits(Point { ..at, i: max(value.bits(at), 0.0) })
  })
}

test "substituting a cost is like putting in its value" {
  text = each("i", "i^2 + k", "sqrt(i) log i", "i^log_2(3) / m", "n log log i + i", "k log^2 i")
  amount = each("1", "1 / k", "n^2", "k m", "k + m", "m log n + sqrt(n)", "log n", "2^k + m")
  expect_same_values(text, about(amount), amount)
}

test "the same goes for a size that divides" {
  (text, amount) = each(
    ("n / i + i", "m^2"),
    ("1 / (i log i)", "n log n"),
    ("m / log log i", "2^k"),
    ("i / log i", "k + m"),
    ("sqrt(i) log i / log log i + n", "k^2 + m log m"),
    ("i", "n / m"),
    ("i^2 + k", "n / log m + k"),
  )

  expect_same_values(text, about(amount), amount)
}

test "the same goes under assumptions" {
  given = at_most("k", "m").and_at_most("m", "n")
  text = each("i + m", "k / i", "n / i + i^2", "i^log_2(3) + k m")
  amount = each("n / m", "k + m", "m n / k", "k / m", "k log k + n log m")
  expect_same_values(text, about(amount), amount, given)
}

test "substituting an exact amount is like putting in its value, even in an exponential" {
  text = each("2^i", "i 3^i + m^2", "n 2^(i/2) log i", "k / 1.5^i + 2^k")
  (amount, written): (Amount, Text) = each(
    (:size("m"), "m"),
    (:sum("k", "m"), "k + m"),
    (:sum("m", "m"), "2 m"),
    (:log(Fraction(2), "m"), "log_2(m)"),
    (:log(Fraction(4), "n"), "log_4(n)"),
  )

  expect_same_values(text, amount, written)
}

test "a bound is about the sizes in the result" {
  expect parse("n + m").substitute("n", about("k^2"), assume("m within n")).formula() == "k^2 + m"
  expect parse("n + m").substitute("n", about("k^2"), assume("m within k")).formula() == "k^2"
}

test "an amount that bounds make constant goes into an exponential" {
  cost = parse("k 2^i")
  expect cost.substitute("i", about("d^2"), assume("d within 1")).formula() == "k"
  expect cost.substitute("i", about("m / n"), assume("m within n")).formula() == "k"
  expect cost.substitute("i", about("m"), assume("m within n")) fails :inexact_exponent
}

test "it doesn't matter which kind of assumption makes the amount constant" {
  given = assume(
    each("m <= n", "m within n", "m <= n; m within n", "m <= n; x within y", "m <= p; p within n")
  )

  expect "{parse("k 2^x").substitute("x", about("m / n"), given)}" == "O(k)"
  expect "{parse("k 2^x").sum_over("x", about("m / n"), given)}" == "O(k)"
  expect "{parse("k 2^x").sum_over_doubling("x", about("m / n"), given)}" == "O(k)"
}

test "an amount that can still grow stays out of an exponential" {
  cost = parse("k 2^x")
  expect cost.substitute("x", about("m / n")) fails :inexact_exponent
  expect cost.substitute("x", about("n / m"), at_most("m", "n")) fails :inexact_exponent
}

test "an amount that the order of the sizes makes constant is tight in an exponential" {
  amount = each("m / n", "k m / n^2", "log k / log n + 1")
  expect_same_values("k 2^i + m / 3^i", about(amount), amount, assume("k <= m; m <= n"))
}

test "substituting is tight wherever a bound holds" {
  (small, large) = each(("m", "n"), ("m^2", "n"), ("n", "k + m"), ("k m", "k + m"), ("m", "1"))
  text = each("i + m", "n / m + i^2", "i^log_2(3) + k m")
  amount = each("n / m", "k + m", "m n / k", "k / m", "k log k + n log m")

  (before, value) = (read_formula(text), read_formula(amount))
  cost = parse(text).substitute("i", about(amount), within(parse(small), parse(large)))
  expect_tight(cost, points_within(small, large), at => {
    before.bits(Point { ..at, i: max(value.bits(at), 0.0) })
  })
}

test "one more assumption doesn't keep an amount that's O(1) out of a logarithm" {
  edges = each("E", "m")
  given = assume(each("# within V", "# within V; V <= #").replace("#", edges))
  degree = about("{edges} / V")
  expect "{parse("V log d").substitute("d", degree, given)}" == "O(V)"
  expect "{parse("1 / i").sum_over("i", degree, given)}" == "O(1)"
  expect "{parse("1").sum_over_doubling("i", degree, given)}" == "O(1)"
  expect parse("V log d").substitute("d", degree, at_most("V", edges)) fails :log_of_quotient
}

test "a quotient of equal sizes is an amount, whichever way up it is" {
  (amount, given) = (about(each("m / n", "n / m")), assume("m <= n; n <= m"))
  expect "{parse("k 2^x log x").substitute("x", amount, given)}" == "O(k)"
}

test "irrational exponents don't stop an amount that's O(1)" {
  given = assume("d within 1")
  expect "{parse("k x^lg(3)").substitute("x", about("d^lg(7)"), given)}" == "O(k)"
  expect "{parse("k 2^(log_3(5) x)").substitute("x", :log(Fraction(7), "d"), given)}" == "O(k)"
  expect parse("x").substitute("x", :log(Fraction(1), "d"), given) fails :log_base_not_over_one
}

test "an amount that's O(1) is only replaced by 1 if the result couldn't be written otherwise" {
  given = assume("E within V; V <= E; d within 1")
  expect "{parse("V x").substitute("x", about("E / V"), given)}" == "O(E)"
  expect "{parse("V x log x").substitute("x", about("E / V"), given)}" == "O(V)"
  expect "{parse("x log x").substitute("x", :size("d"), given)}" == "O(d log d)"
}

test "an exponential of an amount that's O(1) doesn't make the amount 1 in other factors" {
  given = assume("E within V; V within E")
  expect "{parse("V x 2^x").substitute("x", about("E / V"), given)}" == "O(E)"
  expect "{parse("V x 2^x log x").substitute("x", about("E / V"), given)}" == "O(V)"
}

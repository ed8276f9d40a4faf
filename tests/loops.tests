import growth { Amount, Assumptions, Fraction, at_most, parse, within }

import ./evaluating {
  Formula, Point, add, add_up, expect_tight, points, points_within, read_formula,
}
import ./measuring { value_at, work_at }
import ./stating { assume }

fn sum(text: Str, last: Amount = :size("n")) -> Text { parse(text).sum_over("i", last).formula() }

fn doubling(text: Str, last: Amount = :size("n")) -> Text {
  parse(text).sum_over_doubling("i", last).formula()
}

test "the textbook's series" {
  expect sum("1") == "n"
  expect sum("i") == "n^2"
  expect sum("log i") == "n log n"
  expect sum("1 / sqrt(i)") == "sqrt(n)"
  expect sum("1 / i") == "log n"
  expect sum("log log i / i") == "log n log log n"
  expect sum("1 / (i log i)") == "log log n"
  expect sum("1 / (i log i log log i)") == "log log log n"
  expect sum("2^i / i") == "2^n / n"
  expect sum(each("1 / i^1.001", "1 / (i log^2 i)", "i^9 / 2^i")) == "1"
}

test "other sizes stay fixed during the loop" {
  expect sum("n / i") == "n log n"
  expect sum("m + i") == "m n + n^2"
}

test "a loop can end at any amount" {
  expect sum("i", :about(parse("sqrt(n)"))) == "n"
  expect sum("1 / i", :sum("m", "n")) == "log m + log n"
  expect sum("n i / 2^i", :log(Fraction(2), "n")) == "n"
  expect sum("n 1.5^i", :log(Fraction(2), "n")) == "n^log_2(3)"
  expect sum("2^i", :about(parse("n"))) fails :inexact_exponent
  expect sum("1 / 2^i", :about(parse("n"))) == "1"
  expect parse("1").sum_over("i", :about(parse("n / b")), at_most("b", "n")).formula() == "n / b"
}

test "loops nest" {
  expect parse("j").sum_over("j", :size("i")).sum_over("i", :size("n")).formula() == "n^3"
}

test "a loop's sum is ranked as any other cost is" {
  cost = parse("i(i-1)/2").sum_over("i", :about(parse("sqrt(E)")))
  expect "{cost}" == "O(E^1.5)"
  expect cost.compare(parse("V^3")) == :incomparable
  expect cost.compare(parse("V^3"), assume("E within V^2")) == :grows_slower
}

test "a loop that doubles" {
  expect doubling("n") == "n log n"
  expect doubling("i") == "n"
  expect doubling("n / i") == "n"
  expect doubling("log i") == "log^2 n"
  expect doubling("1 / log i") == "log log n"
  expect doubling("1 / 2^i") == "1"
  expect doubling("2^i") fails :inexact_exponent
  expect parse("i^2 + m").sum_over_doubling("i", :size("n"), at_most("m", "n")).formula() == "n^2"
}

test "a loop that doubles can end at a logarithm or a sum" {
  expect doubling("1", :log(Fraction(2), "n")) == "log log n"
  expect doubling("1", :sum("m", "n")) == "log m + log n"
  expect doubling("1", :log(Fraction(1), "n")) fails :log_base_not_over_one
}

// Once i is large, this takes runs of i / 100 terms together, since they're nearly equal.
fn count_loop(power: F64, logs: Int, n: F64) -> F64 {
  var counted = 0.0, i = 1.0
  while i <= n {
    run = (i / 100.0).ceil()
    counted += run * work_at(i, power, logs)
    i += run
  }

  counted
}

// Between these sizes, an answer that's off by even log log n would drift by a third.
test "a sum keeps pace with the loop that it describes" {
  (power, logs) = (each(-2.0, -1.0, -0.5, 0.0, 1.5), each(-2..3))
  cost = parse("i^{power} (log i)^{logs}").sum_over("i", :size("n"))
  powers: List<(Text, F64)> = [("0", 0.0), ("{power + 1.0}", power + 1.0)]
  ratios = [1e20, 1e100].map(n => count_loop(power, logs, n) / value_at(cost, powers, n))
  expect 0.85 < ratios[1] / ratios[0] < 1.15
}

test "a sum keeps pace with the doubling loop that it describes" {
  (power, logs) = (each(-1.0, -0.5, 0.0, 0.5, 2.0), each(-2..3))
  cost = parse("i^{power} (log i)^{logs}").sum_over_doubling("i", :size("n"))
  powers: List<(Text, F64)> = [("0", 0.0), ("{power}", power)]
  ratios = [100, 450].map(doublings => {
    steps = List.filled_by(doublings + 1, at => work_at(F64(at).exp2(), power, logs))
    steps.sum() / value_at(cost, powers, F64(doublings).exp2())
  })

  expect 0.85 < ratios[1] / ratios[0] < 1.15
}

// `last` and the result are in bits. Past 2^45, this takes all the steps between two powers of 2
// together.
fn count_steps(body: Formula, at: Point, last: F64) -> F64 {
  early_count = min(last, 45.0).exp2().round()
  early = add_up(early_count - 1.0, j => body.bits(Point { ..at, i: (j + 1.0).log2() }))
  if last < 46.0 { return early }
  add(early, add_up(last.floor() - 46.0, j => j + 45.0 + body.bits(Point { ..at, i: j + 45.5 })))
}

fn expect_counted(text: Str, last: Amount, written: Str, given: Assumptions = Assumptions()) {
  (body, end) = (read_formula(text), read_formula(written))
  expect_tight(parse(text).sum_over("i", last, given), points(given), at => {
    count_steps(body, at, max(end.bits(at), 0.0))
  })
}

fn expect_counted_by_doubling(text: Str, written: Str, given: Assumptions = Assumptions()) {
  (body, end) = (read_formula(text), read_formula(written))
  cost = parse(text).sum_over_doubling("i", :about(parse(written)), given)
  expect_tight(cost, points(given), at => {
    add_up(max(end.bits(at), 0.0).floor(), i => body.bits(Point { ..at, i }))
  })
}

const bodies = [
  "m + i",
  "n / i + k",
  "k sqrt(i) log i + m log log i",
  "m / (i log i) + k / i^2",
  "i^log_2(3) / m + n log i / i",
  "m / log i + n / 2^i",
  "1 / (k i)",
]

test "sums in several sizes are tight" {
  (text, last) = (bodies[each(0..bodies.size)], each("n", "k + m", "sqrt(m)", "log n"))
  expect_counted(text, :about(parse(last)), last)
  expect_counted_by_doubling(text, last)
}

test "sums are tight wherever their assumptions hold" {
  given = at_most("k", "m").and_at_most("m", "n")
  (text, last) = (bodies[each(0..bodies.size)], each("n", "k", "k + m"))
  expect_counted(text, :about(parse(last)), last, given)
  expect_counted_by_doubling(text, last, given)
}

test "a loop up to a quotient is tight, whether or not that can be under 1" {
  given = each(Assumptions(), at_most("m", "n"))
  expect_counted(each("m + i", "k + m / i^2"), :about(parse("n / m")), "n / m", given)
  expect_counted_by_doubling("k i + m / i", "n / m", given)
}

test "sums of exponentials are tight" {
  expect_counted("k 1.5^i / i", :size("m"), "m")

  text = each("2^i + m", "k 1.5^i log i", "n i / 2^i + 2^(i/2)")
  (last, written): (Amount, Text) =
    each((:size("m"), "m"), (:sum("k", "m"), "k + m"), (:log(Fraction(2), "n"), "log n"))

  expect_counted(text, last, written)
}

test "a bound says whether a loop's end has to be rounded up to 1" {
  last: Amount = :about(parse("n / p^2"))
  expect parse("1").sum_over("i", last, assume("p^2 within n")).formula() == "n / p^2"
  expect sum("1", last) == "1 + n / p^2"
}

test "a bound needn't hold for a loop's early steps" {
  given = assume("m within i")
  expect parse("1 + m / i").sum_over("i", :size("i"), given).formula() == "m log i + i"
  expect parse("i + m").sum_over_doubling("i", :size("i"), given).formula() == "m log i + i"
}

test "a loop whose end is constant may double an exponent" {
  expect parse("n 2^i").sum_over_doubling("i", :size("d"), assume("d within 1")).formula() == "n"
}

test "sums are tight wherever a bound holds" {
  (small, large) = each(("m log n", "n"), ("n", "k m"), ("n", "k + m"), ("k", "1"))
  (text, last) = (bodies[each(0..bodies.size)], each("n", "k + m"))

  (body, end) = (read_formula(text), read_formula(last))
  cost = parse(text).sum_over("i", :about(parse(last)), within(parse(small), parse(large)))
  expect_tight(cost, points_within(small, large), at => count_steps(body, at, end.bits(at)))
}

import growth { Amount, Fraction, at_most, parse }

import ./measuring { value_at, work_at }

fn sum(text: Str, last: Amount = :size("n")) -> Text { parse(text).sum_over("i", last).formula() }
fn doubling(text: Str) -> Text { parse(text).sum_over_doubling("i", :size("n")).formula() }

test "the textbook's series" {
  expect sum("1") == "n"
  expect sum("i") == "n^2"
  expect sum("log i") == "n log n"
  expect sum("1 / sqrt(i)") == "sqrt(n)"
  expect sum("1 / i") == "log n"
  expect sum("log log i / i") == "log n log log n"
  expect sum("1 / (i log i)") == "log log n"
  expect sum("1 / (i log i log log i)") == "log log log n"
  expect sum("2^i / i") == "2^n / n"
  expect sum(each("1 / i^1.001", "1 / (i log^2 i)", "i^9 / 2^i")) == "1"
}

test "other sizes stay fixed during the loop" {
  expect sum("n / i") == "n log n"
  expect sum("m + i") == "m n + n^2"
}

test "a loop can end at any amount" {
  expect sum("i", :about(parse("sqrt(n)"))) == "n"
  expect sum("1 / i", :sum("m", "n")) == "log m + log n"
  expect sum("n i / 2^i", :log(Fraction(2), "n")) == "n"
  expect sum("n 1.5^i", :log(Fraction(2), "n")) == "n^log_2(3)"
  expect sum("2^i", :about(parse("n"))) fails :inexact_exponent
  expect sum("1 / 2^i", :about(parse("n"))) == "1"
  expect parse("1").sum_over("i", :about(parse("n / b")), at_most("b", "n")).formula() == "n / b"
}

test "loops nest" {
  expect parse("j").sum_over("j", :size("i")).sum_over("i", :size("n")).formula() == "n^3"
}

test "a loop that doubles" {
  expect doubling("n") == "n log n"
  expect doubling("i") == "n"
  expect doubling("n / i") == "n"
  expect doubling("log i") == "log^2 n"
  expect doubling("1 / log i") == "log log n"
  expect doubling("1 / 2^i") == "1"
  expect doubling("2^i") fails :inexact_exponent
}

// Once i is large, this takes runs of i / 100 terms together, since they're nearly equal.
fn count_loop(power: F64, logs: Int, n: F64) -> F64 {
  var counted = 0.0, i = 1.0
  while i <= n {
    run = (i / 100.0).ceil()
    counted += run * work_at(i, power, logs)
    i += run
  }

  counted
}

// Between these sizes, an answer that's off by even log log n would drift by a third.
test "a sum keeps pace with the loop that it describes" {
  (power, logs) = (each(-2.0, -1.0, -0.5, 0.0, 1.5), each(-2..3))
  cost = parse("i^{power} (log i)^{logs}").sum_over("i", :size("n"))
  powers: List<(Text, F64)> = [("0", 0.0), ("{power + 1.0}", power + 1.0)]
  ratios = [1e20, 1e100].map(n => count_loop(power, logs, n) / value_at(cost, powers, n))
  expect 0.85 < ratios[1] / ratios[0] < 1.15
}

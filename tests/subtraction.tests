// Counts that have a minus sign.

import growth { Fraction, Recurrence, parse }

import ./reading { reading }

// The text has a `!` before the minus sign that's to blame.
fn expect_refused(marked: Str) {
  expect reading(marked.replace("!", ""))
    == "{marked.cut('!').0.size + 1}: a cost can't be subtracted"
}

test "the textbook's counts are read without their subtracted terms" {
  expect reading(each("n - 1", "n-1", "O(2n - 2)")) == "O(n)"
  expect reading(each("n (n - 1) / 2", "n^2 / 2 - n / 2")) == "O(n^2)"
  expect reading(each("n lg n - n + 1", "1 - n + n lg n")) == "O(n log n)"
  expect reading(each("2^n - 1", "2^(n + 1) - n - 2")) == "O(2^n)"
}

test "a count may be zero while one of its sizes is small" {
  expect reading("(V - 1) E") == "O(E V)"
  expect reading("m + n - 1") == "O(m + n)"
  expect reading(each("(m - 1) (n - 1)", "m n - m - n + 1")) == "O(m n)"
}

test "a term is left out of any sum" {
  expect reading("log(n - 1)") == "O(log n)"
  expect reading("sqrt(n^2 - n)") == "O(n)"
  expect reading("(n - 1)^3") == "O(n^3)"
  expect reading("m / (n - 1)") == "O(m / n)"
  expect reading("n^2 - (3 n + 1)") == "O(n^2)"
  expect parse("log_B(n - 1) - 1 / n") == parse("log_B n")
}

test "a count is ranked and solved as any other cost is" {
  pairs = parse("n (n - 1) / 2")
  expect pairs.compare(parse("n^2")) == :same
  expect pairs.compare(parse("n lg n - n + 1")) == :grows_faster

  merge_sort = Recurrence { size: "n", parts: 2, part_size: Fraction(1, 2), work: parse("n - 1") }
  expect "{merge_sort.solve()}" == "O(n log n)"
}

test "a minus sign is exact in an exponent, or in an exponential's base" {
  expect reading(each("2^(n - k)", "2^(n - k) - 1 / 2^k")) == "O(2^n / 2^k)"
  expect reading(each("n^(3 - 1)", "(n - 1)^(3 - 1)")) == "O(n^2)"
  expect reading("n^-1") == "O(1 / n)"
  expect reading("(1 - 1/2)^n") == "O(1 / 2^n)"
  expect reading("(n - 1)^k").starts_with("2: an exponential's base has to be")
}

test "a leading minus sign and a negative factor are refused" {
  expect_refused(each("!-n", "!-n + n^2", "n * !-1", "n^2 + (!-n)", "n + !-1"))
  expect_refused(each("n - !-1", "n^2 - n * !-1", "n^2 - (!-n + 1)"))
  expect reading("n -") == "4: expected a size or a number"
  expect reading("2e-3") == "1: write the number out, or leave a space after it"
}

test "a term isn't left out unless one that's kept grows at least as fast" {
  expect_refused(each("n !- m", "1 !- n", "n !- n^2", "n !- log m", "n / m !- 1", "1 / n !- 1"))
  expect_refused(each("n^2 - n !- m - k", "m^2 + n^2 !- m n", "n !- (1 - n^2)", "k (n !- k + 1)"))
  expect_refused(each("log(n !- m)", "sqrt(n !- m)", "k / (n !- m)", "(n !- m)^2"))
  expect_refused("m / n^1.5 + m / (n !- (1 - n^2))")
}

test "a term isn't left out if it cancels one that's kept" {
  expect_refused(each("n !- n", "1 !- 1", "n !- 2n", "2n - n !- n", "m + n !- m", "n (1 !- 2)"))
  expect_refused(each("(n + 1)^2 !- n^2", "n^2 !- n (n - 1)", "0.1 n + 0.2 n !- 0.3 n"))
  expect_refused(each("2^(n + 1) !- 2 * 2^n", "2^(n - 1) !- 2^n", "m / (n + 1 !- n)"))
  expect_refused(each("sqrt(n + 1) !- sqrt(n)", "sqrt(m + n) !- sqrt(m)", "sqrt(4 n) !- 2 sqrt(n)"))
  expect_refused(each("log(2 n) !- log n", "2 log n !- log(n^2)", "log(m + n) !- log m"))
  expect_refused(each("lg(3^n) !- n lg(3)", "n ln(2) !- 0.9 n", "log_B n !- 1"))
  expect_refused("2 n - n + (m !- m)")
}

test "a term that only takes away part of another is left out" {
  expect reading(each("2n - n", "n - n / 2", "n - 0.999999999 n", "n - 2n + 3n")) == "O(n)"
  expect reading(each("n (3 - 1)", "sqrt(2) n - n", "n - (n - n / 2)", "lg(3^n) - n")) == "O(n)"
  expect reading(each("n^2 - n (n - 1) / 2", "(2n + 1)^2 - 3 n^2")) == "O(n^2)"
  expect reading(each("2^(n + 1) - 2^n", "2^n - 2^(n - 1)")) == "O(2^n)"
  expect reading(each("2 log n - log n", "lg n - ln n", "log(n^3) - log(5 n)")) == "O(log n)"
  expect reading("(m + n)^2 - m n") == "O(m^2 + m n + n^2)"
  expect reading("sqrt(m + n) - sqrt(m) / 2") == "O(sqrt(m) + sqrt(n))"
}

test "a plain log mustn't cancel in any of its usual bases" {
  expect_refused(each("lg n !- log n", "log n !- ln n", "log n !- log_10 n"))
  expect reading(each("2 lg n - log n", "3 log n - ln n")) == "O(log n)"
}

test "it's the whole count that has to keep its order" {
  expect reading(each("n^2 + (1 - n)", "n^2 + 2 (1 - n)", "n^2 - (1 - n)")) == "O(n^2)"
  expect reading(each("m n - (m - n)", "m n + (n - m)")) == "O(m n)"
  expect_refused("m + n + (n !- m)")
}

test "a term that's left out needn't be a cost, if it can be bounded" {
  expect reading(each("n - 0", "n - 0 m", "n - 1 / (m + n)", "n - log(n / m)")) == "O(n)"
  expect_refused(each("n !- log(m / n)", "log n !- log(n / m)"))
  expect reading("n - n^k").starts_with("5: an exponential's base has to be")
  expect reading("n - 1 / 0") == "9: a cost can't be zero"
  expect reading("0 - 1") == "1: a cost can't be zero"
}

test "a constant that's too large or small for a float doesn't stop a slower term being left out" {
  huge = "1" + "0".repeat(400)
  form = each("# n @", "n / # @", "sqrt(n / # @)", "log(n / # @)", "n^# @", "((n @) / 2)^5000")
  text = form.replace("#", huge)
  expect parse(text.replace("@", "- {huge}")) == parse(text.replace("@", ""))
  expect_refused("{huge} n !- {huge} n")
}

test "subtractions nest as deep as other formulas" {
  expect reading("(".repeat(99) + "n" + " - 1)".repeat(99)) == "O(n)"
  expect reading("log(".repeat(99) + "n" + " - 1)".repeat(99)) == "O({"log ".repeat(99)}n)"
  expect reading("n - (".repeat(100_000)) == "1: a formula can't be nested over 100 deep"
}

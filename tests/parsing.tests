// Reading formulas in general. A kind of notation that has a file of its own is tested there.

import growth { Fraction, constant, exponential, log, parse, size }

import ./reading { reading }

test "a formula means what the same calls do" {
  built = size("n").power(2).times(log("n")).plus(exponential(Fraction(3, 2), "k"))
  expect parse(each("n^2 log n + 1.5^k", "O((3/2)^k + 7 n * n * lg(n) + 12)")) == built
  expect parse("42") == constant()
}

test "constants are dropped everywhere but in exponents" {
  expect reading("3 (n + 1)^2 / 2") == "O(n^2)"
  expect reading("log(5 m n^3)") == "O(log m + log n)"
  expect reading("log_2 n") == "O(log n)"
  expect reading("2^(n + 1)") == "O(2^n)"
  expect reading("2^(2n - k)") == "O(4^n / 2^k)"
  expect reading("n^log_2(8) + n^log_4(49)") == "O(n^3)"
  expect reading("(2^n)^log_2(3)") == "O(3^n)"
}

test "what a cost can't hold is refused, at its place in the text" {
  expect reading("n - m") == "3: a cost can't be subtracted"
  expect reading("n + 0 m") == "5: a cost can't be zero"
  expect reading("k / (m + n)") == "6: can't divide by a sum, as in 1 / (m + n)"
  expect reading("n log(n / b)").starts_with("3: can't take the logarithm of one size over another")
  expect reading("(n^lg(3))^lg(7)").starts_with("1: can't multiply two irrational exponents")
  expect reading(each("n^k", "0^n", "(-2)^n", "99999999999999999999^n")).contains("base has to be")
  expect reading(each("2^(n^2)", "2^(m n)", "2^log n", "n^(1/0)", "n^log(3)", "n^lg(0)"))
    .contains("expected an exponent")
  expect reading("(".repeat(500)) == "1: a formula can't be nested over 100 deep"
}

test "some formulas are refused though they have an answer" {
  expect reading("n - m / (m + n)") == "3: a cost can't be subtracted"
  expect reading("n \u{2212} 1") == "3: expected the end"
  expect reading("sqrt(2)^n")
    == "1: an exponential's base has to be a positive number, of up to 18 digits"
  expect reading("log(n / p + p)")
    == "1: can't take the logarithm of one size over another, as in log(n / m)"
}

test "some formulas are read with no warning, though another cost may be meant" {
  expect reading("n^1/2") == "O(n)"
  expect reading("n logB n") == "O(logB n^2)"
  expect reading("n lg2 n") == "O(lg2 n^2)"
  expect reading("log log(n)^2") == "O(log log n)"
}

const constant_bases = ["2", "1.5", "(2)", "(3/2)", "(1 + 1)", "sqrt(2)", "lg(8)", "log_3(9)"]
const constant_powers = ["2", "0.5", "-2", "lg(3)", "-(1/2)"]
const followers = ["n", " n", "(n + 1)", " (m + n)", " log n", "α"]

test "a power of constants needs parentheses or a * before the next factor" {
  (base, power, next) = (each(constant_bases), each(constant_powers), each(followers))
  expect reading("{base}^{power}{next}")
    .ends_with("use parentheses to show where the exponent ends")

  for clear in ["{base}^({power}){next}", "({base}^{power}){next}", "{base}^{power} *{next}"] {
    expect parse(clear) == parse(next)
  }
}

test "a power that has a size in it needs neither" {
  (power, next) = (each("k^2", "(2 k)^2", "(1/k)^-2", "lg(k)^2", "(k + 1)^2"), each(followers))
  expect parse("{power}{next}") == parse(power).times(parse(next))
  expect parse("2^-k {next}") == parse("2^-k").times(parse(next))
}

const bases = ["n", "m", "log n", "log m", "log log n", "2^n", "3^n", "1.1^m", "(4/3)^n"]

const powers = [
  "1", "2", "-1", "0.5", "(-2/3)", "0.3", "1000", "lg(3)", "log_3(5)", "-log_(4/3)(2)",
]

type Factor { base: Int where 0 <= it < 9, power: Int where 0 <= it < 10, starts_term: Bool }

test "a printed cost reads back as itself" (factors: [Factor; 7]) {
  var text = "1"
  for factor in factors {
    written = " ({bases[factor.base]})^{powers[factor.power]}"

    // The last three bases, and the last three powers, have irrational exponents.
    if factor.base >= 6 and factor.power >= 7 {
      expect reading(written).contains("can't multiply two irrational exponents")
      continue
    }

    if factor.starts_term { text.add(" +") }
    text.add(written)
  }

  cost = parse(text)
  expect parse("{cost}") == cost
}

const tokens = [
  "n", "m", "0", "2", "1.5", "log", "_", "sqrt", "^", "/", "*", "+", "-", "(", ")", " ",
  "log_B", "O",
]

type Token = Int where 0 <= it < 18

test "any run of tokens is read or refused" (picks: [Token; 6]) {
  for length in 1..=picks.size {
    text = picks[..length].map(pick => tokens[pick]).join("")
    cost = parse(text) catch error {
      expect error.offset <= text.size
      continue
    }

    expect parse("{cost}") == cost
  }
}

// The fuzzer took this for an endless loop. It's a sum of two logarithms, multiplied out.
test "a high power of a sum has all of its terms" {
  expect parse("lg(o n)^429").formula().count(" + ") == 429
}

test "a power of a sum that's too large for an Int is taken term by term" {
  power = "10000000000000000000"
  expect reading("{each("(m + n)", "(m + n - 1)")}^{power}") == "O(m^{power} + n^{power})"
}

test "a logarithm's base may be a number or a fraction in parentheses" {
  expect parse(each("n^log_(3)(9)", "n^log_(3/2)(2.25)")).formula() == "n^2"
  expect reading("log_(m) n") == "6: expected a number"
}

test "a cost reads back up to the parser's limits, and past them it's refused" {
  var deep = parse("n")
  for _ in 0..99 { deep = deep.log() }
  expect parse(deep.formula()) == deep
  expect reading(deep.log().formula()) == "1: a formula can't be nested over 100 deep"

  long = parse("n^1" + "0".repeat(4_999))
  expect parse(long.formula()) == long
  expect reading(long.power(10).formula()) == "3: a number can't have over 5000 digits"
}

import growth { Fraction, Name, ParseError, at_most, constant, exponential, log, parse, size }

import ./reading { reading }

test "a formula means what the same calls do" {
  built = size("n").power(2).times(log("n")).plus(exponential(Fraction(3, 2), "k"))
  expect parse(each("n^2 log n + 1.5^k", "O((3/2)^k + 7 n * n * lg(n) + 12)")) == built
  expect parse("42") == constant()
}

test "constants are dropped everywhere but in exponents" {
  expect reading("3 (n + 1)^2 / 2") == "O(n^2)"
  expect reading("log(5 m n^3)") == "O(log m + log n)"
  expect reading("log_2 n") == "O(log n)"
  expect reading("2^(n + 1)") == "O(2^n)"
  expect reading("2^(2n - k)") == "O(4^n / 2^k)"
  expect reading("n^log_2(8) + n^log_4(49)") == "O(n^3)"
  expect reading("(2^n)^log_2(3)") == "O(3^n)"
}

test "what a cost can't hold is refused, at its place in the text" {
  expect reading("n - m") == "3: a cost can't be subtracted"
  expect reading("n + 0 m") == "5: a cost can't be zero"
  expect reading("k / (m + n)") == "6: can't divide by a sum, as in 1 / (m + n)"
  expect reading("n log(n / b)").starts_with("3: can't take the logarithm of one size over another")
  expect reading("(n^lg(3))^lg(7)").starts_with("1: can't multiply two irrational exponents")
  expect reading(each("n^k", "0^n", "(-2)^n", "99999999999999999999^n")).contains("base has to be")
  expect reading(each("2^(n^2)", "2^(m n)", "2^log n", "n^(1/0)", "n^log(3)", "n^lg(0)"))
    .contains("expected an exponent")
  expect reading("(".repeat(500)) == "1: a formula can't be nested over 100 deep"
}

test "some formulas are refused though they have an answer" {
  expect reading("n - m / (m + n)") == "3: a cost can't be subtracted"
  expect reading("n \u{2212} 1") == "3: expected the end"
  expect reading("sqrt(2)^n")
    == "1: an exponential's base has to be a positive number, of up to 18 digits"
  expect reading("log(n / p + p)")
    == "1: can't take the logarithm of one size over another, as in log(n / m)"
}

test "some formulas are read with no warning, though another cost may be meant" {
  expect reading("n^1/2") == "O(n)"
  expect reading("n logB n") == "O(logB n^2)"
  expect reading("n lg2 n") == "O(lg2 n^2)"
  expect reading("log log(n)^2") == "O(log log n)"
}

test "a B-tree lookup is cheaper than a scan" {
  expect parse("log_B n").compare(each(size("n"), log("n"))) == :grows_slower
  expect parse("m log_B n").compare(parse("m n")) == :grows_slower
  expect reading("log_B n + n") == "O(n)"
}

test "a logarithm whose base is a size is printed as a quotient" {
  expect reading(each("log_B n", "log_B(n)")) == "O(1 + log n / log B)"
  expect reading("m log_B n") == "O(m + m log n / log B)"
  expect reading("log_n n") == "O(1)"
  expect parse("log_B n").simplified(at_most("B", "n")).formula() == "log n / log B"
  expect parse("log_B^2 n").simplified(at_most("B", "n")).formula() == "log^2 n / log^2 B"
}

test "a logarithm whose base is a size is refused at its place in the text" {
  expect reading("log_B") == "6: expected a size or a number"
  expect reading(each("log_B + n", "log_B * n")) == "7: expected a size or a number"
  expect reading("log_B^2") == "8: expected a size or a number"
  expect reading("log_B 2n") == "7: put this argument in parentheses"
  expect reading("n^log_b(a)").starts_with("3: expected an exponent")
  expect reading("n / log_B n") == "5: can't divide by a sum, as in 1 / (m + n)"
  expect reading("m log_B(n / B)").starts_with("3: can't take the logarithm of one size over")
}

test "a logarithm's base is refused if it's a subscript, or stands apart from the underscore" {
  expect reading(each("log₂ n", "logₐ n")).ends_with(": expected a size or a number")
  expect reading(each("log_ B n", "log_ (2) n")) == "5: expected a base right after the underscore"
}

test "words that only resemble a logarithm are sizes" {
  word = each("log_size", "log_fanout", "logn", "nlogn", "log_Bn", "log_B2", "log__", "lg_B")
  expect reading("{word} x") == "O({word} x)"
  expect parse("{word} x") == size(word).times(size("x"))
}

test "logarithms that are run together are refused" {
  advice = "put spaces between the logarithms"
  expect reading(each("n loglog n", "n lglg n")) == "3: {advice}"
  expect reading("logloglog n") == "1: {advice}"
  expect reading("m + lnlog n") == "5: {advice}"
  expect reading("2^(loglog)") == "4: {advice}"

  expect "{parse("n log log n")}" == "O(n log log n)"
  expect parse("n log log n").compare(parse("n log n")) == :grows_slower
}

test "logarithms that are run together aren't a name, unless there's more to the word" {
  expect Name.of(each("loglog", "lnln")) is none
  expect Name.of(each("loglogn", "loglog_size", "catalog")) is not none
  expect "{parse("catalog n")}" == "O(catalog n)"
}

test "a number in scientific notation is refused" {
  advice = "write the number out, or leave a space after it"
  expect reading(each("1e6 n", "1e+06 n", "1.5E6 n", "2.5e-3 n", "2e1", "2e+3v")) == "1: {advice}"
  expect reading("n^2e6") == "3: {advice}"
  expect "{parse("1000000 n")}" == "O(n)"
}

test "an e is a size, or part of one, unless it joins a number to more digits" {
  expect "{parse(each("2e + 3v", "2e+v"))}" == "O(e + v)"
  expect "{parse("2 e6")}" == "O(e6)"
  expect "{parse("n2e6")}" == "O(n2e6)"
}

test "an exponent in superscript is refused, whether it's a digit or a letter" {
  expect reading(each("n²", "2ⁿ", "nᵏ", "2ⁿ + n^2")) == "2: expected the end"
  expect reading("n 2ⁿ") == "4: expected the end"
}

test "a typeset caret is refused" {
  expect reading(each("2ˆn", "nˆ2", "nˇ2")) == "2: expected the end"
  expect reading("n ˆ 2") == "3: expected the end"
  expect reading("logˆ2 n") == "4: expected a size or a number"
  expect Name.of("nˆ2") is none
}

test "a space may follow the opening O" {
  expect reading("O (n)") == "O(n)"
  expect parse("O (n)").compare(size("n")) == :same
}

const misplaced_o = "O( ) has to wrap the whole formula, and a size named O needs a * here"

test "an O that doesn't wrap the whole formula is a size, or is refused" {
  expect reading(each("O n", "O(O n)", "O * (n)")) == "O(O n)"
  expect reading("O (log n)^1.5") == "O(O (log n)^1.5)"
  expect reading("O(O (n))") == "3: {misplaced_o}"
  expect reading("O (m + n) k") == "1: {misplaced_o}"
  expect reading("Out (n)") == "O(Out n)"
  expect reading("O(n) + m") == "6: expected the end"
}

test "an O before parentheses that hold only part of the formula is refused" {
  expect reading(each("O (n) + O (m)", "O (n) + m")) == "1: {misplaced_o}"
  expect reading(each("n O (log n)", "2^O (n)")) == "3: {misplaced_o}"
  expect reading("n O (m") == "7: expected `)`"
}

test "an O before parentheses is a size if there's a * before them, or a ^ after" {
  expect "{parse("O (n + m)")}" == "O(m + n)"
  expect "{parse("O * (m + n)")}" == "O(O m + O n)"
  expect "{parse("O (n)^2")}" == "O(O n^2)"

  factor = each("(log n)^1.5", "(4/3)^n")
  cost = parse("O * {factor}")
  expect "{cost}" == "O(O {factor})"
  expect parse(each("{cost}", cost.formula())) == cost
}

test "powers after an O nest as deep as others" {
  expect reading("O (".repeat(99) + "n" + ")^1".repeat(99)) == "O(O^99 n)"
  expect reading("O (".repeat(100_000)) == "1: a formula can't be nested over 100 deep"
}

const constant_bases = ["2", "1.5", "(2)", "(3/2)", "(1 + 1)", "sqrt(2)", "lg(8)", "log_3(9)"]
const constant_powers = ["2", "0.5", "-2", "lg(3)", "-(1/2)"]
const followers = ["n", " n", "(n + 1)", " (m + n)", " log n", "α"]

test "a power of constants needs parentheses or a * before the next factor" {
  (base, power, next) = (each(constant_bases), each(constant_powers), each(followers))
  expect reading("{base}^{power}{next}")
    .ends_with("use parentheses to show where the exponent ends")

  for clear in ["{base}^({power}){next}", "({base}^{power}){next}", "{base}^{power} *{next}"] {
    expect parse(clear) == parse(next)
  }
}

test "a power that has a size in it needs neither" {
  (power, next) = (each("k^2", "(2 k)^2", "(1/k)^-2", "lg(k)^2", "(k + 1)^2"), each(followers))
  expect parse("{power}{next}") == parse(power).times(parse(next))
  expect parse("2^-k {next}") == parse("2^-k").times(parse(next))
}

const bases = ["n", "m", "log n", "log m", "log log n", "2^n", "3^n", "1.1^m", "(4/3)^n"]

const powers = [
  "1", "2", "-1", "0.5", "(-2/3)", "0.3", "1000", "lg(3)", "log_3(5)", "-log_(4/3)(2)",
]

type Factor { base: Int where 0 <= it < 9, power: Int where 0 <= it < 10, starts_term: Bool }

test "a printed cost reads back as itself" (factors: [Factor; 7]) {
  var text = "1"
  for factor in factors {
    written = " ({bases[factor.base]})^{powers[factor.power]}"

    // The last three bases, and the last three powers, have irrational exponents.
    if factor.base >= 6 and factor.power >= 7 {
      expect reading(written).contains("can't multiply two irrational exponents")
      continue
    }

    if factor.starts_term { text.add(" +") }
    text.add(written)
  }

  cost = parse(text)
  expect parse("{cost}") == cost
}

const tokens = [
  "n", "m", "0", "2", "1.5", "log", "_", "sqrt", "^", "/", "*", "+", "-", "(", ")", " ",
  "log_B", "O",
]

type Token = Int where 0 <= it < 18

test "any run of tokens is read or refused" (picks: [Token; 6]) {
  for length in 1..=picks.size {
    text = picks[..length].map(pick => tokens[pick]).join("")
    cost = parse(text) catch error {
      expect error.offset <= text.size
      continue
    }

    expect parse("{cost}") == cost
  }
}

test "logarithms whose base is a size nest as deep as others" {
  expect reading("log_n(n ".repeat(99) + ")".repeat(99)) == "O(1)"
  expect reading("log_n ".repeat(99) + "n").starts_with("583: this logarithm may be near zero")
  expect reading("log_n ".repeat(100) + "n") == "1: a formula can't be nested over 100 deep"
}

// The fuzzer took this for an endless loop. It's a sum of two logarithms, multiplied out.
test "a high power of a sum has all of its terms" {
  expect parse("lg(o n)^429").formula().count(" + ") == 429
}

test "a power of a sum that's too large for an Int is taken term by term" {
  power = "10000000000000000000"
  expect reading("{each("(m + n)", "(m + n - 1)")}^{power}") == "O(m^{power} + n^{power})"
}

test "a logarithm's base may be a number or a fraction in parentheses" {
  expect parse(each("n^log_(3)(9)", "n^log_(3/2)(2.25)")).formula() == "n^2"
  expect reading("log_(m) n") == "6: expected a number"
}

test "a cost reads back up to the parser's limits, and past them it's refused" {
  var deep = parse("n")
  for _ in 0..99 { deep = deep.log() }
  expect parse(deep.formula()) == deep
  expect reading(deep.log().formula()) == "1: a formula can't be nested over 100 deep"

  long = parse("n^1" + "0".repeat(4_999))
  expect parse(long.formula()) == long
  expect reading(long.power(10).formula()) == "3: a number can't have over 5000 digits"
}

// Logarithms whose argument mentions a size, but can't grow.

import growth { ParseError, parse }

import ./evaluating { points, read_formula }
import ./reading { reading, refusal_at }

const near_zero = "this logarithm may be near zero, since its argument has a size but is O(1)"

test "a logarithm that may be near zero is refused at its place" {
  expect reading("log n / log(1 + 1/k)") == "9: {near_zero}"
  expect reading(each("n log(1/eps)", "n ln(1 + 1/n)")) == "3: {near_zero}"
  expect reading(each("log((n + 1)/n)", "log(2 + 1/k)", "log_B(1 + 1/k)")) == "1: {near_zero}"
  expect reading(each("n / log(1 - 1/k)", "n - log(1 + 1/k)")) == "5: {near_zero}"
}

test "its place has a line, a column in characters and an offset in bytes" {
  _ = parse("m +\n  α log(1/k)") catch error {
    expect error == ParseError { message: near_zero, line: 2, column: 5, offset: 9 }
    return
  }

  panic("it was read")
}

test "a size counts as mentioned even if it cancels, or is only a base" {
  expect reading(each("log(n / n)", "log n^0", "log(2^-n)", "log log_B(8)")) == "1: {near_zero}"
}

test "a logarithm of a plain number, or of what can grow, is read" {
  expect reading(each("n log(2)", "n / ln(2)", "n log(1 + 1/2)", "n log_B(8)")) == "O(n)"
  expect reading("log(n + 1/k)") == "O(log n)"
  expect reading("log n / log(1 + k)") == "O(log n / log k)"
}

test "an argument that's only O(1) without its subtracted terms is refused at the minus sign" {
  expect reading(each("log(1 - n)", "log(2 - (1 - n))")) == "7: a cost can't be subtracted"
}

test "a fault in such an argument's subtracted term is reported in its place" {
  expect reading("log(1 - 1 / 0)") == "13: a cost can't be zero"
  expect reading("log(1 - 2^(n^2))").starts_with("12: expected an exponent")
  expect reading("log(1 - 2^log(1/k))") == "11: {near_zero}"
}

test "in an exponent or a base, the first logarithm near zero is reported, and no other fault" {
  expect reading("2^(log(0) + log(1/k) + log(1/n))") == "13: {near_zero}"
  expect reading("(log(0) + log(1/k))^n") == "11: {near_zero}"

  // Each of these logarithms would be refused for something else if it stood alone.
  log = each("log(0)", "log(1 - n)", "log(n / m)", "log(0 + log(1/k))")
  expect reading("2^{log}").starts_with("3: expected an exponent")
  expect reading("{log}^n").starts_with("1: an exponential's base has to be")
}

test "in calls, a logarithm is never less than 1" {
  expect "{parse("log x").substitute("x", :about(parse("1 / k")))}" == "O(1)"
  expect "{parse("1 + 1/k").log()}" == "O(1)"
}

table Factor | text: Str {
  three      | "3"
  half       | "(1 / 2)"
  k          | "k"
  n          | "n"
  root       | "sqrt(n)"
  log        | "log(k)"
  over_k     | "(1 / k)"
  over_n     | "(1 / n)"
}

const spellings = ["log(#)", "ln (#)", "lg(#)", "log_1.5(#)", "log_B(#)", "log^2(#)", "log sqrt(#)"]

const places = [
  "#", "O(m #)", "m + #", "m / #", "sqrt(#)", "log(m #)", "(#)^0", "m - #", "m - 0 #",
  "m - 1 / #", "m - (1 - #)", "m^#", "2^(m - 1 / #)", "2^lg(m #)", "m - 2^-#", "(1 + #)^m",
]

test "a logarithm is refused as near zero just when its argument has a size and stays small" (
  factors: [Factor; 4],
) {
  argument = "({factors[0].text} {factors[1].text} + {factors[2].text}) / {factors[3].text}"
  has_size = factors.any(factor => factor is not (:three | :half))

  // At the largest sizes, even `log k` has 40 bits.
  value = read_formula(argument)
  is_near_zero = has_size and points().all(at => value.bits(at) < 10.0)

  for place in places {
    for spelling in spellings {
      answer = reading(place.replace("#", spelling.replace("#", argument)))
      expect (answer == refusal_at(place, near_zero)) == is_near_zero
    }
  }
}

test "looking for such a logarithm doesn't double the work at each level of nesting" {
  opening = each("2^log(", "2^log(1 - ", "2^log(n - ", "log(1 - ", "log(n - ")
  expect reading("{opening.repeat(45)}log(1/k){")".repeat(45)}")
    == "{45 * opening.size + 1}: {near_zero}"
}

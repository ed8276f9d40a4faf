import ./exponent { Fraction }
import ./primes { Positive }

fn log(base: Positive, number: Positive) -> Exponent {
  Exponent.log(Fraction(base), Fraction(number))
}

test "a fraction is written as a decimal if that's exact and short" {
  expect exponent_text(Exponent(12)) == "12"
  expect exponent_text(Exponent(3, 2)) == "1.5"
  expect exponent_text(Exponent(1, 1_000)) == "0.001"
  expect exponent_text(Exponent(1, 3)) == "(1/3)"
  expect exponent_text(Exponent(1, 1_024)) == "(1/1024)"
}

test "logarithms are gathered into one if that's shorter" {
  expect exponent_text(log(2, 7)) == "log_2(7)"
  expect exponent_text(log(4, 3)) == "log_4(3)"
  expect exponent_text(log(4, 9)) == "log_2(3)"
  expect exponent_text(log(70, 143_640)) == "log_70(143640)"
  expect exponent_text(Exponent.log(Fraction(3, 2), Fraction(3))) == "log_1.5(3)"
  expect exponent_text(Exponent.log(Fraction(4, 3), Fraction(7, 3))) == "log_(4/3)(7/3)"
  expect exponent_text(log(2, 3).plus(Exponent(1, 100))) == "(0.01 + log_2(3))"
  expect exponent_text(log(3, 100).plus(log(2, 3).negated()))
    == "(2 log_3(2) + 2 log_3(5) - log_2(3))"
}

test "an exponential is written with its own base" {
  expect exponential_text(Exponent(2), "n") == "4^n"
  expect exponential_text(log(2, 6), "n") == "6^n"
  expect exponential_text(log(8, 3), "n") == "3^(n/3)"
  expect exponential_text(Exponent.log(Fraction(2), Fraction(1_618, 1_000)), "k") == "1.618^k"
  expect exponential_text(Exponent.log(Fraction(2), Fraction(4, 3)), "n") == "(4/3)^n"
}

test "an exponential with no short base is written as a power of 2" {
  expect exponential_text(Exponent(1, 2), "n") == "2^(n/2)"
  expect exponential_text(Exponent(3, 10), "n") == "2^(0.3 n)"
  expect exponential_text(Exponent(2, 3), "n") == "2^(2 n/3)"
  expect exponential_text(Exponent(1_000), "n") == "2^(1000 n)"
  expect exponential_text(log(3, 5), "n") == "2^(log_3(5) n)"
}

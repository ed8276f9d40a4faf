import growth { Amount, Fraction, at_most, parse }

fn with_n(text: Str, amount: Amount) -> Text { parse(text).substitute("n", amount).formula() }
fn about(text: Str) -> Amount { :about(parse(text)) }

test "a cost goes into powers and logarithms" {
  expect with_n("n log n + k", about("m^2")) == "m^2 log m + k"
  expect with_n("n log n", about("k m")) == "k m log k + k m log m"
  expect with_n("n^2", about("k + m")) == "k^2 + k m + m^2"
  expect with_n("n log n log log n", about("2^k")) == "k 2^k log k"
  expect with_n("n^lg(3)", about("2^k")) == "3^k"
  expect with_n("m / n + log n", about("sqrt(m)")) == "sqrt(m)"
  expect with_n("n^2", about("n log n")) == "n^2 log^2 n"
  expect with_n("n / log n", about("k + m")) == "k / log k + m / log m"
  expect with_n("m", about("k / p")) == "m"
}

test "a size is never less than 1" {
  expect with_n("m n log n", about(each("1", "1 / k"))) == "m"
  expect with_n("n", about("m / p")) == "m / p + 1"
  expect parse("n + k / n").substitute("n", about("m / p"), at_most("p", "m")).formula()
    == "k p / m + m / p"
}

test "only an exact amount goes into an exponential" {
  expect with_n("n 2^n 3^m", :size("m")) == "m 6^m"
  expect with_n("n 2^n", :sum("k", "m")) == "k 2^k 2^m + m 2^k 2^m"
  expect with_n("2^n", :sum("m", "m")) == "4^m"
  expect with_n("m 2^n", about("1")) == "m"
  expect with_n("2^n", about("m + m")) fails :inexact_exponent
}

test "a logarithm turns an exponential into a power" {
  expect with_n("n 2^n", :log(Fraction(2), "m")) == "m log m"
  expect with_n("7^n", :log(Fraction(2), "m")) == "m^log_2(7)"
  expect with_n("9^n", :log(Fraction(3), "m")) == "m^2"
  expect with_n("3^n", :log(Fraction(3, 2), "m")) == "m^log_1.5(3)"
  expect with_n("2^(log_3(5) n)", :log(Fraction(4), "m")) == "m^log_9(5)"
  expect with_n("2^n", :log(each(Fraction(1), Fraction(1, 2)), "m")) fails :log_base_not_over_one
}

test "a result that a cost can't hold is refused" {
  expect with_n("1 / n", about("k + m")) fails :sum_in_denominator
  expect with_n("n / log n", about("k m")) fails :sum_in_denominator
  expect with_n("log n", about("m / p")) fails :log_of_quotient
  expect with_n("n^lg(3)", about("m^lg(7)")) fails :irrational_product
  expect with_n("2^(log_3(5) n)", :log(Fraction(7), "m")) fails :irrational_product
}

fn outline(formula: Formula) -> Text {
  match formula.shape {
    :number(value) => fraction(value)
    :size(name) => name
    :sum(parts) => "(+ {parts.map(outline).join(" ")})"
    :product(parts) => "(* {parts.map(outline).join(" ")})"
    :subtracted(inner) => "(minus {outline(inner)})"
    :negated(inner) => "(- {outline(inner)})"
    :inverse(inner) => "(/ {outline(inner)})"
    :power(base, power) => "(^ {outline(base)} {outline(power)})"
    :log(:number(base), inner) => "(log{fraction(base)} {outline(inner)})"
    :log(:natural, inner) => "(ln {outline(inner)})"
    :log(:unstated, inner) => "(log {outline(inner)})"
  }
}

fn fraction(value: Rational) -> Text {
  if value.is_whole() { "{value.numerator}" } else { "{value.numerator}/{value.denominator}" }
}

fn tree(text: Str) -> Text {
  outline(parse(text)) catch scan.ParseError(error) { "{error.column}: {error.message}" }
}

test "operators bind as they do on paper" {
  expect tree("O(a + 2b^2 c / d - 1.50)") == "(+ a (* 2 (^ b 2) c (/ d)) (minus 3/2))"
  expect tree("a^b^-c") == "(^ a (^ b (- c)))"
  expect tree("a / b * c") == "(* a (/ b) c)"
  expect tree(" (a + b)(α) ") == "(* (+ a b) α)"
}

test "a minus sign between terms takes the whole term, and any other takes one factor" {
  expect tree(each("a - 2 b / c", "a-2b/c")) == "(+ a (minus (* 2 b (/ c))))"
  expect tree(each("a + -2 b", "a + (-2) b")) == "(+ a (* (- 2) b))"
  expect tree("-a - -b") == "(+ (- a) (minus (- b)))"
}

test "a function takes one factor, or what's in parentheses" {
  expect tree("log m log log n") == "(* (log m) (log (log n)))"
  expect tree("log n^2") == "(log (^ n 2))"
  expect tree(each("log^2 n", "log(n)^2", "(log n)^2")) == "(^ (log n) 2)"
  expect tree("(ln n)^2") == "(^ (ln n) 2)"
  expect tree(each("lg n", "log2 n", "log_2(n)", "log_(4/2) n")) == "(log2 n)"
  expect tree("sqrt n logins") == "(* (^ n 1/2) logins)"
}

test "text with two likely meanings is refused" {
  expect tree("n / p log n") == "7: use parentheses to show where the divisor ends"
  expect tree("2^2n") == "4: use parentheses to show where the exponent ends"
  expect tree("log 2n") == "5: put this argument in parentheses"
  expect tree("n exp(n)") == "3: there's no function named exp, so leave a space for a product"
}

test "an exponent that runs into a size is refused, however its numbers are written" {
  expect tree("(3/2)^2n") == "8: use parentheses to show where the exponent ends"
  expect tree("2^-2n") == "5: use parentheses to show where the exponent ends"
  expect tree("2^2(n + 1)") == "4: use parentheses to show where the exponent ends"
}

test "parentheses do show where an exponent ends" { expect tree("10^(3) n") == "(* (^ 10 3) n)" }

test "malformed text is refused" {
  expect tree("n + ") == "5: expected a size or a number"
  expect tree("log_1 n") == "1: a logarithm's base has to be over 1"
  expect parse(
    each("", "(n", "n)", "n!", "log* n", "log_(1/0) n", "O(n) + m")
  ) fails scan.ParseError { .. }
  expect parse(each("(", "log ", "-", "n^").repeat(100_000)) fails TooDeep {}
}

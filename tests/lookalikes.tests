// Notation that could pass for a size. It's refused wherever it stands, and real sizes are kept.

import growth { Name, parse, size }

import ./reading { reading, refusal_at }

// A size may stand at each `#`.
const places = [
  "#", "k #", "# k", "k*#", "k + #", "# + k", "k / #", "# / k", "(#)", "O(#)", "O (#)", "k\n#",
  "sqrt(#)", "log(#)", "log_B(k #)", "2^#", "2^-#", "2^(k + #)", "lg^#(4)", "(log k)^1.5 #",
  "k - #",
]

// Lists every way to join `count` of the pieces.
fn runs(pieces: [Str], count: Size) -> List<Text> {
  var joined: List<Text> = [""]
  for _ in 0..count {
    joined = joined.flat_map(start => pieces.map(piece => "{start}{piece}"))
  }

  joined
}

test "logarithms that are run together are refused" {
  advice = "put spaces between the logarithms"
  expect reading(each("n loglog n", "n lglg n")) == "3: {advice}"
  expect reading("logloglog n") == "1: {advice}"
  expect reading("m + lnlog n") == "5: {advice}"
  expect reading("2^(loglog)") == "4: {advice}"

  expect "{parse("n log log n")}" == "O(n log log n)"
  expect parse("n log log n").compare(parse("n log n")) == :grows_slower
}

test "logarithms that are run together aren't a name, unless there's more to the word" {
  expect Name.of(each("loglog", "lnln")) is none
  expect Name.of(each("loglogn", "loglog_size", "catalog")) is not none
  expect "{parse("catalog n")}" == "O(catalog n)"
}

test "logarithms need spaces between them, wherever they stand" {
  count = each(2..=4)
  for word in runs(["log", "lg", "ln"], count) {
    for place in places[..] + ["2#", "log #", "log_1.5#"] {
      for argument in ["", " n", "(n)", " (n)", "^2 n"] {
        expect reading(place.replace("#", "{word}{argument}"))
          == refusal_at(place, "put spaces between the logarithms")
      }
    }
  }

  for spaced in runs(["log ", "lg ", "ln "], count) {
    expect parse("{spaced}n").formula() == "log ".repeat(count) + "n"
  }
}

test "a word in the letters of logarithms is a name unless it's nothing but logarithms" {
  var logarithms = Set<Text>()
  for count in 1..=3 { logarithms.extend(runs(["log", "lg", "ln"], count)) }

  for word in runs(["l", "o", "g", "n"], each(1..=7)) {
    expect (Name.of(word) is none) == logarithms.has(word)
  }
}

test "anything more in the word makes it a size" {
  word = each("#n", "n#", "#2", "#_", "#_B", "#_size", "#ₐ", "Log#", "log2#", "log_#", "sqrt#")
    .replace("#", each("loglog", "lglg", "lnlglog"))
  expect parse("{word} n") == size(word).times(size("n"))
}

test "words that only resemble a logarithm are sizes" {
  word = each("log_size", "log_fanout", "logn", "nlogn", "log_Bn", "log_B2", "log__", "lg_B")
  expect reading("{word} x") == "O({word} x)"
  expect parse("{word} x") == size(word).times(size("x"))
}

test "a number in scientific notation is refused" {
  advice = "write the number out, or leave a space after it"
  expect reading(each("1e6 n", "1e+06 n", "1.5E6 n", "2.5e-3 n", "2e1", "2e+3v")) == "1: {advice}"
  expect reading("n^2e6") == "3: {advice}"
  expect "{parse("1000000 n")}" == "O(n)"
}

test "an e is a size, or part of one, unless it joins a number to more digits" {
  expect "{parse(each("2e + 3v", "2e+v"))}" == "O(e + v)"
  expect "{parse("2 e6")}" == "O(e6)"
  expect "{parse("n2e6")}" == "O(n2e6)"
}

const numbers = ["1", "25", "007", "1.5", "2.", "0.25"]

test "a number is refused if it has an exponent, wherever it stands" {
  (number, letter) = (each(numbers), each("e", "E"))
  for place in places[..] + ["n^#", "log^# n", "n^lg(#)", "log_(#) n", "log_(9/#) n"] {
    for exponent in ["6", "0", "+06", "-3", "12n", "+3v", "6.5", "6 n", "6(n)"] {
      expect reading(place.replace("#", "{number}{letter}{exponent}"))
        == refusal_at(place, "write the number out, or leave a space after it")
    }
  }
}

test "a logarithm's base is such a number, unless the whole of it is a name" {
  (log, exponent) = (each("log", "log_"), each("e6", "E+6", "e-6"))
  expect reading("{log}1.5{exponent} n")
    == "{log.size + 1}: write the number out, or leave a space after it"
  expect parse("{log}2e6 n") == size("{log}2e6").times(size("n"))
}

test "any float that a program prints is a constant, or is refused" (value: F64) {
  if not value.is_finite() { return }
  cost = parse("{value.abs()} n") catch _ { return }
  expect cost == size("n")
}

test "after a number, anything but an exponent is read as it is after a *" {
  number = each(numbers)
  for rest in ["e", "E", "ex6", "e_6", "e+v", "e +6", "e+ 6", "e 6", "e^6", "e+(6)", "f6", " e6"] {
    expect parse("{number}{rest}") == parse("{number} * {rest}")
  }
}

test "digits in a name aren't a number" {
  name = each("n2e", "e1e", "x_10E", "α1e")
  expect parse("{name}6") == size("{name}6")
  expect parse("{name}+6") == size(name)
}

const misplaced_o = "O( ) has to wrap the whole formula, and a size named O needs a * here"

test "a space may follow the opening O" {
  expect reading("O (n)") == "O(n)"
  expect parse("O (n)").compare(size("n")) == :same
}

test "an O that doesn't wrap the whole formula is a size, or is refused" {
  expect reading(each("O n", "O(O n)", "O * (n)")) == "O(O n)"
  expect reading("O (log n)^1.5") == "O(O (log n)^1.5)"
  expect reading("O(O (n))") == "3: {misplaced_o}"
  expect reading("O (m + n) k") == "1: {misplaced_o}"
  expect reading("Out (n)") == "O(Out n)"
  expect reading("O(n) + m") == "6: expected the end"
}

test "an O before parentheses that hold only part of the formula is refused" {
  expect reading(each("O (n) + O (m)", "O (n) + m")) == "1: {misplaced_o}"
  expect reading(each("n O (log n)", "2^O (n)")) == "3: {misplaced_o}"
  expect reading("n O (m") == "7: expected `)`"
}

test "an O before parentheses is a size if there's a * before them, or a ^ after" {
  expect "{parse("O (n + m)")}" == "O(m + n)"
  expect "{parse("O * (m + n)")}" == "O(O m + O n)"
  expect "{parse("O (n)^2")}" == "O(O n^2)"

  factor = each("(log n)^1.5", "(4/3)^n")
  cost = parse("O * {factor}")
  expect "{cost}" == "O(O {factor})"
  expect parse(each("{cost}", cost.formula())) == cost
}

test "powers after an O nest as deep as others" {
  expect reading("O (".repeat(99) + "n" + ")^1".repeat(99)) == "O(O^99 n)"
  expect reading("O (".repeat(100_000)) == "1: a formula can't be nested over 100 deep"
}

const gaps = [" ", "   ", "\t", "\n"]

// Some have a `^` after an inner parenthesis, which doesn't count.
const groups = ["(n)", "(m + n)", "( log n )", "(4/3)", "((n))", "((n)^2)", "(log(m)^2 + (n)^2)"]

test "Big-O of a part of the formula is refused, wherever it stands" {
  (gap, group) = (each(gaps), each(groups))
  for place in places[..] + ["2#", "log #", "log_1.5#", "(#)^2", "O (#)^2", "lg^#"] {
    for after in ["", " k", " k^2", "(k)^2", " + (k)^2", " + O (k)"] {
      if place == "#" and after == "" { continue }  // That's all of the formula.
      expect reading(place.replace("#", "O{gap}{group}{after}")) == refusal_at(place, misplaced_o)
    }
  }

  expect parse("O{gap}{group}") == parse(group)
}

test "a fault in the parentheses comes before a misplaced O only if the O starts the formula" {
  expect reading("O (n +) m") == "7: expected a size or a number"
  expect reading("m O (n +)") == "3: {misplaced_o}"
}

test "before a power of what's in parentheses, O is read as any other size is" {
  (gap, group) = (each(gaps), each(groups))
  for place in places {
    for power in ["^2", "{gap}^{gap}(1/3)", "^k"] {
      expect reading(place.replace("#", "O{gap}{group}{power}"))
        == reading(place.replace("#", "P{gap}{group}{power}")).replace("P", "O")
    }
  }
}

test "no other word before parentheses is taken for Big-O" {
  word = each("o", "Θ", "OO", "nO", "O2", "O_", "Oᵢ")
  expect parse("{word} (n) + m") == size(word).times(size("n")).plus(size("m"))
  expect parse("log_O (n) + m") == parse("log_O(n) + m")
}

fn factors_of(name: Str) -> List<Text> {
  powers = ["#", "log #", "log log #", "2^#", "(4/3)^#"].flat_map(base => {
    ["1", "2", "-1", "0.5", "(4/3)"].map(power => "({base})^{power}")
  })

  (powers + ["#^lg(3)", "(2^#)^log_3(5)"]).map(factor => factor.replace("#", name))
}

test "nothing that's printed looks like the notation that's refused" {
  (first, second) = each(("O", "n"), ("O", "O"), ("O", "e6"), ("E", "e"))
  for left in factors_of(first) {
    for right in factors_of(second) {
      cost = parse("{left} * {right} + k")
      expect parse("{cost}") == cost and parse(cost.formula()) == cost
    }
  }
}

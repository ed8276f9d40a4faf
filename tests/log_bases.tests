// Logarithms whose base is a size: every letter, and each way and place to write one.

import unicode

import growth { Name, at_most, constant, log, parse, size }

import ./letters { subscripts }
import ./reading { reading, reading_without_place }

test "a B-tree lookup is cheaper than a scan" {
  expect parse("log_B n").compare(each(size("n"), log("n"))) == :grows_slower
  expect parse("m log_B n").compare(parse("m n")) == :grows_slower
  expect reading("log_B n + n") == "O(n)"
}

test "a logarithm whose base is a size is printed as a quotient" {
  expect reading(each("log_B n", "log_B(n)")) == "O(1 + log n / log B)"
  expect reading("m log_B n") == "O(m + m log n / log B)"
  expect reading("log_n n") == "O(1)"
  expect parse("log_B n").simplified(at_most("B", "n")).formula() == "log n / log B"
  expect parse("log_B^2 n").simplified(at_most("B", "n")).formula() == "log^2 n / log^2 B"
}

test "a logarithm whose base is a size is refused at its place in the text" {
  expect reading("log_B") == "6: expected a size or a number"
  expect reading(each("log_B + n", "log_B * n")) == "7: expected a size or a number"
  expect reading("log_B^2") == "8: expected a size or a number"
  expect reading("log_B 2n") == "7: put this argument in parentheses"
  expect reading("n^log_b(a)").starts_with("3: expected an exponent")
  expect reading("n / log_B n") == "5: can't divide by a sum, as in 1 / (m + n)"
  expect reading("m log_B(n / B)").starts_with("3: can't take the logarithm of one size over")
}

test "a logarithm's base is refused if it's a subscript, or stands apart from the underscore" {
  expect reading(each("log₂ n", "logₐ n")).ends_with(": expected a size or a number")
  expect reading(each("log_ B n", "log_ (2) n")) == "5: expected a base right after the underscore"
}

test "`log_` and a letter of any alphabet is never a size" {
  for code in 0..=0x10FFFF {
    if Char.of(u32(code)) is some(letter) and unicode.is_letter(letter) {
      expect Name.of("log_{letter}") is none
    }
  }
}

// Each has a way to write a logarithm of `#`, and the same cost written out.
const spellings = [
  ("log_B(#)", "(log(#) / log B + 1)"),
  ("log_B (#)", "(log(#) / log B + 1)"),
  ("log_β(#)", "(log(#) / log β + 1)"),
  ("log_n(#)", "(log(#) / log n + 1)"),
  ("log_B sqrt(#)", "(log sqrt(#) / log B + 1)"),
  ("log_B^2(#)", "(log(#) / log B + 1)^2"),
  ("log_B(#)^2", "(log(#) / log B + 1)^2"),
  ("log_B^0.5 (#)", "(log(#) / log B + 1)^0.5"),
  ("log_B^-1 (#)", "(log(#) / log B + 1)^-1"),
]

const arguments = ["n", "B", "8", "m n", "m + n^2", "2^n", "log n", "1 / n", "n / B", "0"]

const places = [
  "#", "m #", "# m", "2#", "# + n", "# / m", "m / #", "sqrt(#)", "log(#)", "n^#", "2^#",
  "2^(n + #)", "(#)^n",
]

test "it's read or refused just as the written-out cost is" {
  (short, long) = each(spellings)
  for place in places {
    for argument in arguments {
      expect reading_without_place(place.replace("#", short.replace("#", argument)))
        == reading_without_place(place.replace("#", long.replace("#", argument)))
    }
  }
}

test "without parentheses, it takes the one factor after it" {
  (name, factor) = (each("log_B", "log_β", "log_B^2"), each("n", "n^2", "log n", "log_n m"))
  expect reading_without_place("{name} {factor} k") == reading_without_place("k {name}({factor})")
}

test "it costs at least 1, and no more than a logarithm to a fixed base" {
  (base, argument) = (each("B", "e", "β"), each("n", "m n", "m + n^2", "2^n", "log n", "8"))
  (cost, fixed) = (parse("log_{base}({argument})"), parse(argument).log())
  expect constant().is_within(cost) and cost.is_within(fixed)
  expect cost.substitute(base, :about(constant())) == fixed
}

test "however a base is attached, the text costs no more than `log n`, or is refused" {
  (word, gap) = (each("log", "lg", "ln"), each("", " ", "\t", "\n"))
  lowered = subscripts.chars.map(letter => "{word}{gap}{letter}")
  underscored = ["B", "β", "ₐ", "2", "1.5", "(B)", "(2)", "(3/2)", "\{B}"].flat_map(base => [
    "log_{gap}{base}",
    "log{gap}_{base}",
  ])

  for name in lowered + underscored {
    for argument in [" n", "(n)", " (n)"] {
      cost = parse("{name}{argument}") catch _ { continue }
      expect cost.is_within(parse("log n"))
    }
  }
}

test "logarithms whose base is a size nest as deep as others" {
  expect reading("log_n(n ".repeat(99) + ")".repeat(99)) == "O(1)"
  expect reading("log_n ".repeat(99) + "n").starts_with("583: this logarithm may be near zero")
  expect reading("log_n ".repeat(100) + "n") == "1: a formula can't be nested over 100 deep"
}

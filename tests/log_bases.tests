// Logarithms whose base is a size: every letter, and each way and place to write one.

import unicode

import growth { Name, constant, parse }

import ./letters { subscripts }
import ./reading { reading_without_place }

test "`log_` and a letter of any alphabet is never a size" {
  for code in 0..=0x10FFFF {
    if Char.of(u32(code)) is some(letter) and unicode.is_letter(letter) {
      expect Name.of("log_{letter}") is none
    }
  }
}

// Each has a way to write a logarithm of `#`, and the same cost written out.
const spellings = [
  ("log_B(#)", "(log(#) / log B + 1)"),
  ("log_B (#)", "(log(#) / log B + 1)"),
  ("log_β(#)", "(log(#) / log β + 1)"),
  ("log_n(#)", "(log(#) / log n + 1)"),
  ("log_B sqrt(#)", "(log sqrt(#) / log B + 1)"),
  ("log_B^2(#)", "(log(#) / log B + 1)^2"),
  ("log_B(#)^2", "(log(#) / log B + 1)^2"),
  ("log_B^0.5 (#)", "(log(#) / log B + 1)^0.5"),
  ("log_B^-1 (#)", "(log(#) / log B + 1)^-1"),
]

const arguments = ["n", "B", "8", "m n", "m + n^2", "2^n", "log n", "1 / n", "n / B", "0"]

const places = [
  "#", "m #", "# m", "2#", "# + n", "# / m", "m / #", "sqrt(#)", "log(#)", "n^#", "2^#",
  "2^(n + #)", "(#)^n",
]

test "it's read or refused just as the written-out cost is" {
  (short, long) = each(spellings)
  for place in places {
    for argument in arguments {
      expect reading_without_place(place.replace("#", short.replace("#", argument)))
        == reading_without_place(place.replace("#", long.replace("#", argument)))
    }
  }
}

test "without parentheses, it takes the one factor after it" {
  (log, factor) = (each("log_B", "log_β", "log_B^2"), each("n", "n^2", "log n", "log_n m"))
  expect reading_without_place("{log} {factor} k") == reading_without_place("k {log}({factor})")
}

test "it costs at least 1, and no more than a logarithm to a fixed base" {
  (base, argument) = (each("B", "e", "β"), each("n", "m n", "m + n^2", "2^n", "log n", "8"))
  (cost, fixed) = (parse("log_{base}({argument})"), parse(argument).log())
  expect constant().is_within(cost) and cost.is_within(fixed)
  expect cost.substitute(base, :about(constant())) == fixed
}

test "however a base is attached, the text costs no more than `log n`, or is refused" {
  (word, gap) = (each("log", "lg", "ln"), each("", " ", "\t", "\n"))
  lowered = subscripts.chars.map(letter => "{word}{gap}{letter}")
  underscored = ["B", "β", "ₐ", "2", "1.5", "(B)", "(2)", "(3/2)", "\{B}"].flat_map(base => [
    "log_{gap}{base}",
    "log{gap}_{base}",
  ])

  for name in lowered + underscored {
    for argument in [" n", "(n)", " (n)"] {
      cost = parse("{name}{argument}") catch _ { continue }
      expect cost.is_within(parse("log n"))
    }
  }
}

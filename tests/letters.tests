// Letters in superscript or subscript, in every alphabet, and loose marks such as the typeset
// caret.

import unicode

import growth { Name, ParseError, parse, size }

import ./reading { reading }

pub const subscripts = "ₐₑₒₓₔₕₖₗₘₙₚₛₜᵢᵣᵤᵥⱼᵦᵧᵨᵩᵪ𞁑𞁒𞁓𞁔𞁕𞁖𞁗𞁘𞁙𞁚𞁛𞁜𞁝𞁞𞁟𞁠𞁡𞁢𞁣𞁤𞁥𞁦𞁧𞁨𞁩𞁪"

fn letters() -> List<Char> {
  var all = List<Char>()
  for code in 0..=0x10FFFF {
    if Char.of(u32(code)) is some(letter) and unicode.is_letter(letter) { all.push(letter) }
  }

  all
}

// Unicode's normal form turns a superscript into the letter that was raised.
fn is_raised(letter: Char) -> Bool {
  unicode.category(letter) is :modifier_letter
    and not subscripts.contains("{letter}")
    and unicode.nfkd("{letter}").chars.any(plain => {
      unicode.category(plain) is :lowercase_letter | :uppercase_letter
    })
}

test "an exponent in superscript is refused, whether it's a digit or a letter" {
  expect reading(each("n²", "2ⁿ", "nᵏ", "2ⁿ + n^2")) == "2: expected the end"
  expect reading("n 2ⁿ") == "4: expected the end"
}

test "a typeset caret is refused" {
  expect reading(each("2ˆn", "nˆ2", "nˇ2")) == "2: expected the end"
  expect reading("n ˆ 2") == "3: expected the end"
  expect reading("logˆ2 n") == "4: expected a size or a number"
  expect Name.of("nˆ2") is none
}

const places = [
  "#", "2#", "n#", "n#m", "(3/2)#", "log# n", "log_# n", "2^#", "#n", "2#n", "n#2", "n # 2", "nᵢ#",
  "log_#", "O(n#)", "n - 1 / n#", "n#(n#)",
]

fn expect_refused_everywhere(mark: Char) {
  for place in places {
    text = place.replace("#", "{mark}")
    expect Name.of(text) is none
    expect parse(text) fails ParseError { .. }
  }
}

test "a raised letter is never a size, or part of one's name" {
  raised = letters().filter(is_raised)
  expect raised.has('ⁿ') and raised.has('ᴺ') and raised.has('ᵝ')

  for letter in raised { expect_refused_everywhere(letter) }
}

test "a loose mark is never a size, or part of one's name" {
  // Unicode counts these as letters from U+02C6, the caret, on.
  expect_refused_everywhere(Char.of(u32(each(0x2C2..=0x2CF))) else panic("each is a character"))
}

test "every ordinary letter is a name" {
  for letter in letters() {
    if unicode.category(letter) is not :modifier_letter { expect Name.of("{letter}") is not none }
  }
}

test "a name may have a subscript, or a mark that its language spells words with" {
  for letter in subscripts.chars { expect parse("2 n{letter}") == size("n{letter}") }

  word = each("ユーザー", "ﾕｰｻﾞｰ", "人々", "ʻōlelo", "nº")
  expect parse(word) == size(word)
}

// What a size may be called. The rule keeps a printed cost from having two meanings.

import unicode

// A letter followed by letters, digits and underscores, other than a function's name.
pub type Name = Text where is_name(it)

pub fn is_name(text: Str) -> Bool {
  first = text.chars.first() else return false
  unicode.is_letter(first) and text.chars.all(is_word_char) and text != "sqrt" and not is_log(text)
}

pub fn is_word_char(c: Char) -> Bool { unicode.is_letter(c) or c is '0'..='9' | '_' }

// Accepts `log`, `lg`, `ln`, `log2` and `log_2`, which differ only by a constant factor, and
// `log_B`, whose base is a size.
pub fn is_log(word: Str) -> Bool {
  base = word.strip_prefix("log") else return word == "lg" or word == "ln"
  base.trim_prefix("_").bytes.all(byte => byte.is_digit()) or log_base_size(word) is not none
}

// Returns the `B` of `log_B`. It has to be one letter, since `log_size` may be meant as a name.
pub fn log_base_size(word: Str) -> Str? {
  base = try word.strip_prefix("log_")
  if base.char_count() == 1 and base.chars.all(unicode.is_letter) { base } else { none }
}

expect is_name(each("n", "V", "n2", "left_rows", "α", "logins", "log_size"))
expect not is_name(each("", "2n", "_n", "a b", "a+b", "sqrt", "log", "ln", "lg", "log2", "log_10"))

// What a size may be called. The rule keeps a printed cost from having two meanings.

import unicode

// A letter followed by letters, digits and underscores, other than a function's name.
pub type Name = Text where is_name(it)

pub fn is_name(text: Str) -> Bool {
  // A subscript only marks what's before it, so `nᵢ` is a name and `logₐ` isn't.
  (stem, _) = unicode.split_prefix_where(text, c => not is_subscript(c))
  first = stem.chars.first() else return false
  is_function = stem == "sqrt" or log_name(stem) is not none or is_run_of_logs(text)
  is_letter(first) and text.chars.all(is_word_char) and not is_function
}

pub fn is_word_char(c: Char) -> Bool { is_letter(c) or c is '0'..='9' | '_' }

// Unicode counts the exponent of `2ⁿ` and the caret of `2ˆn` as letters, which would make each of
// those 2 times a size.
fn is_letter(c: Char) -> Bool {
  unicode.is_letter(c) and not is_superscript(c) and not is_loose_mark(c)
}

// Accepts an accent that stands by itself, such as `ˆ` or `ˇ`.
fn is_loose_mark(c: Char) -> Bool { c is '\u{2c6}'..='\u{2cf}' }

// Unicode marks a raised or lowered letter as a lowercase modifier, even if it's a capital.
fn is_superscript(c: Char) -> Bool {
  unicode.category(c) is :modifier_letter and unicode.is_lower(c) and not is_subscript(c)
}

// These are the Latin, Greek and Cyrillic ones, which are all that Unicode has.
fn is_subscript(c: Char) -> Bool { c is 'ᵢ'..='ᵪ' | 'ₐ'..='ₜ' | 'ⱼ' | '\u{1e051}'..='\u{1e06a}' }

// What a logarithm's name says about its base.
pub type LogName =
  | plain          // `log`
  | natural        // `ln`
  | binary         // `lg`
  | sized(Str)     // `log_B`, which holds the `B`.
  | numbered(Str)  // `log2`, `log_2` or just `log_`, which holds what comes before the number.

// Returns none if the word isn't a logarithm. Both `is_name` and the parser go by this, so that no
// size's name is read as one.
pub fn log_name(word: Str) -> LogName? {
  if word == "ln" { return :natural }
  if word == "lg" { return :binary }

  base = try word.strip_prefix("log")
  if base.is_empty() { return :plain }

  number = base.trim_prefix("_")
  if number.bytes.all(byte => byte.is_digit()) { return :numbered(word.trim_suffix(number)) }
  :sized(try log_base_size(word))
}

// Accepts two or more of `log`, `lg` and `ln` with nothing else, such as `loglog`.
pub fn is_run_of_logs(word: Str) -> Bool {
  var rest = word, count = 0
  while not rest.is_empty() {
    rest = rest.strip_prefix("log")
      else rest.strip_prefix("lg")
      else rest.strip_prefix("ln")
      else return false
    count += 1
  }

  count >= 2
}

// Returns the `B` of `log_B`. It has to be one letter, since `log_size` may be meant as a name.
pub fn log_base_size(word: Str) -> Str? {
  base = try word.strip_prefix("log_")
  if base.char_count() != 1 { return none }
  if base.chars.all(c => is_letter(c) and not is_subscript(c)) { base } else { none }
}

expect is_name(each("n", "V", "n2", "left_rows", "α", "logins", "log_size"))
expect not is_name(each("", "2n", "_n", "a b", "a+b", "sqrt", "log", "ln", "lg", "log2", "log_10"))

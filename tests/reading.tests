// Lets a test say in one line how a formula is read, or where and why it's refused.

import growth { parse }

// Returns the printed cost, or a refusal such as "3: a cost can't be zero". Its place is the
// column, or past the first line, the line and the column. The offset has to agree with them.
pub fn reading(text: Str) -> Text {
  "{parse(text)}" catch error {
    place = place_text(error.line, error.column)
    expect place_after(text[..error.offset]) == place
    "{place}: {error.message}"
  }
}

// This is for comparing two spellings of a formula, whose faults are at different places.
pub fn reading_without_place(text: Str) -> Text {
  "{parse(text)}" catch error { error.message }
}

// Returns what `reading` gives for a refusal at the pattern's `#`.
pub fn refusal_at(pattern: Str, message: Str) -> Text {
  "{place_after(pattern.cut('#').0)}: {message}"
}

fn place_after(start: Str) -> Text {
  lines = start.split('\n').list()
  place_text(lines.size, lines[lines.size - 1].char_count() + 1)
}

fn place_text(line: Int, column: Int) -> Text {
  if line == 1 { "{column}" } else { "{line}:{column}" }
}

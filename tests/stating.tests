// Lets a test write assumptions, and the costs that it ranks or simplifies, as text.

import growth { Assumptions, Ranking, parse }

// Reads statements such as "V <= E; E within V^2".
pub fn assume(statements: Str) -> Assumptions {
  var given = Assumptions()
  for statement in statements.split(';') {
    if statement.cut_text(" <= ") is (smaller, some(larger)) {
      given = given.and_at_most(smaller.trim(), larger.trim())
    } else if statement.cut_text(" within ") is (small, some(large)) {
      given = given.and_within(parse(small), parse(large))
    } else {
      expect statement.is_blank()
    }
  }

  given
}

// Also checks that the opposite comparison gives the opposite answer.
pub fn rank(left: Str, right: Str, given: Assumptions = Assumptions()) -> Ranking {
  ranking = parse(left).compare(parse(right), given)
  opposite: Ranking = match ranking {
    :grows_slower => :grows_faster
    :grows_faster => :grows_slower
    :same | :incomparable => ranking
  }

  expect parse(right).compare(parse(left), given) == opposite
  ranking
}

pub fn simplified(text: Str, given: Assumptions) -> Text { parse(text).simplified(given).formula() }

// Returns the pattern once for each number from 1 to `count`, with `#` as that number and `@` as
// the one before it.
pub fn numbered(pattern: Str, count: Size, separator: Str) -> Text {
  List.filled_by(count, at => pattern.replace("#", "{at + 1}").replace("@", "{at}")).join(separator)
}

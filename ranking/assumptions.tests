import ../growth { parse }

type Letter = a | b | c | d | e

test "a size is at most another just when a chain of assumptions says so" (
  pairs: List<(Letter, Letter)>,
  start: Letter,
) {
  var given = Assumptions()
  for (smaller, larger) in pairs { given = given.and_at_most(smaller.name, larger.name) }

  var reached = Set.of([start])
  for _ in Letter.all {
    for (smaller, larger) in pairs {
      if reached.has(smaller) { reached.add(larger) }
    }
  }

  for end in Letter.all {
    expect given.is_at_most(start.name, end.name) == reached.has(end)
  }
}

fn Assumptions.and_bound(take self, small: Str, large: Str) -> Assumptions {
  @and_within(parse(small), parse(large))
}

test "a bound only bears on a ratio if it stands in the way of a size that has to grow" {
  given = Assumptions()
    .and_bound("a", "b + c")
    .and_at_most("c", "d")
    .and_bound("d", "e")
    .and_bound("x y", "x + y")
    .and_bound("1", "p / q")

  (ratio, count) = each(
    ("a", 2),
    ("b", 0),
    ("c", 1),
    ("e / a", 0),
    ("x", 0),
    ("x y", 1),
    ("p", 0),
    ("log q / p", 1),
  )

  expect given.bounds_on(parse(ratio).terms.keys()).size == count
}

type Statement = order(Letter, Letter) | bound(Letter, Letter)

test "bounds are only looked for if one holds back the size, or another that it never exceeds" (
  statements: List<Statement>,
) {
  var given = Assumptions(), held_back = List<Letter>()
  for statement in statements {
    match statement {
      :order(smaller, larger) => given = given.and_at_most(smaller.name, larger.name)
      :bound(small, large) => {
        given = given.and_bound(small.name, large.name)
        if small != large { held_back.push(small) }
      }
    }

    for letter in Letter.all {
      expect given.may_bound(parse(letter.name).terms.key_at(0))
        == held_back.any(other => given.is_at_most(letter.name, other.name))
    }
  }
}

type Letter = a | b | c | d | e

test "a size is at most another just when a chain of assumptions says so" (
  pairs: List<(Letter, Letter)>,
  start: Letter,
) {
  var given = Assumptions()
  for (smaller, larger) in pairs { given = given.and_at_most(smaller.name, larger.name) }

  var reached = Set.of([start])
  for _ in Letter.all {
    for (smaller, larger) in pairs {
      if reached.has(smaller) { reached.add(larger) }
    }
  }

  for end in Letter.all {
    expect given.is_at_most(start.name, end.name) == reached.has(end)
  }
}

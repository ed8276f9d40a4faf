import ../growth { parse, within }
import ../numbers/exponent { Exponent }
import ../numbers/log_polynomial { LogPolynomial }
import ../terms/rate { Rate }

// Returns `size^power (log size)^logs`.
fn factor(size: Str, power: Int, logs: Int = 0) -> Term {
  Term.single(size, Rate([Exponent(0), Exponent(power), Exponent(logs)]))
}

fn path_of(stages: [List<Int>]) -> List<Vector> {
  stages.map(stage => stage.map(value => LogPolynomial(value)))
}

// The axes are log m and log n, in the order of the first ratio.
test "a path is only an escape if it beats every rival, and keeps to the assumptions" {
  challenger = factor("m", 2).times(factor("n", 1))
  rivals = Set.of([factor("n", 4), factor("m", 2)])
  expect is_escape(path_of([[2, 1]]), challenger, rivals, Assumptions())

  expect not is_escape(path_of([[3, 2]]), challenger, rivals, Assumptions())
  expect not is_escape(path_of([[1, 2]]), challenger, rivals, Assumptions())
  expect not is_escape(path_of([[2, 1]]), challenger, rivals, Assumptions().and_at_most("m", "n"))
}

// The axes are log m, log log m, log n and log log n.
test "a path is only an escape if real sizes can follow it" {
  challenger = factor("m", 1, 1).times(factor("n", 1, 1))
  rivals = Set.of([factor("m", 2), factor("n", 2)])
  expect is_escape(path_of([[1, 0, 1, 0], [0, 1, 0, 1]]), challenger, rivals, Assumptions())

  // Equal sizes can't have logarithms that drift apart, and no logarithm keeps up with its size.
  expect not is_escape(path_of([[1, 0, 1, 0], [0, 2, 0, 1]]), challenger, rivals, Assumptions())
  expect not is_escape(path_of([[1, 1, 1, 1]]), challenger, rivals, Assumptions())
}

// The axes are log m, log log m, log n and log log n.
test "a size may stay constant, but only along with its logarithm" {
  challenger = factor("m", 1, 1).times(factor("n", 1, 1))
  rivals = Set.of([Term.constant()])
  expect is_escape(path_of([[1, 0, 0, 0], [0, 1, 0, 0]]), challenger, rivals, Assumptions())

  expect not is_escape(path_of([[0, 0, 1, 0]]), challenger, rivals, Assumptions())
  expect not is_escape(path_of([[0, 0, 0, 1]]), challenger, rivals, Assumptions())
}

test "a size has axes for its own levels, and for the first of any that never exceeds it" {
  ratio = factor("k", 1).times(factor("m", 0, 1)).times(factor("n", 1, 1))
  (given, expected) = each(
    (Assumptions(), "k1 m2 n1 n2"),
    (Assumptions().and_at_most("k", "m"), "k1 m1 m2 n1 n2"),
    (Assumptions().and_at_most("m", "k"), "k1 k2 m2 n1 n2"),
  )

  expect Axes(ratio, [ratio], given).all.map(axis => "{axis.size}{axis.level}").join(" ")
    == expected
}

// The axes are log u, log m and log n, since the challenger's come first.
test "a path is only an escape if it keeps to the bounds" {
  given = within(parse("u"), parse("m + n"))
  (challenger, rivals) = (factor("u", 1), Set.of([factor("m", 1)]))
  expect is_escape(path_of([[2, 1, 2]]), challenger, rivals, given)

  expect not is_escape(path_of([[2, 1, 1]]), challenger, rivals, given)
  expect not is_escape(path_of([[2, 1, 2], [1, 0, 0]]), challenger, rivals, given)
  expect not is_escape(
    path_of([[2, 1, 2]]),
    challenger,
    rivals,
    given.and_within(parse("n"), parse("m")),
  )
}

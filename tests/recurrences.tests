import growth { Assumptions, Fraction, Positive, Recurrence, at_most, parse }

import ./evaluating { Point, add, add_up, expect_tight, points, read_formula }
import ./measuring { value_at, work_at }
import ./stating { assume }

fn split(parts: Positive, divisor: Positive, work: Str) -> Recurrence {
  Recurrence { size: "n", parts, part_size: Fraction(1, divisor), work: parse(work) }
}

fn solved(recurrence: Recurrence) -> Text { recurrence.solve().formula() }

test "the textbook's algorithms" {
  expect solved(split(1, 2, "1")) == "log n"         // Binary search
  expect solved(split(1, 2, "n")) == "n"             // Quickselect
  expect solved(split(2, 2, "log n")) == "n"         // Building a heap
  expect solved(split(2, 2, "n")) == "n log n"       // Merge sort
  expect solved(split(2, 4, "1")) == "sqrt(n)"       // A query in a k-d tree
  expect solved(split(3, 2, "n")) == "n^log_2(3)"    // Karatsuba
  expect solved(split(7, 2, "n^2")) == "n^log_2(7)"  // Strassen
  expect solved(split(8, 2, "n^2")) == "n^3"

  stooge_sort = Recurrence { ..split(3, 1, "1"), part_size: Fraction(2, 3) }
  expect solved(stooge_sort) == "n^log_1.5(3)"
}

test "the gaps in the master theorem" {
  expect solved(split(2, 2, "n log log n")) == "n log n log log n"
  expect solved(split(2, 2, "n / sqrt(log n)")) == "n sqrt(log n)"
  expect solved(split(2, 2, "n / log n")) == "n log log n"
  expect solved(split(2, 2, "n / log^2 n")) == "n"
  expect solved(split(2, 2, "2^n")) == "2^n"
  expect solved(split(2, 2, "1 / 2^n")) == "n"
}

test "work is compared exactly with the number of leaves" {
  expect solved(split(9, 4, "n^log_2(3)")) == "n^log_2(3) log n"
  expect solved(split(3, 2, "n^1.58496250072115618145")) == "n^log_2(3)"
  expect solved(split(3, 2, "n^1.58496250072115618146")) == "n^1.58496250072115618146"
}

test "a part's size needn't be in lowest terms, but has to be under 1" {
  pairs = split(4, 2, "n(n-1)/2")
  expect solved(Recurrence { ..pairs, part_size: each(Fraction(1, 2), Fraction(2, 4)) })
    == "n^2 log n"
  expect solved(Recurrence { ..pairs, part_size: Fraction(3, 2) }) fails :parts_not_smaller
}

test "other sizes are paid for in every part" {
  expect solved(split(2, 2, "n + m")) == "m n + n log n"
  expect solved(Recurrence { ..split(2, 2, "n"), base_case: parse("k^2") }) == "k^2 n + n log n"

  // The small parts still cost m each, so `n + m` mustn't become `n` first.
  expect split(1, 2, "n + m").solve(at_most("m", "n")).formula() == "m log n + n"
  expect split(1, 2, "n^2 + m").solve(at_most("m", "n")).formula() == "n^2"
}

test "a bound is about the whole problem, and needn't hold for its parts" {
  expect split(2, 2, "n + m").solve(assume("m within log n")).formula() == "n log n"
  expect split(2, 2, "n + m").solve(assume("m within sqrt(n)")).formula() == "m n + n log n"
}

test "a recurrence with no meaning is refused" {
  expect solved(split(2, 1, "n")) fails :parts_not_smaller
  expect solved(Recurrence { ..split(2, 2, "n"), base_case: parse("n") }) fails :size_in_base_case
}

// Between these sizes, an answer that's off by even log log n would drift by a fifth.
test "a solution keeps pace with the recursion that it describes" {
  (parts, divisor) = (each(1, 2, 3, 4), each(2, 4))
  (power, logs) = (each(0.0, 0.5, 1.0, 2.0), each(-2..3))
  cost = split(parts, divisor, "n^{power} (log n)^{logs}").solve()
  powers: List<(Text, F64)> = [
    ("{power}", power),
    ("log_{divisor}({parts})", F64(parts).ln() / F64(divisor).ln()),
  ]

  ratios = [1e35, 1e140].map(limit => {
    var n = 1.0, counted = 1.0
    while n < limit {
      n *= F64(divisor)
      counted = F64(parts) * counted + work_at(n, power, logs)
    }

    counted / value_at(cost, powers, n)
  })

  expect 0.85 < ratios[1] / ratios[0] < 1.15
}

test "solutions in several sizes are tight, wherever their assumptions hold" {
  (parts, part_size) = each(
    (1, Fraction(1, 2)),
    (2, Fraction(1, 2)),
    (3, Fraction(1, 2)),
    (2, Fraction(1, 4)),
    (3, Fraction(2, 3)),
  )
  (work, base_case) = each(
    ("n + m", "1"),
    ("m n / log n + k", "m"),
    ("n^2 / m + sqrt(n) log n", "k^2"),
    ("k n^log_2(3) + m log log n", "k + m"),
    ("4^n + m / n", "1 / k"),
    ("1 / (m n)", "1 / k"),
  )

  given = each(Assumptions(), at_most("k", "m").and_at_most("m", "n"))
  recurrence = Recurrence {
    size: "n",
    parts,
    part_size,
    work: parse(work),
    base_case: parse(base_case),
  }

  // At n = 1 there's only the base case, and the solution only has to be an upper bound.
  splitting = points(given).filter(at => at.n > 0.0)
  (each_part, each_leaf) = (read_formula(work), read_formula(base_case))
  (branching, shrinkage) =
    (F64(parts).log2(), (F64(part_size.denominator) / F64(part_size.numerator)).log2())
  expect_tight(recurrence.solve(given), splitting, at => {
    depth = (at.n / shrinkage).ceil()
    inner = add_up(depth - 1.0, level => {
      level * branching + each_part.bits(Point { ..at, n: at.n - level * shrinkage })
    })

    add(inner, depth * branching + each_leaf.bits(at))
  })
}

test "where the split size is 1, a solution covers the base case, and the work once" {
  (work, base_case) = (each("m", "n^2 + m", "k n / m", "1 / (m n)"), each("1", "k^2", "1 / k"))
  recurrence = Recurrence { ..split(each(1, 2, 3), 2, work), base_case: parse(base_case) }
  solution = read_formula(solved(recurrence))
  for at in points().filter(at => at.n == 0.0) {
    expect solution.bits(at) >= read_formula(base_case).bits(at)
    expect solution.bits(at) >= read_formula(work).bits(at)
  }
}

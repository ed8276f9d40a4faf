import ./stating { rank }

test "the textbook's ladder is in order" {
  ladder = [
    "1 / 2^n", "1 / n", "1", "log log n", "sqrt(log n)", "log n", "log^100 n", "n^0.001",
    "n / log n", "n", "n log log n", "n log n", "n^1.58496250072115618145", "n^lg(3)",
    "n^1.58496250072115618146", "n^1000", "1.001^n", "2^(n/2)", "3^(n/3)", "2^n / sqrt(n)", "2^n",
    "n^2 2^n", "3^n",
  ]
  for at, faster in ladder {
    expect rank(faster, faster) == :same
    for slower in ladder[..at] { expect rank(slower, faster) == :grows_slower }
  }
}

test "costs that each win somewhere can't be ranked" {
  expect rank("n", "m") == :incomparable
  expect rank("2^n", "log m") == :incomparable
  expect rank("n / m", "1") == :incomparable
  expect rank("n^2 + m", "n + m^2") == :incomparable
  expect rank("m n", "m^2 + n^1.999") == :incomparable
  expect rank("m n log log n", "m^2 + n^2") == :incomparable
  expect rank("m log n", "m + n^2 / 2^m") == :incomparable
}

test "a sum can bound a term that none of its terms does" {
  expect rank("m n", "m^2 + n^2") == :grows_slower
  expect rank("m n", "m^3 + n^1.5") == :grows_slower
  expect rank("a b c", "a^3 + b^3 + c^3") == :grows_slower
  expect rank("(m + n)^2", "m^2 + n^2") == :same
  expect rank("(m + n) log(m + n)", "m log m + n log n") == :same
}

test "a bound can depend on how a size compares with another's logarithm" {
  expect rank("n log m", "m + n log n") == :grows_slower
  expect rank("n log m", "m + n sqrt(log n)") == :incomparable
  expect rank("k n", "2^k + n log n") == :grows_slower
  expect rank("k n", "2^k + n log n / log log n") == :incomparable
  expect rank("m n log n / log m", "m^2 + n^2") == :grows_slower
  expect rank("2^(m + n) n / m", "4^m + 4^n") == :grows_slower
  expect rank("2^(m + n)", "4^m / m + n 4^n") == :grows_slower
  expect rank("2^(m + n)", "4^m / m^2 + n 4^n") == :incomparable
}

// The search only finds this if `next_stage` tries again after an axis begins too early.
test "a term can outgrow a sum while its own size is the slowest to grow" {
  // Take k = m^4 and n = 5^k.
  expect rank("m", "1 + m 4^k / n + m^4 / k") == :incomparable
}

test "irrational exponents are weighed exactly" {
  // The weights log_6(2) and log_6(3) add up to exactly 1.
  expect rank("m n", "m^log_2(6) + n^log_3(6)") == :grows_slower
  expect rank("m n log n", "m^log_2(6) + n^log_3(6)") == :incomparable
  expect rank("2^m 3^n", "6^m + 6^n") == :grows_slower
  expect rank("2^m 3^n", "6^m + 5.999999999999^n") == :incomparable
}

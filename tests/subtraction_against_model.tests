// Checks which counts are read against exact polynomials, and against what formulas come to.

import growth { parse }

import ./evaluating { Point, read_formula }

// The powers of m and n.
type Powers = (Int, Int)

// A term that cancels stays, with a coefficient of 0.
type Polynomial = Map<Powers, Int>

type Small = Int where 0 <= it <= 2
type Monomial { is_subtracted: Bool, coefficient: Int where 1 <= it <= 3, m: Small, n: Small }

// A sum of two products of two sums. The first term of a sum is never subtracted.
type Sum = [Monomial; 3]
type Count { products: [[Sum; 2]; 2], is_difference: Bool }

// Writes the count out, either in full or with its subtracted terms struck out.
fn Count.written(self, is_struck_out: Bool) -> Text {
  products = @products.map(sums => sums.map(sum => "({sum_text(sum, is_struck_out)})").join(" "))
  if not @is_difference { return products.join(" + ") }
  if is_struck_out { products[0] } else { products.join(" - ") }
}

fn sum_text(sum: Sum, is_struck_out: Bool) -> Text {
  var text = ""
  for at, term in sum {
    if at > 0 and term.is_subtracted and is_struck_out { continue }
    if at > 0 {
      text.add(if term.is_subtracted { " - " } else { " + " })
    }

    text.add("{term.coefficient} m^{term.m} n^{term.n}")
  }

  text
}

fn signed(sum: Sum, at: Size) -> Int {
  if at > 0 and sum[at].is_subtracted { -sum[at].coefficient } else { sum[at].coefficient }
}

fn Count.expanded(self) -> Polynomial {
  var polynomial = Polynomial()
  for at, [left, right] in @products {
    sign = if at > 0 and @is_difference { -1 } else { 1 }
    for i, a in left {
      for j, b in right {
        powers: Powers = (Int(a.m) + b.m, Int(a.n) + b.n)
        polynomial.get_or_insert(powers, 0) += sign * signed(left, i) * signed(right, j)
      }
    }
  }

  polynomial
}

fn is_outgrown(powers: Powers, polynomial: Polynomial) -> Bool {
  polynomial.any((other, _) => other != powers and other.0 >= powers.0 and other.1 >= powers.1)
}

test "a polynomial is read just when striking out leaves its leading terms" (count: Count) {
  (polynomial, by_hand) = (count.expanded(), parse(count.written(true)))
  leading = polynomial.keys().filter(powers => not is_outgrown(powers, polynomial))
  order = parse(leading.map(((m, n)) => "m^{m} n^{n}").join(" + "))

  if order == by_hand and leading.all(powers => polynomial[powers] > 0) {
    expect parse(count.written(false)) == by_hand
  } else {
    text = count.written(false)
    _ = parse(text) catch error {
      expect text[error.offset] == '-'
      return
    }

    panic("{text} was read")
  }
}

// Many of these grow alike, with different constant factors. Each logarithm has a base, since a
// plain `log` is also refused if it would cancel in base e or 10, which `share` doesn't try.
const in_one_size = [
  "n",
  "sqrt(5 n^2 - n)",
  "(3 n - 1)^2 / (2 n + 1)",
  "(8 n^3 + n)^(1/3)",
  "n^2 / (3 n - 7)",
  "(2 n)^log_2(3)",
  "n^log_2(3)",
  "log_2(n)",
  "log_3(n^2 - n)",
  "log_2(7 sqrt(n) - 1)",
  "log_2(n^3)^2",
  "log_4(n) log_2(n)",
  "log_2(log_2(n))",
  "log_2(log_2(n)^3 - 1)",
  "1 / (n - 1)",
  "3 / (2 n)",
]

const exponentials = [
  "2^n", "2^(n + 2)", "4^(n/2 - 1)", "3^(n - 1)", "n", "log_2(5^n)", "log_3(2^n)",
]

const in_two_sizes = [
  "m + n",
  "m",
  "sqrt(m^2 + n^2)",
  "(sqrt(m) + sqrt(n))^2",
  "(m^(2/3) + n^(2/3))^1.5",
  "m n - m",
  "m n / (m + n)",
  "log(m + n)",
  "log(m n)",
  "log(m^2 n + m n^3)",
  "log m",
  "log(m / n)",
  "m / n",
]

const multipliers = ["0.1", "0.3", "0.6", "1", "1.7", "4"]

// Returns the share of the first formula that the second takes away.
fn share(kept: Str, subtracted: Str, at: Point) -> F64 {
  (read_formula(subtracted).bits(at) - read_formula(kept).bits(at)).exp2()
}

fn is_read(kept: Str, subtracted: Str) -> Bool {
  cost = parse("{kept} - {subtracted}") catch _ { return false }
  expect cost == parse(kept)
  true
}

test "in one size, a count is read just when some of it is left at a huge size" {
  // The logarithm of an exponential has to fit in a float.
  (formulas, bits): ([Str], F64) = each((in_one_size[..], 1e9), (exponentials[..], 30.0))
  for kept in formulas {
    for other in formulas {
      for multiplier in multipliers {
        subtracted = "{multiplier} ({other})"
        taken = share(kept, subtracted, Point { k: 0.0, m: 0.0, n: bits })
        expect is_read(kept, subtracted) == (taken < 0.9999)
      }
    }
  }
}

test "in two sizes, some of a count that's read is left however the sizes compare" {
  var read_count = 0
  for kept in in_two_sizes {
    for other in in_two_sizes {
      for multiplier in multipliers {
        subtracted = "{multiplier} ({other})"
        if not is_read(kept, subtracted) { continue }

        read_count += 1
        for (m, n) in [(1e3, 1e9), (1e6, 2e6), (1e6, 1e6), (1e6 + 1.0, 1e6), (1e9, 1e3)] {
          expect share(kept, subtracted, Point { k: 0.0, m, n }) < 0.9999
        }
      }
    }
  }

  expect read_count > 200
}

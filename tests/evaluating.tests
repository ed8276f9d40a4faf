// Works out what a printed formula comes to. It shares no arithmetic with the package, nor its
// parser. Every quantity is held as its logarithm to base 2, in *bits*, so a size can be 2^(10^12).

import growth { Assumptions, Cost }

pub data Point { k: F64, m: F64, n: F64, i: F64 = 0.0 }

pub type Formula = number(F64) | size(Text) | log(Formula) | pair(Formula, Operator, Formula)

pub type Operator = plus | minus | times | over | power | log_of

pub fn read_formula(text: Str) -> Formula {
  var spaced = "{text}"
  for mark in ["(", ")", "/", "^", "log_"] { spaced = spaced.replace(mark, " {mark} ") }
  var words = Deque<Text>()
  for word in spaced.words() { words.push_back("{word}") }

  formula = read_sum(edit words)
  expect words.is_empty()
  formula
}

fn eat(edit words: Deque<Text>, word: Str) -> Bool {
  if words.is_empty() or words[0] != word { return false }
  words.pop_front()
  true
}

fn read_sum(edit words: Deque<Text>) -> Formula {
  var sum = read_product(edit words)
  while not words.is_empty() and words[0] != ")" {
    operator: Operator = if words.pop_front() == "+" { :plus } else { :minus }
    sum = :pair(sum, operator, read_product(edit words))
  }

  sum
}

fn read_product(edit words: Deque<Text>) -> Formula {
  var product = read_factor(edit words)
  while not words.is_empty() and words[0] is not (")" | "+" | "-") {
    operator: Operator = if eat(edit words, "/") { :over } else { :times }
    product = :pair(product, operator, read_factor(edit words))
  }

  product
}

fn read_factor(edit words: Deque<Text>) -> Formula {
  base = read_atom(edit words)
  if eat(edit words, "^") { :pair(base, :power, read_atom(edit words)) } else { base }
}

fn read_atom(edit words: Deque<Text>) -> Formula {
  word = words.pop_front() else panic("the formula ends too soon")
  match word {
    "(" => {
      inner = read_sum(edit words)
      expect eat(edit words, ")")
      inner
    }
    "sqrt" => :pair(read_atom(edit words), :power, :number(-1.0))
    "log_" => :pair(read_atom(edit words), :log_of, read_atom(edit words))
    "log" => {
      power: Formula = if eat(edit words, "^") { read_atom(edit words) } else { :number(0.0) }
      :pair(:log(read_atom(edit words)), :power, power)
    }
    "k" | "m" | "n" | "i" => :size(word)
    else => :number((word.to_float() else panic("{word} isn't a number")).log2())
  }
}

pub fn Formula.bits(self, at: Point) -> F64 {
  match self {
    :number(bits) => bits
    :size("k") => at.k
    :size("m") => at.m
    :size("n") => at.n
    :size(_) => at.i
    :log(inner) => max(inner.bits(at), 1.0).log2()
    :pair(left, operator, right) => {
      (a, b) = (left.bits(at), right.bits(at))
      match operator {
        :plus => add(a, b)
        :minus => a + (1.0 - (b - a).exp2()).log2()
        :times => a + b
        :over => a - b
        :power => a * b.exp2()
        :log_of => (b / a).log2()
      }
    }
  }
}

pub fn add(a: F64, b: F64) -> F64 {
  if a == b { a + 1.0 } else { max(a, b) + (1.0 + (-(a - b).abs()).exp2()).log2() }
}

// Adds up `step(0)` to `step(last)`. Away from both ends it takes runs of steps together, since
// there they're either nearly equal or too small to matter.
pub fn add_up(last: F64, step: fn(F64) -> F64) -> F64 {
  var total = step(0.0), next = 1.0
  while next <= last {
    run = (min(next, last - next + 1.0) / 3.0).ceil()
    total = add(total, run.log2() + step(next + (run / 2.0).floor()))
    next += run
  }

  total
}

// Each size is about the logarithm of the one two places later.
const trial_bits = [0.0, 2.0, 5.0, 40.0, 1e6, 1e12]

// Lists every mix of small and huge sizes that the assumptions allow.
pub fn points(given: Assumptions = Assumptions()) -> List<Point> {
  trial_bits
    .flat_map(k => trial_bits.flat_map(m => trial_bits.map(n => Point { k, m, n })))
    .filter(at => {
      sizes = [("k", at.k), ("m", at.m), ("n", at.n)]
      sizes.all(a => sizes.all(b => a.1 <= b.1 or not given.is_at_most(a.0, b.0)))
    })
}

// Lists the mixes at which one formula is at most twice another.
pub fn points_within(small: Str, large: Str) -> List<Point> {
  (left, right) = (read_formula(small), read_formula(large))
  points().filter(at => left.bits(at) <= right.bits(at) + 1.0)
}

// Expects the cost to be within a factor of 16 of what's measured, from above and below. At the
// largest size, even log log n is 40. A right answer's constant can be larger, as it is for a
// geometric series whose ratio is near 1, so the cases have to be ones where it isn't.
pub fn expect_tight(cost: Cost, trials: [Point], measure: fn(Point) -> F64) {
  formula = read_formula(cost.formula())
  var compared = 0
  for at in trials {
    // The exponential of a huge size is too large even for bits.
    measured = measure(at)
    if not (measured.abs() < 1e14) { continue }

    error = formula.bits(at) - measured
    if not (error.abs() <= 4.0) { panic("{cost} is out by {error} bits at {at}") }
    compared += 1
  }

  expect compared >= trials.size / 4
}

test "formulas come to what they should" {
  (text, value) = each(
    ("k m^2 / (n log^2 n) + 1", 2.0),
    ("sqrt(n) log log n", 8.0),
    ("3^k / (log n)^1.5", 81.0 / 8.0),
    ("n^log_2(3) + 2^(m/2)", 97.0),
    ("n^(2 - log_2(3))", 256.0 / 81.0),
    ("log 1", 1.0),
  )

  expect read_formula(text).bits(Point { k: 2.0, m: 3.0, n: 4.0 }).exp2().is_near(value, 1e-9)
}

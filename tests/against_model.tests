// The seeds are fixed, since the model only tries so many curves. If it misses an escape that the
// package finds, check the escape by hand, and give the model more curves.

import growth { Assumptions, Cost, parse }
import random { Rng }

import ./model {
  Bound, Curve, Family, Pool, Term, can_escape, formula, log_of_three, multiples, names, one,
  outgrows, random_term,
}

pub fn random_order(edit rng: Rng, sizes: Size) -> List<(Int, Int)> {
  List.filled_by(rng.below(2 * sizes - 1), _ => (rng.below(sizes), rng.below(sizes)))
}

pub fn cost_of(terms: [Term]) -> Cost { parse(terms.map(formula).join(" + ")) }

// States the model's order and bounds to the package.
pub fn assume_modeled(ordered: [(Int, Int)], bounds: [Bound] = []) -> Assumptions {
  var given = Assumptions()
  for (smaller, larger) in ordered { given = given.and_at_most(names[smaller], names[larger]) }
  for bound in bounds {
    given = given.and_within(cost_of(bound.small), cost_of(bound.large))
  }

  given
}

// Tries terms against sums in which no one term bounds them. Returns how many were bounded.
fn check_bounds(rounds: Int, sizes: Size, pool: Pool, choices: [Curve]) -> Int {
  var rng = random.new(7), bounded = 0, disagreements = ""
  for _ in 0..rounds {
    term = random_term(edit rng, sizes, pool)
    ordered = random_order(edit rng, sizes)
    rivals = List
      .filled_by(3 + rng.below(8), _ => random_term(edit rng, sizes, pool))
      .filter(rival => can_escape(term, [rival], ordered, Family {}.curves()))
    if rivals.size < 2 { continue }

    (left, right) = (parse(formula(term)), parse(rivals.map(formula).join(" + ")))
    is_bounded = left.is_within(right, assume_modeled(ordered))
    if is_bounded { bounded += 1 }
    if is_bounded == can_escape(term, rivals, ordered, choices) {
      disagreements.add("{left} within {right}, given {ordered}, was {is_bounded}\n")
    }
  }

  expect disagreements == ""
  bounded
}

test "powers and logarithms of two sizes are ranked as the model ranks them" {
  set_time_limit(120s)
  family = Family {
    t: [0, 2, 3, 4, 8],
    log: [-8, -4, -2, 0, 1, 2, 3, 4, 6, 8],
    log_log: [-4, -2, 0, 2, 4, 6],
    log_log_log: [-2, 0, 2],
  }

  expect check_bounds(500, 2, multiples([0, 1, 1]), family.curves()) > 30
}

test "powers and logarithms of three sizes are ranked as the model ranks them" {
  set_time_limit(120s)
  family = Family { t: [0, 1, 2, 4], log: [-4, 0, 1, 2, 4, 8], log_log: [-2, 0, 2, 4] }
  expect check_bounds(500, 3, multiples([0, 1, 1]), family.curves()) > 30
}

test "exponentials of two sizes are ranked as the model ranks them" {
  set_time_limit(120s)
  family = Family {
    log: [0, 2, 4],
    log_log: [0, 2, 4],
    log_log_log: [0, 2],
    multiples: [1, 2, 3, 4, 6, 8],
    shifts: [-8, -4, -2, 0, 2, 4, 8],
  }

  expect check_bounds(250, 2, multiples([1, 1, 1]), family.curves()) > 15
}

test "sums with log log are ranked as the model ranks them" {
  set_time_limit(120s)
  family = Family {
    t: [0, 2, 3, 4, 8],
    log: [-4, -2, 0, 2, 3, 4, 8],
    log_log: [-4, -2, 0, 2, 4, 6],
    log_log_log: [-2, 0, 2],
  }

  expect check_bounds(300, 2, multiples([0, 1, 1, 1]), family.curves()) > 15
}

test "sums with fractional or irrational exponents are ranked as the model ranks them" {
  set_time_limit(120s)
  family = Family {
    t: [0, 1, 2, 3, 4, 5, 7],
    log: [-8, -4, -2, 0, 1, 2, 3, 4, 8],
    log_log: [-2, 0, 2, 4],
  }

  unit = each(one / 6, log_of_three)
  expect check_bounds(300, 2, multiples([0, 3, 1], unit), family.curves()) > 15
}

// Adds two random terms, and returns whether the assumptions dropped one of them.
fn check_drop(edit rng: Rng, sizes: Size, pool: Pool) -> Bool {
  (a, b) = (random_term(edit rng, sizes, pool), random_term(edit rng, sizes, pool))
  ordered = random_order(edit rng, sizes)

  (left, right) = (parse(formula(a)), parse(formula(b)))
  sum = left.plus(right).simplified(assume_modeled(ordered))
  choices = Family { log: [-4, 0, 4] }.curves()
  match (can_escape(a, [b], ordered, choices), can_escape(b, [a], ordered, choices)) {
    (true, true) => expect sum == left.plus(right) and sum != left and sum != right
    (true, false) => expect sum == left
    (false, true) => expect sum == right
    (false, false) => expect sum == left or sum == right
  }

  sum != left.plus(right)
}

test "a term is dropped just when the model finds that the other bounds it" {
  set_time_limit(120s)
  var rng = random.new(11), dropped = 0
  for _ in 0..4_000 {
    sizes = 1 + rng.below(6)
    pool = multiples([rng.below(2), 2, 1])
    if check_drop(edit rng, sizes, pool) { dropped += 1 }
  }

  expect dropped > 300
}

// Sums of these often tie, as 1/2 + 1/3 + 1/6 and 1 do, or nearly, as 3/2 and log_2(3) do.
const awkward: List<Int> = [
  -log_of_three,
  -one,
  -one / 2,
  0,
  one / 6,
  one / 3,
  one / 2,
  one,
  3 * one / 2,
  log_of_three,
]

test "the same goes for fractions, irrational exponents and log log" {
  set_time_limit(120s)
  var rng = random.new(13), dropped = 0
  for _ in 0..2_000 {
    sizes = 1 + rng.below(4)
    pool = List.filled_by(
      4,
      _ => List.filled_by(1 + rng.below(3), _ => awkward[rng.below(awkward.size)]),
    )
    if check_drop(edit rng, sizes, pool) { dropped += 1 }
  }

  expect dropped > 150
}

// Picks a curve for each size first, and then rivals and assumptions that leave it little room.
// That reaches more sizes than a search of every curve could.
fn check_planted_escape(edit rng: Rng, sizes: Size, pool: Pool, choices: [Curve]) {
  picks = List.filled_by(sizes, _ => rng.below(choices.size))
  ordered = random_order(edit rng, sizes)
    .filter(((a, b)) => { choices[picks[a]].order <= choices[picks[b]].order })

  term = random_term(edit rng, sizes, pool)
  rivals = List
    .filled_by(40, _ => random_term(edit rng, sizes, pool))
    .filter(rival => outgrows(term, rival, picks, choices))
  if rivals.is_empty() { return }

  (left, right) = (parse(formula(term)), parse(rivals.map(formula).join(" + ")))
  expect not left.is_within(right, assume_modeled(ordered))
}

test "a sum never bounds a term that the model has seen outgrow it" {
  set_time_limit(120s)
  (sizes, pool): (Size, Pool) = each(
    (3, multiples([1, 1, 1, 1])),
    (4, multiples([1, 1, 1])),
    (5, multiples([0, 1, 1, 1])),
    (3, [[0], awkward, awkward]),
  )

  family = Family { log: [-4, 0, 4], log_log: [0, 2, 4], multiples: [4, 8], shifts: [-4, 0, 4] }
  choices = family.curves()
  var rng = random.new(17)
  for _ in 0..400 { check_planted_escape(edit rng, sizes, pool, choices) }
}

// The seeds are fixed, since the model only tries so many curves. If it misses an escape that the
// package finds, check the escape by hand, and give the model more curves.

import growth { Assumptions, parse }
import random { Rng }

import ./model { Curve, Family, can_escape, formula, names, random_term }

fn random_order(edit rng: Rng, sizes: Size) -> List<(Int, Int)> {
  List.filled_by(rng.below(2 * sizes - 1), _ => (rng.below(sizes), rng.below(sizes)))
}

fn assume(ordered: [(Int, Int)]) -> Assumptions {
  var given = Assumptions()
  for (smaller, larger) in ordered { given = given.and_at_most(names[smaller], names[larger]) }
  given
}

// Tries terms against sums in which no one term bounds them. Returns how many were bounded.
fn check_bounds(rounds: Int, sizes: Size, reach: [Int; 3], choices: [Curve]) -> Int {
  var rng = random.new(7), bounded = 0, disagreements = ""
  for _ in 0..rounds {
    term = random_term(edit rng, sizes, reach)
    ordered = random_order(edit rng, sizes)
    rivals = List
      .filled_by(3 + rng.below(8), _ => random_term(edit rng, sizes, reach))
      .filter(rival => can_escape(term, [rival], ordered, Family {}.curves()))
    if rivals.size < 2 { continue }

    (left, right) = (parse(formula(term)), parse(rivals.map(formula).join(" + ")))
    is_bounded = left.is_within(right, assume(ordered))
    if is_bounded { bounded += 1 }
    if is_bounded == can_escape(term, rivals, ordered, choices) {
      disagreements.add("{left} within {right}, given {ordered}, was {is_bounded}\n")
    }
  }

  expect disagreements == ""
  bounded
}

test "powers and logarithms of two sizes are ranked as the model ranks them" {
  set_time_limit(120s)
  family = Family {
    t: [0, 2, 3, 4, 8],
    log: [-8, -4, -2, 0, 1, 2, 3, 4, 6, 8],
    log_log: [-4, -2, 0, 2, 4, 6],
    log_log_log: [-2, 0, 2],
  }

  expect check_bounds(500, 2, [0, 1, 1], family.curves()) > 30
}

test "powers and logarithms of three sizes are ranked as the model ranks them" {
  set_time_limit(120s)
  family = Family { t: [0, 1, 2, 4], log: [-4, 0, 1, 2, 4, 8], log_log: [-2, 0, 2, 4] }
  expect check_bounds(500, 3, [0, 1, 1], family.curves()) > 30
}

test "exponentials of two sizes are ranked as the model ranks them" {
  set_time_limit(120s)
  family = Family {
    log: [0, 2, 4],
    log_log: [0, 2, 4],
    log_log_log: [0, 2],
    multiples: [1, 2, 3, 4, 6, 8],
    shifts: [-8, -4, -2, 0, 2, 4, 8],
  }

  expect check_bounds(250, 2, [1, 1, 1], family.curves()) > 15
}

test "a term is dropped just when the model finds that the other bounds it" {
  set_time_limit(120s)
  var rng = random.new(11), dropped = 0
  for _ in 0..4_000 {
    sizes = 1 + rng.below(6)
    reach = [rng.below(2), 2, 1]
    (a, b) = (random_term(edit rng, sizes, reach), random_term(edit rng, sizes, reach))
    ordered = random_order(edit rng, sizes)

    (left, right) = (parse(formula(a)), parse(formula(b)))
    sum = left.plus(right).simplified(assume(ordered))
    choices = Family { log: [-4, 0, 4] }.curves()
    match (can_escape(a, [b], ordered, choices), can_escape(b, [a], ordered, choices)) {
      (true, true) => expect sum == left.plus(right) and sum != left and sum != right
      (true, false) => expect sum == left
      (false, true) => expect sum == right
      (false, false) => expect sum == left or sum == right
    }

    if sum != left.plus(right) { dropped += 1 }
  }

  expect dropped > 300
}

// The seeds are fixed, as they are in against_model.tests, and for the same reason.

import random { Rng }

import ./against_model { assume_modeled, cost_of, random_order }
import ./model {
  Bound, Curve, Family, Pool, Term, can_escape, formula, log_of_three, multiples, one, outgrows,
  random_term,
}

// Each term has about two factors, since bounds with more tend to make every size constant.
fn random_sum(edit rng: Rng, count: Size, sizes: Size, pool: Pool) -> List<Term> {
  kinds = pool.count(values => values.size > 1)
  var terms = List.filled_by(count, _ => random_term(edit rng, sizes, pool))
  for edit term in terms {
    for edit exponents in term {
      for edit power in exponents {
        if rng.below(sizes * kinds) >= 2 { power = 0 }
      }
    }
  }

  terms
}

fn random_bound(edit rng: Rng, sizes: Size, pool: Pool) -> Bound {
  Bound {
    small: random_sum(edit rng, if rng.below(5) == 0 { 2 } else { 1 }, sizes, pool),
    large: random_sum(edit rng, 1 + rng.below(3), sizes, pool),
  }
}

// Tries terms against sums that don't bound them without bounds. Expects the bounds to change a
// fair share of the answers, but not all.
fn check_rankings(rounds: Int, sizes: Size, pool: Pool, choices: [Curve]) {
  var rng = random.new(19), tried = 0, bounded = 0, disagreements = ""
  while tried < rounds {
    term = random_sum(edit rng, 1, sizes, pool)[0]
    rivals = random_sum(edit rng, 1 + rng.below(3), sizes, pool)
    ordered = random_order(edit rng, sizes).filter(_ => rng.below(3) == 0)
    bounds = List.filled_by(1 + rng.below(sizes + 1), _ => random_bound(edit rng, sizes, pool))

    (left, right) = (cost_of([term]), cost_of(rivals))
    if left.is_within(right, assume_modeled(ordered)) { continue }

    tried += 1
    is_bounded = left.is_within(right, assume_modeled(ordered, bounds))
    if is_bounded { bounded += 1 }
    if is_bounded == can_escape(term, rivals, ordered, choices, bounds) {
      stated = bounds.map(bound => "{cost_of(bound.small)} within {cost_of(bound.large)}")
      disagreements.add("{left} within {right}, given {ordered} and {stated}, was {is_bounded}\n")
    }
  }

  expect disagreements == ""
  expect rounds / 10 < bounded < rounds * 9 / 10
}

test "under bounds, powers of five sizes are ranked as the model ranks them" {
  set_time_limit(120s)
  check_rankings(400, 5, multiples([0, 1]), Family { t: [0, 1, 2, 3, 4, 6, 8] }.curves())
}

test "under bounds, powers and logarithms of three sizes are ranked as the model ranks them" {
  set_time_limit(480s)
  family = Family {
    t: [0, 2, 4],
    log: [-4, 0, 2, 4, 8],
    log_log: [-4, 0, 2, 4],
    log_log_log: [0, 4],
  }

  check_rankings(200, 3, multiples([0, 1, 1]), family.curves())
}

test "under bounds, exponentials of two sizes are ranked as the model ranks them" {
  set_time_limit(120s)
  family = Family {
    log: [0, 2, 4],
    log_log: [0, 2, 4],
    log_log_log: [0, 4],
    multiples: [1, 2, 4, 8],
    shifts: [-8, -4, 0, 4, 8],
  }

  check_rankings(200, 2, multiples([1, 1, 1]), family.curves())
}

test "under bounds, log log is ranked as the model ranks it" {
  set_time_limit(120s)
  family = Family {
    t: [0, 2, 4, 8],
    log: [-4, 0, 2, 4, 8],
    log_log: [-4, 0, 2, 4],
    log_log_log: [-4, 0, 4],
  }

  check_rankings(300, 2, multiples([0, 1, 1, 1]), family.curves())
}

test "under bounds, fractional or irrational exponents are ranked as the model ranks them" {
  set_time_limit(120s)
  family = Family { t: [0, 1, 2, 3, 4, 6, 8], log: [-8, -4, 0, 2, 4, 8], log_log: [-4, 0, 2, 4] }
  check_rankings(300, 2, multiples([0, 2, 1], each(one / 6, log_of_three)), family.curves())
}

// Picks a curve for each size first, and then bounds and rivals that leave it little room. Some
// sizes are constant, and many share a curve, so that bounds hold with nothing to spare.
fn check_planted_escape(edit rng: Rng, sizes: Size, pool: Pool, choices: [Curve]) {
  few = List.filled_by(3, _ => rng.below(choices.size)) + [0]
  picks = List.filled_by(sizes, _ => few[rng.below(few.size)])
  ordered = random_order(edit rng, sizes)
    .filter(((a, b)) => { choices[picks[a]].order <= choices[picks[b]].order })
  bounds = List
    .filled_by(16, _ => random_bound(edit rng, sizes, pool))
    .filter(bound => bound.holds(picks, choices))

  term = random_sum(edit rng, 1, sizes, pool)[0]
  rivals =
    random_sum(edit rng, 8, sizes, pool).filter(rival => outgrows(term, rival, picks, choices))
  if rivals.is_empty() { return }

  expect not cost_of([term]).is_within(cost_of(rivals), assume_modeled(ordered, bounds))
}

test "bounds never put a term within a sum that the model has seen it outgrow while they held" {
  set_time_limit(120s)
  (sizes, pool): (Size, Pool) = each(
    (3, multiples([1, 1, 1, 1])),
    (4, multiples([2, 2, 1])),
    (6, multiples([0, 2, 1])),
    (3, multiples([1, 1, 1], log_of_three)),
  )

  family = Family { log: [-4, 0, 4], log_log: [0, 4], multiples: [4, 8], shifts: [-4, 0, 4] }
  choices = family.curves()
  var rng = random.new(23)
  for _ in 0..200 { check_planted_escape(edit rng, sizes, pool, choices) }
}

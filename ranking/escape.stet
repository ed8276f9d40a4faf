// Decides whether a sum bounds a term, as `m^2 + n^2` bounds `m n`, by searching for an *escape*: a
// way for the sizes to grow in which the term leaves every term of the sum behind.
//
// The logarithm of `2^(a n) n^b (log n)^c` is `a n + b log n + c log log n`. Call those functions
// of a size its *axes*. The logarithm of each ratio of terms is then a linear form in the axes, and
// an escape sends all of those forms to infinity.
//
// However the sizes grow, some subsequence follows a *path*: `v1 T1 + v2 T2 + …` plus something
// bounded, where each v is a vector, called a stage, and each T outgrows the next. A form goes to
// infinity if it's positive at the first stage where it isn't zero.
//
// Not every path belongs to real sizes, since an axis is the logarithm of the one before it. A path
// does exactly when
// - an axis and its logarithm both stay constant, or both go to infinity with the axis outgrowing
//   the logarithm, and
// - an axis outgrows another just when the difference of their logarithms goes to infinity.
// Given those, the T's can be chosen from the last to the first, by taking exponentials.
//
// A bound says that its own ratios don't all go to infinity, which is a third rule. Its constant
// doesn't come into that, so what's found holds for any constant.
//
// So the search finds a path by linear programming, and wherever that breaks a rule, tries each
// way of keeping it. At worst, that takes time exponential in the number of sizes and bounds.

import ../terms/term { Term }
import ./assumptions { Assumptions, Bound }
import ./axes { Axes }
import ./cone { Vector }
import ./dominance
import ./paths { Case, direction, diverges, grows, outgrows, pulls_ahead, stays_down, stays_up }

// Returns whether `small` is O(`large`).
pub fn is_within(small: Term, large: Term, given: Assumptions) -> Bool {
  // Bounds never undo a ranking, and without them, the order of the sizes decides.
  claim if dominance.is_within(small, large, given) { result }
  claim if given.has_no_bounds() { result == dominance.is_within(small, large, given) }

  // Where a bound bears on them, a term is only said to outgrow another if a path shows it.
  claim if not result and bounds_bear_on(small, large, given) {
    any path: List<Vector> { is_escape(path, small, Set.of([large]), given) }
  }

  dominance.is_within(small, large, given)
    or (bounds_bear_on(small, large, given) and find_escape(small, Set.of([large]), given) is none)
}

fn bounds_bear_on(small: Term, large: Term, given: Assumptions) -> Bool {
  (given.may_bound(small) or given.may_bound(large))
    and not given.bounds_on([small.over(large)]).is_empty()
}

// Returns whether the challenger is O(the sum of the rivals).
pub fn is_bounded(challenger: Term, rivals: Set<Term>, given: Assumptions) -> Bool {
  spec has_bound = rivals.has(challenger)
    or any rival in rivals { is_within(challenger, rival, given) }

  claim if has_bound { result }
  claim if rivals.size <= 1 { result == has_bound }

  // A term is only said to outgrow a sum if there's a path that shows it.
  claim if rivals.size > 1 and not result {
    any path: List<Vector> { is_escape(path, challenger, rivals, given) }
  }

  rivals.has(challenger)
    or rivals.any(rival => is_within(challenger, rival, given))
    or (rivals.size > 1 and find_escape(challenger, rivals, given) is none)
}

// Returns whether real sizes can follow the path, and the challenger then leaves every rival
// behind.
fn is_escape(path: [Vector], challenger: Term, rivals: Set<Term>, given: Assumptions) -> Bool {
  ratios = rivals.map(rival => challenger.over(rival))
  bounds = given.bounds_on(ratios)
  axes = Axes(challenger, ratios + bounds.flat_map(bound => bound.ratios), given)
  first_case(axes, ratios, bounds, given).limits.all(limit => limit.is_met(path))
    and list_rules(axes, bounds).all(rule => rule.is_kept(path))
}

fn find_escape(challenger: Term, rivals: Set<Term>, given: Assumptions) -> List<Vector>? {
  claim if result is some(path) { is_escape(path, challenger, rivals, given) }

  ratios = rivals.map(rival => challenger.over(rival))
  bounds = given.bounds_on(ratios)
  axes = Axes(challenger, ratios + bounds.flat_map(bound => bound.ratios), given)
  rules = list_rules(axes, bounds)

  // Rules that have led to dead ends are tried first, and the latest to cause one first of all.
  // Otherwise each rule that has nothing to do with the answer could double the search.
  var suspects = List<Int>()

  // Each case comes with the rules that it was made to keep, latest first.
  var pending = List<(Case, List<Int>)>()
  pending.push((first_case(axes, ratios, bounds, given), []))
  while pending.pop() is some((case, trail)) {
    path = case.find_path(axes.count()) else {
      suspects = Set.of(trail.first_items(1) + suspects + trail).into_list()
      continue
    }

    suspect = suspects.first_where(at => not rules[at].is_kept(path))
    broken = suspect else rules.find_where(rule => not rule.is_kept(path)) else {
      if not is_escape(path, challenger, rivals, given) { panic("the path isn't an escape") }
      return path
    }

    for way in reverse rules[broken].ways(axes) {
      pending.push((case.joined(way), [broken] + trail))
    }
  }

  none
}

// Says that every ratio goes to infinity, that no axis shrinks or begins as late as its logarithm,
// and that the assumptions hold, apart from bounds by a sum.
fn first_case(axes: Axes, ratios: [Term], bounds: [Bound], given: Assumptions) -> Case {
  var case = Case { limits: ratios.map(ratio => diverges(axes.log_form(ratio))) }
  for axis in 0..axes.count() {
    case.limits.push(stays_up(axes.unit(axis)))
    if axes.has_log(axis) { case.outgrows.push((axis, axis + 1)) }
  }

  for a, smaller in axes.all {
    for b, larger in axes.all {
      if a != b and smaller.level == larger.level and given.is_at_most(smaller.size, larger.size) {
        case.limits.push(stays_down(axes.difference(a, b)))
      }
    }
  }

  for bound in bounds {
    if bound.ratios is [only] { case.limits.push(stays_down(axes.log_form(only))) }
  }

  case
}

// A condition that isn't linear, but is kept in one of several ways that are.
// - `bound`: at least one of the forms doesn't go to infinity.
// - `growth`: the axis stays constant with its logarithm, or both grow and it's the faster.
// - `order`: the first axis outgrows the second just when the difference of their logarithms goes
//   to infinity.
type Rule = bound(List<Vector>) | growth(Int) | order(Int, Int)

fn list_rules(axes: Axes, bounds: [Bound]) -> List<Rule> {
  var rules = List<Rule>(), with_logs = List<Int>()
  for bound in bounds {
    if bound.ratios.size > 1 {
      rules.push(:bound(bound.ratios.map(ratio => axes.log_form(ratio))))
    }
  }

  for later in 0..axes.count() {
    if not axes.has_log(later) { continue }

    rules.push(:growth(later))
    for earlier in with_logs {
      rules.extend([:order(earlier, later), :order(later, earlier)])
    }

    with_logs.push(later)
  }

  rules
}

fn Rule.is_kept(self, path: [Vector]) -> Bool {
  match self {
    :bound(forms) => forms.any(form => direction(form, path) <= 0)
    :growth(axis) => if grows(path, axis + 1) {
      outgrows(path, axis, axis + 1)
    } else {
      not grows(path, axis)
    }
    :order(a, b) => outgrows(path, a, b) == pulls_ahead(path, a + 1, b + 1)
  }
}

// Every path of real sizes keeps the rule in one of these ways.
fn Rule.ways(self, axes: Axes) -> List<Case> {
  match self {
    :bound(forms) => List.filled_by(forms.size, first => {
      Case { limits: forms[..first].map(form => diverges(form)) + [stays_down(forms[first])] }
    })
    :growth(axis) => [
      Case { limits: [diverges(axes.unit(axis + 1))] },
      Case { limits: [stays_down(axes.unit(axis))] },
    ]
    :order(a, b) => [
      Case { limits: [diverges(axes.difference(a + 1, b + 1))], outgrows: [(a, b)] },
      Case { limits: [stays_down(axes.difference(a + 1, b + 1))], stays_within: [(a, b)] },
    ]
  }
}

// Decides whether a sum bounds a term, as `m^2 + n^2` bounds `m n`, by searching for an *escape*: a
// way for the sizes to grow in which the term leaves every term of the sum behind.
//
// The logarithm of `2^(a n) n^b (log n)^c` is `a n + b log n + c log log n`. Call those functions
// of a size its *axes*. The logarithm of each ratio of terms is then a linear form in the axes, and
// an escape sends all of those forms to infinity.
//
// However the sizes grow, some subsequence follows a *path*: `v1 T1 + v2 T2 + …` plus something
// bounded, where each v is a vector, called a stage, and each T outgrows the next. A form goes to
// infinity if it's positive at the first stage where it isn't zero.
//
// Not every path belongs to real sizes, since an axis is the logarithm of the one before it. A path
// does exactly when
// - every axis goes to infinity, and outgrows its own logarithm, and
// - an axis outgrows another just when the difference of their logarithms goes to infinity.
// Given those, the T's can be chosen from the last to the first, by taking exponentials. A size
// that stays bounded needs no path of its own, since it may as well grow very slowly.
//
// So the search finds a path by linear programming, and wherever that breaks the second rule, tries
// both ways of keeping it. At worst, that takes time exponential in the number of sizes.

import ../numbers/exponent
import ../numbers/log_polynomial { LogPolynomial }
import ../terms/term { Term }
import ./assumptions { Assumptions }
import ./cone { Vector, dot }
import ./dominance

// Returns whether the challenger is O(the sum of the rivals).
pub fn is_bounded(challenger: Term, rivals: Set<Term>, given: Assumptions) -> Bool {
  spec has_bound = rivals.has(challenger)
    or any rival in rivals { dominance.is_within(challenger, rival, given) }

  claim if has_bound { result }
  claim if rivals.size <= 1 { result == has_bound }

  // A term is only said to outgrow a sum if there's a path that shows it.
  claim if rivals.size > 1 and not result {
    any path: List<Vector> { is_escape(path, challenger, rivals, given) }
  }

  rivals.has(challenger)
    or rivals.any(rival => dominance.is_within(challenger, rival, given))
    or (rivals.size > 1 and find_escape(challenger, rivals, given) is none)
}

// Returns whether real sizes can follow the path, and the challenger then leaves every rival
// behind.
fn is_escape(path: [Vector], challenger: Term, rivals: Set<Term>, given: Assumptions) -> Bool {
  ratios = rivals.map(rival => challenger.over(rival))
  axes = Axes(challenger, ratios, given)
  case = axes.first_case(ratios, given)
  case.limits.all(limit => limit.is_met(path))
    and case.outgrows.all(((a, b)) => outgrows(path, a, b))
    and axes.find_mismatch(path) is none
}

fn find_escape(challenger: Term, rivals: Set<Term>, given: Assumptions) -> List<Vector>? {
  claim if result is some(path) { is_escape(path, challenger, rivals, given) }

  ratios = rivals.map(rival => challenger.over(rival))
  axes = Axes(challenger, ratios, given)

  var pending = List.filled(1, axes.first_case(ratios, given))
  while pending.pop() is some(case) {
    path = case.find_path(axes.count()) else continue
    (a, b) = axes.find_mismatch(path) else {
      if not is_escape(path, challenger, rivals, given) { panic("the path isn't an escape") }
      return path
    }

    var ahead = copy case
    ahead.outgrows.push((a, b))
    ahead.limits.push(Limit { form: axes.difference(a + 1, b + 1), must_diverge: true })

    var behind = copy case
    behind.stays_within.push((a, b))
    behind.limits.push(Limit { form: axes.difference(b + 1, a + 1), must_diverge: false })
    pending.extend([behind, ahead])
  }

  none
}

// A size's axes are in a row, one for each level from the first that matters to the last. The
// search only has to order those that have a logarithm, so a size with one level costs it little.
type Axes { all: List<Axis> }

type Axis { size: Text, level: Size }

// The challenger's sizes come first, since their order is the likeliest to settle the search.
fn Axes.new(challenger: Term, ratios: [Term], given: Assumptions) -> Axes {
  var spans = Map<Text, Span>()
  for ratio in ratios {
    for (size, growth) in ratio.rates {
      for level, power in growth.exponents {
        if not power.is_zero() { spans.get_or_insert(size, Span(level)).cover(level) }
      }
    }
  }

  // If m <= n, it's enough that m's first axis is at most n's plus a constant. Lowering m to n then
  // changes no term by more than a constant factor.
  for (smaller, first) in spans.map((size, span) => (size, span.first)) {
    for larger, edit span in spans {
      if given.is_at_most(smaller, larger) { span.cover(first) }
    }
  }

  var all = List<Axis>()
  for size in spans.keys().sorted_by(size => not challenger.has(size)) {
    for level in spans[size].first..=spans[size].last { all.push(Axis { size, level }) }
  }

  Axes { all }
}

type Span { first: Size, last: Size }

fn Span.new(level: Size) -> Span { Span { first: level, last: level } }

fn Span.cover(edit self, level: Size) {
  @first = min(@first, level)
  @last = max(@last, level)
}

fn Axes.count(self) -> Size { @all.size }

fn Axes.unit(self, axis: Int) -> Vector {
  List.filled_by(@count(), other => LogPolynomial(if other == axis { 1 } else { 0 }))
}

fn Axes.difference(self, larger: Int, smaller: Int) -> Vector {
  var form = @unit(larger)
  form[smaller] = LogPolynomial(-1)
  form
}

// Returns a positive multiple of a term's logarithm.
fn Axes.log_form(self, ratio: Term) -> Vector {
  exponent.clear_denominators(@all.map(axis => ratio.rate_of(axis.size).at(axis.level)))
}

// Says that every ratio and every axis goes to infinity, that an axis outgrows its logarithm, and
// that the assumptions hold.
fn Axes.first_case(self, ratios: [Term], given: Assumptions) -> Case {
  var case = Case {
    limits: ratios.map(ratio => Limit { form: @log_form(ratio), must_diverge: true }),
  }

  for axis in 0..@count() {
    case.limits.push(Limit { form: @unit(axis), must_diverge: true })
    if @has_log(axis) { case.outgrows.push((axis, axis + 1)) }
  }

  for a, smaller in @all {
    for b, larger in @all {
      if a != b and smaller.level == larger.level and given.is_at_most(smaller.size, larger.size) {
        case.limits.push(Limit { form: @difference(b, a), must_diverge: false })
      }
    }
  }

  case
}

// Returns whether the next axis is this one's logarithm.
fn Axes.has_log(self, axis: Int) -> Bool {
  @all.get(axis + 1) is some(next) and next.size == @all[axis].size
}

// Finds two axes whose order on the path disagrees with the difference of their logarithms.
fn Axes.find_mismatch(self, path: [Vector]) -> (Int, Int)? {
  for later in 0..@count() {
    if not @has_log(later) { continue }

    for earlier in 0..later {
      if not @has_log(earlier) { continue }

      for (a, b) in [(earlier, later), (later, earlier)] {
        if outgrows(path, a, b) != pulls_ahead(path, a + 1, b + 1) { return (a, b) }
      }
    }
  }

  none
}

// Returns whether axis a, divided by axis b, goes to infinity.
fn outgrows(path: [Vector], a: Int, b: Int) -> Bool {
  path.first_where(stage => not stage[a].is_zero() or not stage[b].is_zero()) is some(first)
    and first[b].is_zero()
}

// Returns whether axis a, minus axis b, goes to infinity.
fn pulls_ahead(path: [Vector], a: Int, b: Int) -> Bool {
  path.first_where(stage => stage[a] != stage[b]) is some(first)
    and first[a].minus(first[b]).sign() > 0
}

// A form that has to go to infinity, or else just stay above some constant.
type Limit { form: Vector, must_diverge: Bool }

fn Limit.is_met(self, path: [Vector]) -> Bool {
  for stage in path {
    direction = dot(@form, stage).sign()
    if direction != 0 { return direction > 0 }
  }

  not @must_diverge
}

// What a path has to do. In each pair, the first axis outgrows the second, or stays within a
// constant factor of it.
type Case {
  limits: List<Limit>,
  outgrows: List<(Int, Int)> = [],
  stays_within: List<(Int, Int)> = [],
}

// Each stage makes as many forms positive as it can. That never hurts a later stage, which is free
// of those forms.
fn Case.find_path(self, axis_count: Size) -> List<Vector>? {
  var path = List<Vector>(), open = copy @limits, has_begun = List.filled(axis_count, false)
  while open.any(limit => limit.must_diverge) {
    stage = @next_stage(open.map(limit => limit.form), has_begun)
    before = open.size
    open.retain(limit => dot(limit.form, stage).is_zero())
    if open.size == before { return none }

    for axis, value in stage {
      if not value.is_zero() { has_begun[axis] = true }
    }

    path.push(stage)
  }

  path
}

// An axis begins after any that outgrows it, and no sooner than any that it stays within.
fn Case.next_stage(self, forms: [Vector], has_begun: [Bool]) -> Vector {
  var is_free = List.filled(has_begun.size, true)
  for (a, b) in @outgrows {
    if not has_begun[a] { is_free[b] = false }
  }

  loop {
    stage = cone.inner_point(forms, is_free)
    early = @stays_within.filter(((a, b)) => {
      not has_begun[b] and stage[b].is_zero() and not stage[a].is_zero()
    })

    if early.is_empty() { return stage }
    for (a, _) in early { is_free[a] = false }
  }
}

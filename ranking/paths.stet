// Finds a path that meets linear conditions, one stage at a time. escape.stet explains paths.

import ./cone { Vector, dot }

pub fn grows(path: [Vector], axis: Int) -> Bool { path.any(stage => not stage[axis].is_zero()) }

// Returns whether axis a, divided by axis b, goes to infinity.
pub fn outgrows(path: [Vector], a: Int, b: Int) -> Bool {
  path.first_where(stage => not stage[a].is_zero() or not stage[b].is_zero()) is some(first)
    and first[b].is_zero()
}

// Returns whether axis a, minus axis b, goes to infinity.
pub fn pulls_ahead(path: [Vector], a: Int, b: Int) -> Bool {
  path.first_where(stage => stage[a] != stage[b]) is some(first)
    and first[a].minus(first[b]).sign() > 0
}

// A form that has to go to infinity, or else just stay above some constant.
pub data Limit { form: Vector, must_diverge: Bool }

pub fn diverges(take form: Vector) -> Limit { Limit { form, must_diverge: true } }
pub fn stays_up(take form: Vector) -> Limit { Limit { form, must_diverge: false } }

pub fn stays_down(form: Vector) -> Limit { stays_up(form.map(value => value.negated())) }

pub fn Limit.is_met(self, path: [Vector]) -> Bool {
  direction(@form, path) >= if @must_diverge { 1 } else { 0 }
}

// Returns -1, 0 or 1, as the form goes to minus infinity, stays near zero or goes to infinity.
pub fn direction(form: Vector, path: [Vector]) -> Int {
  for stage in path {
    sign = dot(form, stage).sign()
    if sign != 0 { return sign }
  }

  0
}

// What a path has to do. In each pair, the first axis outgrows the second if that grows at all,
// or stays within a constant factor of it.
pub data Case {
  limits: List<Limit>,
  outgrows: List<(Int, Int)> = [],
  stays_within: List<(Int, Int)> = [],
}

pub fn Case.joined(self, other: Case) -> Case {
  Case {
    limits: @limits + other.limits,
    outgrows: @outgrows + other.outgrows,
    stays_within: @stays_within + other.stays_within,
  }
}

// Each stage makes as many forms positive as it can. That never hurts a later stage, which is free
// of those forms. The limits have to include each axis's own, so an axis grows if it can.
pub fn Case.find_path(self, axis_count: Size) -> List<Vector>? {
  var path = List<Vector>(), open = copy @limits, has_begun = List.filled(axis_count, false)
  while open.any(limit => limit.must_diverge) or has_begun.has(false) {
    stage = @next_stage(open.map(limit => limit.form), has_begun)
    before = open.size
    open.retain(limit => dot(limit.form, stage).is_zero())
    if open.size == before { break }

    for axis, value in stage {
      if not value.is_zero() { has_begun[axis] = true }
    }

    path.push(stage)
  }

  if open.any(limit => limit.must_diverge) { none } else { path }
}

// An axis begins after any that outgrows it, and no sooner than any that it stays within.
fn Case.next_stage(self, forms: [Vector], has_begun: [Bool]) -> Vector {
  var is_free = List.filled(has_begun.size, true)
  for (a, b) in @outgrows {
    if not has_begun[a] { is_free[b] = false }
  }

  loop {
    stage = cone.inner_point(forms, is_free)
    early = @stays_within.filter(((a, b)) => {
      not has_begun[b] and stage[b].is_zero() and not stage[a].is_zero()
    })

    if early.is_empty() { return stage }
    for (a, _) in early { is_free[a] = false }
  }
}

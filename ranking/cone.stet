// Solves linear inequalities exactly, by the simplex method.

import ../numbers/log_polynomial { LogPolynomial }

pub type Vector = List<LogPolynomial>

pub fn dot(a: Vector, b: Vector) -> LogPolynomial {
  require a.size == b.size

  var total = LogPolynomial(0)
  for axis, value in a {
    if not value.is_zero() { total = total.plus(value.times(b[axis])) }
  }

  total
}

// The cone is the points whose dot product with each form is at least zero, and that are zero on
// each axis that isn't free. Returns one that makes every product positive that any of them does.
pub fn inner_point(forms: [Vector], is_free: [Bool]) -> Vector {
  var tableau = Tableau(forms, is_free)
  var sum = List.filled(forms.size + is_free.size, LogPolynomial(0))
  for row in 0..forms.size {
    if sum[row].is_zero() and tableau.find_rising(row) is some(column) {
      for at, edit value in sum {
        step = tableau.columns[column].values[at]
        if not step.is_zero() { value = value.plus(step) }
      }
    }
  }

  sum.split_off(forms.size)
}

// Every point is a weighted sum of the columns. `scale` is the last pivot.
type Tableau { rows: Size, columns: List<Column>, scale: LogPolynomial }

// A direction. Its values are its product with each form, and then its coordinates. If it has a
// `row`, it's the only column that changes that form, so its weight can't be negative.
type Column { values: Vector, row: Size? = none }

fn Tableau.new(forms: [Vector], is_free: [Bool]) -> Tableau {
  var columns = List<Column>()
  for axis, may_move in is_free {
    if not may_move { continue }

    var direction = List.filled(is_free.size, LogPolynomial(0))
    direction[axis] = LogPolynomial(1)
    columns.push(Column { values: forms.map(form => form[axis]) + direction })
  }

  Tableau { rows: forms.size, columns, scale: LogPolynomial(1) }
}

// Pivots until a column raises the target and lowers no form, or returns none if no point does.
// Both choices go to the lowest row (Bland's rule), or else the pivots could go around in a circle.
fn Tableau.find_rising(edit self, target: Size) -> Size? {
  loop {
    chosen = try @columns.find_min_by(column => (not column.can_raise(target), column.row else -1))
    if not @columns[chosen].can_raise(target) { return none }
    if @columns[chosen].values[target].sign() < 0 { @columns[chosen].negate() }

    lowered =
      @columns[chosen].values[..@rows].find_where(value => value.sign() < 0) else return chosen
    @columns[chosen].negate()
    @pivot(lowered, chosen)
  }
}

fn Column.can_raise(self, target: Size) -> Bool {
  if @row is none { not @values[target].is_zero() } else { @values[target].sign() > 0 }
}

fn Column.negate(edit self) {
  for edit value in @values { value = value.negated() }
}

// Clears a row in the other columns. The last pivot always divides the new values exactly
// (Bareiss), which keeps them small without needing fractions.
fn Tableau.pivot(edit self, row: Size, chosen: Size) {
  source = copy @columns[chosen].values
  pivot = source[row]
  keeps_scale = pivot == @scale
  for index in 0..@columns.size {
    weight = copy @columns[index].values[row]
    if index == chosen or (weight.is_zero() and keeps_scale) { continue }

    for at, edit value in @columns[index].values {
      if source[at].is_zero() and (value.is_zero() or keeps_scale) { continue }
      value = value.times(pivot).minus(source[at].times(weight)).over_factor(@scale)
    }
  }

  @columns[chosen].row = row
  @scale = pivot
}

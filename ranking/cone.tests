type Entry = Int where -2 <= it <= 2
type Count = Int where 0 <= it <= 5

fn vector(entries: [Int]) -> Vector { entries.map(entry => LogPolynomial(entry)) }

// The cone is spanned by cross products of its forms and axes, and the grid holds all of those.
test "the point makes the same forms positive as a search of a grid" (
  rows: [[Entry; 3]; 5],
  count: Count,
  is_fixed: [Bool; 3],
) {
  forms = rows[..count]
  reach = is_fixed.map(fixed => if fixed { 0 } else { 8 })

  var expected = List.filled(count, 0)
  for x in -reach[0]..=reach[0] {
    for y in -reach[1]..=reach[1] {
      for z in -reach[2]..=reach[2] {
        if forms.any(form => form[0] * x + form[1] * y + form[2] * z < 0) { continue }
        for at, form in forms {
          if form[0] * x + form[1] * y + form[2] * z > 0 { expected[at] = 1 }
        }
      }
    }
  }

  vectors = forms.map(form => vector([form[0], form[1], form[2]]))
  point = inner_point(vectors, is_fixed.map(fixed => not fixed))
  expect vectors.map(form => dot(form, point).sign()) == expected
  for axis, fixed in is_fixed { expect not fixed or point[axis].is_zero() }
}

test "a wedge with an irrational side is open only if its sides are in order" {
  below_log = [LogPolynomial.ln([(3, 1)]), LogPolynomial.ln([(2, -1)])]  // y <= log_2(3) x
  open = inner_point([below_log, vector([-1_584, 1_000]), vector([1, 0])], [true, true])
  shut = inner_point([below_log, vector([-1_585, 1_000]), vector([1, 0])], [true, true])
  expect open[0].sign() == 1 and shut[0].is_zero()
}

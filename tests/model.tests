// A slow model of Big-O, which shares nothing with the package. It makes each size a function of t,
// in every way from a list, and looks for one where a term leaves its rivals behind.

import random { Rng }

// The exponents of `2^x`, `x`, `log x` and `log log x`, for each size x.
pub type Term = List<[Int; 4]>

// An exponent is counted in 6,000ths. log_2(3) is rounded to 1.585, which changes the sign of no
// sum that has it fewer than 40 times, along with some sixths.
pub const one = 6_000
pub const log_of_three = 9_510

pub const names = ["a", "b", "c", "d", "e", "f"]

pub fn formula(term: Term) -> Text {
  List
    .filled_by(term.size, at => {
      (x, powers) = (names[at], term[at].map(written))
      "2^({powers[0]} {x}) {x}^{powers[1]} (log {x})^{powers[2]} (log log {x})^{powers[3]}"
    })
    .join(" ")
}

fn written(exponent: Int) -> Text {
  if exponent != 0 and exponent % log_of_three == 0 {
    "({exponent / log_of_three} log_2(3))"
  } else {
    "({exponent} / {one})"
  }
}

// The exponents to draw from, for each kind of factor. Any later kinds are left out.
pub type Pool = List<List<Int>>

// `reach` gives the largest multiple of the unit, for each kind of factor.
pub fn multiples(reach: [Int], unit: Int = one) -> Pool {
  reach.map(most => List.filled_by(2 * most + 1, at => (at - most) * unit))
}

pub fn random_term(edit rng: Rng, sizes: Size, pool: Pool) -> Term {
  var term = List.filled(sizes, [0; 4])
  for edit exponents in term {
    for kind, values in pool { exponents[kind] = values[rng.below(values.size)] }
  }

  term
}

// A scale is a product of powers of t, log t, log log t and so on. Its exponents, counted in
// quarters, are the digits of a number in base 100, so a larger number is a faster scale.
const places = [1_000_000_000_000, 10_000_000_000, 100_000_000, 1_000_000, 10_000, 100, 1]
const whole = 4

// A multiple of a scale, in the logarithm of one kind of factor. The weight is in quarters.
pub data Piece { kind: Int, scale: Int, weight: Int }

// A size x as a function of t. The pieces add up to x and its first three logarithms, apart from
// constants.
pub data Curve { order: (Int, Int, Int), pieces: List<Piece> }

// Returns `multiple * scale + shift * log(scale)`, or none if the scale doesn't grow.
fn curve(powers: [Int; 4], multiple: Int, shift: Int) -> Curve? {
  scale = List.filled_by(4, at => powers[at] * places[at]).sum()
  if scale <= 0 { return none }

  leading = try powers.find_where(power => power != 0)
  var pieces =
    List.filled_by(4, at => Piece { kind: 1, scale: whole * places[at + 1], weight: powers[at] })
  pieces.push(Piece { kind: 0, scale, weight: multiple })
  pieces.push(Piece { kind: 0, scale: whole * places[leading + 1], weight: shift })
  pieces.push(Piece { kind: 2, scale: whole * places[leading + 2], weight: whole })
  pieces.push(Piece { kind: 3, scale: whole * places[leading + 3], weight: whole })
  pieces.retain(piece => piece.weight != 0)
  Curve { order: (scale, multiple, shift), pieces }
}

// The values to try for each of a curve's numbers, in quarters.
pub data Family {
  t: List<Int> = [0, whole],
  log: List<Int> = [0],
  log_log: List<Int> = [0],
  log_log_log: List<Int> = [0],
  multiples: List<Int> = [whole],
  shifts: List<Int> = [0],
}

// Lists a constant, and every curve in the family.
pub fn Family.curves(self) -> List<Curve> {
  scales = @t.flat_map(a => {
    @log.flat_map(b => @log_log.flat_map(c => @log_log_log.map(d => [a, b, c, d])))
  })

  var all = List.filled(1, Curve { order: (0, 0, 0), pieces: [] })
  for powers in scales {
    for multiple in @multiples {
      all.append(@shifts.filter_map(shift => curve(powers, multiple, shift)))
    }
  }

  all
}

// Says that the sum of the `small` terms is within the sum of the `large` ones.
pub data Bound { small: List<Term>, large: List<Term> }

// Some constant makes a bound hold along the curves, unless a term leaves the whole sum behind.
pub fn Bound.holds(self, picks: [Int], choices: [Curve]) -> Bool {
  not @small.any(term => @large.all(rival => outgrows(term, rival, picks, choices)))
}

// In each of the `ordered` pairs, the first size never exceeds the second.
pub fn can_escape(
  term: Term,
  rivals: [Term],
  ordered: [(Int, Int)],
  choices: [Curve],
  bounds: [Bound] = [],
) -> Bool {
  var picks = List.filled(term.size, 0)
  loop {
    is_allowed = ordered.all(((a, b)) => choices[picks[a]].order <= choices[picks[b]].order)
    if is_allowed
        and rivals.all(rival => outgrows(term, rival, picks, choices))
        and bounds.all(bound => bound.holds(picks, choices)) {
      return true
    }

    next = picks.find_where(pick => pick < choices.size - 1) else return false
    picks[next] += 1
    for at in 0..next { picks[at] = 0 }
  }
}

// Finds the fastest scale that doesn't cancel in the logarithm of the ratio.
pub fn outgrows(term: Term, rival: Term, picks: [Int], choices: [Curve]) -> Bool {
  var ceiling = Int.max_value()
  loop {
    var fastest = 0, weight = 0
    for size, pick in picks {
      for piece in choices[pick].pieces {
        if piece.scale >= ceiling or piece.scale < fastest { continue }
        if piece.scale > fastest { weight = 0 }
        fastest = piece.scale
        weight += piece.weight * (term[size][piece.kind] - rival[size][piece.kind])
      }
    }

    if weight != 0 or fastest == 0 { return weight > 0 }
    ceiling = fastest
  }
}

// The coordinates in which the logarithm of a term is a linear form. escape.stet explains them.

import ../numbers/exponent
import ../numbers/log_polynomial { LogPolynomial }
import ../terms/term { Term }
import ./assumptions { Assumptions }
import ./cone { Vector }

// A size's axes are in a row, one for each level from the first that matters to the last. The
// search only has to order those that have a logarithm, so a size with one level costs it little.
pub type Axes { pub readonly all: List<Axis> }

pub data Axis { size: Text, level: Size }

// The challenger's sizes come first, since their order is the likeliest to settle the search.
pub fn Axes.new(challenger: Term, ratios: [Term], given: Assumptions) -> Axes {
  var spans = Map<Text, Span>()
  for ratio in ratios {
    for (size, growth) in ratio.rates {
      for level, power in growth.exponents {
        if not power.is_zero() { spans.get_or_insert(size, Span(level)).cover(level) }
      }
    }
  }

  // If m <= n, it's enough that m's first axis is at most n's plus a constant. Lowering m to n then
  // changes no term by more than a constant factor.
  for (smaller, first) in spans.map((size, span) => (size, span.first)) {
    for larger, edit span in spans {
      if given.is_at_most(smaller, larger) { span.cover(first) }
    }
  }

  var all = List<Axis>()
  for size in spans.keys().sorted_by(size => not challenger.has(size)) {
    for level in spans[size].first..=spans[size].last { all.push(Axis { size, level }) }
  }

  Axes { all }
}

type Span { first: Size, last: Size }

fn Span.new(level: Size) -> Span { Span { first: level, last: level } }

fn Span.cover(edit self, level: Size) {
  @first = min(@first, level)
  @last = max(@last, level)
}

pub fn Axes.count(self) -> Size { @all.size }

pub fn Axes.unit(self, axis: Int) -> Vector {
  List.filled_by(@count(), other => LogPolynomial(if other == axis { 1 } else { 0 }))
}

pub fn Axes.difference(self, larger: Int, smaller: Int) -> Vector {
  var form = @unit(larger)
  form[smaller] = LogPolynomial(-1)
  form
}

// Returns a positive multiple of a term's logarithm.
pub fn Axes.log_form(self, ratio: Term) -> Vector {
  exponent.clear_denominators(@all.map(axis => ratio.rate_of(axis.size).at(axis.level)))
}

// Returns whether the next axis is this one's logarithm.
pub fn Axes.has_log(self, axis: Int) -> Bool {
  @all.get(axis + 1) is some(next) and next.size == @all[axis].size
}

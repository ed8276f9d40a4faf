// What's known about the sizes: that some never exceed others, and that some costs are within
// others.

import ../growth { Cost }
import ../terms/names { Name }
import ../terms/term { Term }

// `ceilings` maps a size to all those that it never exceeds, directly or through others.
pub type Assumptions { ceilings: Map<Text, Set<Text>>, bounds: Set<Bound> }

// Says that a term is within a sum. It holds the term divided by each of the sum's terms, and those
// ratios never all go to infinity together.
pub data Bound { ratios: List<Term> }

// Assumes nothing.
pub fn Assumptions.new() -> Assumptions {
  claim every a: Text {
    every b: Text { result.is_at_most(a, b) == (a == b) }
  }

  Assumptions { ceilings: Map(), bounds: Set() }
}

// Returns these assumptions, with one more: that `smaller` never exceeds `larger`.
pub fn Assumptions.and_at_most(take self, smaller: Name, larger: Name) -> Assumptions {
  // What follows now is what did before, and each chain through the new assumption.
  claim every a: Text {
    every b: Text {
      result.is_at_most(a, b)
        == (@is_at_most(a, b) or (@is_at_most(a, smaller) and @is_at_most(larger, b)))
    }
  }

  var gained = Set.of([Text(larger)])
  if @ceilings.get(larger) is some(above) { gained.add_all(above) }

  @ceilings.get_or_insert(smaller, Set()).add_all(gained)
  spec before = @ceilings
  prove every b: Text { gained.has(b) == (old self).is_at_most(larger, b) }
  prove every a: Text {
    every b: Text {
      lists(before, a, b) == (lists(old @ceilings, a, b) or (a == smaller and gained.has(b)))
    }
  }

  for _, edit above in @ceilings {
    invariant every a: Text {
      every b: Text {
        lists(@ceilings, a, b)
          == (lists(before, a, b)
            or (not _rest.has(a) and lists(before, a, smaller) and gained.has(b)))
      }
    }

    if above.has(smaller) { above.add_all(gained) }
  }

  self
}

spec fn lists(ceilings: Map<Text, Set<Text>>, smaller: Text, larger: Text) -> Bool {
  ceilings.get(smaller) is some(above) and above.has(larger)
}

// Returns these assumptions, with one more: that `small` is O(`large`).
pub fn Assumptions.and_within(take self, small: Cost, large: Cost) -> Assumptions {
  for product in small.terms {
    @bounds.put(Bound { ratios: large.terms.map(rival => product.over(rival)) })
  }

  self
}

pub fn Assumptions.is_empty(self) -> Bool { @ceilings.is_empty() and @bounds.is_empty() }

internal fn Assumptions.all_bounds(self) -> List<Bound> { @bounds.keys() }

// Returns whether it follows that `smaller` never exceeds `larger`.
pub fn Assumptions.is_at_most(self, smaller: Str, larger: Str) -> Bool {
  smaller == larger or (@ceilings.get(smaller) is some(above) and above.has(larger))
}

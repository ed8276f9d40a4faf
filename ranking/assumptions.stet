// What's known about the sizes: that some never exceed others, and that some costs are within
// others.

import ../growth { Cost }
import ../terms/names { Name }
import ../terms/term { Term }

// `ceilings` maps a size to all those that it never exceeds, directly or through others.
// `floors` maps a size to those that were directly said never to exceed it.
// `bounds` maps a size to those that it could break by growing.
// `held_back` has each size that could break a bound, or that has a ceiling which could. A call
// needn't look through the ceilings of any other.
pub type Assumptions {
  ceilings: Map<Text, Set<Text>>,
  floors: Map<Text, Set<Text>>,
  bounds: Map<Text, Set<Bound>>,
  held_back: Set<Text>,
}

// Says that a term is within a sum. It holds the term divided by each of the sum's terms, and those
// ratios never all go to infinity together.
pub data Bound { ratios: List<Term> }

fn Bound.new(product: Term, large: Cost) -> Bound {
  Bound { ratios: large.terms.map(rival => product.over(rival)) }
}

// Assumes nothing.
pub fn Assumptions.new() -> Assumptions {
  claim every a: Text {
    every b: Text { result.is_at_most(a, b) == (a == b) }
  }

  claim result.has_no_bounds()

  Assumptions { ceilings: Map(), floors: Map(), bounds: Map(), held_back: Set() }
}

// Returns these assumptions, with one more: that `smaller` never exceeds `larger`.
pub fn Assumptions.and_at_most(take self, smaller: Name, larger: Name) -> Assumptions {
  // What follows now is what did before, and each chain through the new assumption.
  claim every a: Text {
    every b: Text {
      result.is_at_most(a, b)
        == (@is_at_most(a, b) or (@is_at_most(a, smaller) and @is_at_most(larger, b)))
    }
  }

  claim identical(result.bounds, @bounds)

  var gained = Set.of([Text(larger)])
  if @ceilings.get(larger) is some(above) { gained.add_all(above) }

  @ceilings.get_or_insert(smaller, Set()).add_all(gained)
  spec before = @ceilings
  prove every b: Text { gained.has(b) == (old self).is_at_most(larger, b) }
  prove every a: Text {
    every b: Text {
      has_ceiling(before, a, b)
        == (has_ceiling(old @ceilings, a, b) or (a == smaller and gained.has(b)))
    }
  }

  for _, edit above in @ceilings {
    invariant every a: Text {
      every b: Text {
        has_ceiling(@ceilings, a, b)
          == (has_ceiling(before, a, b)
            or (not _rest.has(a) and has_ceiling(before, a, smaller) and gained.has(b)))
      }
    }

    if above.has(smaller) { above.add_all(gained) }
  }

  @floors.get_or_insert(larger, Set()).add(smaller)
  if @held_back.has(larger) { @hold_back(smaller) }
  self
}

spec fn has_ceiling(ceilings: Map<Text, Set<Text>>, smaller: Text, larger: Text) -> Bool {
  ceilings.get(smaller) is some(above) and above.has(larger)
}

// Returns these assumptions, with one more: that `small` is O(`large`).
pub fn Assumptions.and_within(take self, small: Cost, large: Cost) -> Assumptions {
  // A bound never makes the order of two sizes exact, and none that was stated is lost.
  claim identical(result.ceilings, @ceilings)
  claim every size: Text {
    every bound: Bound {
      if has_bound(@bounds, size, bound) { has_bound(result.bounds, size, bound) }
    }
  }

  // Each new one is a term of `small`, over the terms of `large`.
  claim every size: Text {
    every bound: Bound {
      if has_bound(result.bounds, size, bound) and not has_bound(@bounds, size, bound) {
        any product in small.terms { bound == Bound(product, large) }
      }
    }
  }

  for product in small.terms {
    bound = Bound(product, large)
    for size in sizes_with_sign(bound.ratios, 1) {
      @bounds.get_or_insert(size, Set()).add(bound)
      @hold_back(size)
    }
  }

  self
}

// Marks a size as held back, and all those that never exceed it.
fn Assumptions.hold_back(edit self, size: Str) {
  // A Set keeps the order of its additions, so what's past `visited` is a queue that no size joins
  // twice. It starts after the sizes that were marked before, since their floors are marked too.
  var visited = @held_back.size
  @held_back.add(size)
  while visited < @held_back.size {
    if @floors.get(@held_back.key_at(visited)) is some(below) { @held_back.add_all(below) }
    visited += 1
  }
}

spec fn has_bound(bounds: Map<Text, Set<Bound>>, size: Text, bound: Bound) -> Bool {
  bounds.get(size) is some(listed) and listed.has(bound)
}

pub spec fn Assumptions.has_no_bounds(self) -> Bool { @bounds.is_empty() }

pub fn Assumptions.is_empty(self) -> Bool { @ceilings.is_empty() and @bounds.is_empty() }

internal fn Assumptions.has_order(self) -> Bool { not @ceilings.is_empty() }

// Returns false if no bound can bear on how the term's sizes grow. It's quicker than `bounds_on`.
internal fn Assumptions.may_bound(self, product: Term) -> Bool {
  not @bounds.is_empty() and product.rates.any(entry => @held_back.has(entry.0))
}

// Returns the bounds that could keep the ratios from all going to infinity, without looking at the
// rest.
//
// A size is *needed* if it raises one of these ratios, lowers a ratio of a bound that's returned,
// or is a ceiling of one that's needed. Any other size may as well be 1. That meets each bound
// that's left out, since it has a ratio which no needed size raises.
internal fn Assumptions.bounds_on(self, ratios: [Term]) -> List<Bound> {
  claim every bound in result {
    any size: Text { has_bound(@bounds, size, bound) }
  }

  if @bounds.is_empty() { return [] }

  // `needed` is its own queue, as `held_back` is in `hold_back`. A bound that's passed over is
  // tried again for each later size that raises it.
  var needed = Set<Text>(), found = Set<Bound>(), visited = 0
  @add_with_ceilings(edit needed, sizes_with_sign(ratios, 1))
  while visited < needed.size {
    candidates = @bounds.get(needed.key_at(visited))
    visited += 1
    for bound in candidates else continue {
      if bound.ratios.all(ratio => is_raised(ratio, needed)) and found.add(bound) {
        @add_with_ceilings(edit needed, sizes_with_sign(bound.ratios, -1))
      }
    }
  }

  found.into_list()
}

fn Assumptions.add_with_ceilings(self, edit needed: Set<Text>, sizes: Set<Text>) {
  for size in sizes {
    if not @held_back.has(size) { continue }  // Neither it nor its ceilings lead to a bound.
    if needed.add(size) and @ceilings.get(size) is some(above) { needed.add_all(above) }
  }
}

// Returns the sizes that raise any of the ratios, if the sign is 1, or that lower any, if it's -1.
fn sizes_with_sign(ratios: [Term], sign: Int) -> Set<Text> {
  var sizes = Set<Text>()
  for ratio in ratios {
    for (size, growth) in ratio.rates {
      if growth.sign() == sign { sizes.add(size) }
    }
  }

  sizes
}

fn is_raised(ratio: Term, sizes: Set<Text>) -> Bool {
  ratio.rates.any(((size, growth)) => sizes.has(size) and growth.sign() > 0)
}

// Returns whether it follows that `smaller` never exceeds `larger`.
pub fn Assumptions.is_at_most(self, smaller: Str, larger: Str) -> Bool {
  smaller == larger or (@ceilings.get(smaller) is some(above) and above.has(larger))
}

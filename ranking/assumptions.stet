// What's known about the order of the sizes.

import ../terms/names { Name }

// `ceilings` maps a size to all those that it never exceeds, directly or through others.
pub type Assumptions { ceilings: Map<Text, Set<Text>> }

// Assumes nothing.
pub fn Assumptions.new() -> Assumptions { Assumptions { ceilings: Map() } }

// Returns these assumptions, with one more: that `smaller` never exceeds `larger`.
pub fn Assumptions.and_at_most(take self, smaller: Name, larger: Name) -> Assumptions {
  var gained = Set.of([Text(larger)])
  if @ceilings.get(larger) is some(above) { gained.add_all(above) }

  @ceilings.get_or_insert(smaller, Set()).add_all(gained)
  for _, edit above in @ceilings {
    if above.has(smaller) { above.add_all(gained) }
  }

  self
}

pub fn Assumptions.is_empty(self) -> Bool { @ceilings.is_empty() }

// Returns whether it follows that `smaller` never exceeds `larger`.
pub fn Assumptions.is_at_most(self, smaller: Str, larger: Str) -> Bool {
  smaller == larger or (@ceilings.get(smaller) is some(above) and above.has(larger))
}

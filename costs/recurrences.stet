// Solves divide-and-conquer recurrences.

part of growth

// `T(n) = parts * T(part_size * n) + work`, where n is `size` and T(1) is `base_case`. Other sizes
// are the same in every part.
pub data Recurrence {
  size: Name,
  parts: Positive,
  part_size: Fraction,
  work: Cost,
  base_case: Cost = constant(),
}

// The assumptions are about the whole problem, and needn't hold for its parts.
pub fn Recurrence.solve(self, given: Assumptions = Assumptions()) -> Cost fails Refusal {
  if @part_size.numerator >= @part_size.denominator { fail :parts_not_smaller }
  if @base_case.terms.any(product => product.has(@size)) { fail :size_in_base_case }

  shrinkage = Fraction(@part_size.denominator, @part_size.numerator)
  leaves = single(factor(@size, power_level, Exponent.log(shrinkage, Fraction(@parts))))

  // There are leaves(n) / leaves(i) parts of size i. Summing their work over the levels of the tree
  // gives the three cases of the master theorem, and the gaps between them.
  work_per_leaf = @work.over(leaves).map_rates(@size, growth => growth.summed_by_doubling())
  work_per_leaf.plus(@base_case).times(leaves).simplified(given)
}

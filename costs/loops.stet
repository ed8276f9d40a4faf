// Sums a cost over a loop.

part of growth

// Sums this cost for `index` = 1, 2, 3 and so on up to `last`. The assumptions are about the sizes
// in the result.
pub fn Cost.sum_over(self, index: Name, last: Amount, given: Assumptions = Assumptions()) -> Cost
    fails Refusal {
  claim if is_about_constant(last, given) { succeeds }

  @map_rates(index, growth => growth.summed()).substitute(index, last, given)
}

// Sums this cost for `index` = 1, 2, 4 and so on up to `last`. A loop that halves its index, or
// uses another constant factor, has the same sum.
pub fn Cost.sum_over_doubling(
  self,
  index: Name,
  last: Amount,
  given: Assumptions = Assumptions(),
) -> Cost fails Refusal {
  claim if is_about_constant(last, given) { succeeds }

  // The final index is only within a constant factor of `last`.
  sum = @map_rates(index, growth => growth.summed_by_doubling())
  sum.substitute(index, :about(last.order()), given)
}

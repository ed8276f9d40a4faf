// Sums a cost over a loop.

part of growth

// Sums this cost for `index` = 1, 2, 3 and so on up to `last`. The assumptions are about the sizes
// in the result.
pub fn Cost.sum_over(self, index: Name, last: Amount, given: Assumptions = Assumptions()) -> Cost
    fails Refusal {
  @summed(index).substitute(index, last, given)
}

// Sums this cost for `index` = 1, 2, 4 and so on up to `last`. A loop that halves its index, or
// uses another constant factor, has the same sum.
pub fn Cost.sum_over_doubling(
  self,
  index: Name,
  last: Amount,
  given: Assumptions = Assumptions(),
) -> Cost fails Refusal {
  // Each index i stands for the i numbers up to the next. The final one is only about `last`.
  @over(size(index)).sum_over(index, :about(last.order()), given)
}

// Returns the sum from 1 up to a size, in terms of that size.
fn Cost.summed(self, index: Str) -> Cost {
  sums = @terms.map(product => {
    product.without(index).times(Term.single(index, product.rate_of(index).summed()))
  })

  total(Set.of(sums))
}

// Laws that relate several calls.

part of growth

pub proof fn adding_to_itself_changes_nothing(cost: Cost) {
  claim if cost.plus(cost) returns sum { sum == cost }
}

pub proof fn addition_commutes(a: Cost, b: Cost) {
  claim if a.plus(b) returns left {
    if b.plus(a) returns right { left == right }
  }
}

pub proof fn equal_costs_rank_the_same(a: Cost, b: Cost, given: Assumptions) {
  require a == b

  claim if a.compare(b, given) returns ranking { ranking == :same }
}

// Whatever is dropped, the answer is never ranked below what it stands for.
pub proof fn a_sum_bounds_its_parts(a: Cost, b: Cost) {
  claim if a.plus(b) returns sum {
    if a.is_within(sum) returns is_bounded { is_bounded }
  }

  claim if a.plus(b) returns sum {
    if b.is_within(sum) returns is_bounded { is_bounded }
  }
}

pub proof fn simplifying_keeps_the_rank(cost: Cost, given: Assumptions) {
  claim if cost.simplified(given) returns simpler {
    if simpler.compare(cost, given) returns ranking { ranking == :same }
  }
}

// Stating a bound never makes one size count as never exceeding another.
pub proof fn a_bound_is_not_exact(given: Assumptions, small: Cost, large: Cost, a: Text, b: Text) {
  claim if given.and_within(small, large) returns more {
    more.is_at_most(a, b) == given.is_at_most(a, b)
  }
}

spec fn has_fractional_exponents(cost: Cost) -> Bool {
  every product in cost.terms { has_fractions_only(product) }
}

// A cost is within a single term just when none of its terms is the faster in any size.
pub proof fn one_term_bounds_by_exponents(cost: Cost, bound: Cost) {
  require has_fractional_exponents(cost), has_fractional_exponents(bound), bound.terms.size == 1

  claim if cost.is_within(bound) returns is_bounded {
    every large in bound.terms {
      is_bounded == every small in cost.terms { never_outgrows(small, large) }
    }
  }

  order.never_outgrows_itself(bound.terms.key_at(0))
}

pub proof fn equal_costs_print_alike(a: Cost, b: Cost) {
  require a == b

  claim if a.text() returns left {
    if b.text() returns right { left == right }
  }

  printing.equal_sets_print_alike(a.terms, b.terms)
}

pub proof fn equal_costs_have_equal_sums(a: Cost, b: Cost, other: Cost) {
  require a == b

  claim if a.plus(other) returns left {
    if b.plus(other) returns right { left == right }
  }

  prove every product: Term {
    belongs_in_sum(product, a, other) == belongs_in_sum(product, b, other)
  }
}

// With the laws above, this lets a sum be regrouped and reordered in any way.
pub proof fn addition_associates(a: Cost, b: Cost, c: Cost) {
  require have_reduced_fractions(a.terms)
  require have_reduced_fractions(b.terms)
  require have_reduced_fractions(c.terms)

  claim if a.plus(b) returns first
      and first.plus(c) returns left
      and b.plus(c) returns last
      and a.plus(last) returns right {
    left == right
  }

  if a.plus(b) returns first
      and first.plus(c) returns left
      and b.plus(c) returns last
      and a.plus(last) returns right {
    fastest.early_drops_are_harmless(a.terms, b.terms, c.terms, first.terms, left.terms)
    fastest.early_drops_are_harmless(b.terms, c.terms, a.terms, last.terms, right.terms)
  }
}

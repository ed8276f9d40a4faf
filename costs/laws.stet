// Laws that relate several calls.

part of growth

pub proof fn adding_to_itself_changes_nothing(cost: Cost) {
  claim if cost.plus(cost) returns sum { sum == cost }
}

pub proof fn addition_commutes(a: Cost, b: Cost) {
  claim if a.plus(b) returns left {
    if b.plus(a) returns right { left == right }
  }
}

pub proof fn equal_costs_rank_the_same(a: Cost, b: Cost, given: Assumptions) {
  require a == b

  claim if a.compare(b, given) returns ranking { ranking == :same }
}

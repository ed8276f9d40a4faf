// Builds costs from terms, for the rest of the module.

part of growth

fn factor(name: Str, level: Size, power: Exponent) -> Term {
  Term.single(name, Rate.single(level, power))
}

fn single(only: Term) -> Cost { Cost { terms: Set.of([only]) } }

fn total(terms: Set<Term>) -> Cost { Cost { terms: survivors(terms, Assumptions()) } }

// Changes how each term grows with one size.
fn Cost.map_rates(self, name: Str, change: fn(Rate) -> Rate) -> Cost {
  changed = @terms.map(product => {
    product.without(name).times(Term.single(name, change(product.rate_of(name))))
  })

  total(Set.of(changed))
}

// Says, for claims, which terms of a sum have to stay, and shows that it doesn't matter when the
// others are dropped.

import ./order { has_reduced_fractions, never_outgrows }
import ./term { Term }

pub spec fn have_reduced_fractions(terms: Set<Term>) -> Bool {
  every product in terms { has_reduced_fractions(product) }
}

pub spec fn is_unbeaten(product: Term, rivals: Set<Term>) -> Bool {
  every rival in rivals { rival == product or not never_outgrows(product, rival) }
}

pub spec fn is_covered(product: Term, kept: Set<Term>) -> Bool {
  kept.has(product) or any large in kept { never_outgrows(product, large) }
}

pub spec fn are_covered(terms: Set<Term>, kept: Set<Term>) -> Bool {
  every product in terms { is_covered(product, kept) }
}

// A sum has just the terms that no other is as fast as, and they bound all the rest.
pub spec fn is_sum(sum: Set<Term>, a: Set<Term>, b: Set<Term>) -> Bool {
  are_covered(a, sum) and are_covered(b, sum) and every product: Term {
    sum.has(product)
      == ((a.has(product) or b.has(product))
        and is_unbeaten(product, a)
        and is_unbeaten(product, b))
  }
}

pub proof fn early_drops_are_harmless(
  a: Set<Term>,
  b: Set<Term>,
  c: Set<Term>,
  partial: Set<Term>,
  sum: Set<Term>,
) {
  require have_reduced_fractions(a), have_reduced_fractions(b), have_reduced_fractions(c)
  require is_sum(partial, a, b), is_sum(sum, partial, c)

  claim every product: Term {
    sum.has(product)
      == ((a.has(product) or b.has(product) or c.has(product))
        and is_unbeaten(product, a)
        and is_unbeaten(product, b)
        and is_unbeaten(product, c))
  }

  prove every product in sum { is_unbeaten(product, a) and is_unbeaten(product, b) } by {
    // A dropped rival left behind one that's at least as fast.
    stays_unbeaten(product, a, partial)

    // The same goes for the second part.
    stays_unbeaten(product, b, partial)
  }
}

proof fn stays_unbeaten(product: Term, terms: Set<Term>, kept: Set<Term>) {
  require has_reduced_fractions(product), have_reduced_fractions(terms)
  require are_covered(terms, kept), is_unbeaten(product, kept)

  claim every rival in terms { rival == product or not never_outgrows(product, rival) } by {
    if never_outgrows(product, rival)
        and kept.keys().first_where(large => never_outgrows(rival, large)) is some(large) {
      order.bounds_chain(product, rival, large)
      order.equally_fast_terms_are_equal(product, rival)
    }
  }
}

// Drops the terms of a sum that others make redundant.

import ../terms/fastest { are_covered, have_reduced_fractions, is_covered, is_unbeaten }
import ../terms/order { has_reduced_fractions, never_outgrows }
import ../terms/term { Term }
import ./assumptions { Assumptions }
import ./escape

// This is the only place where terms are dropped.
pub fn survivors(terms: Set<Term>, given: Assumptions) -> Set<Term> {
  claim every kept in result { terms.has(kept) }
  claim every kept in result {
    every other in terms { not displaces(other, kept, given) }
  }

  claim every loser in terms {
    result.has(loser) or any winner in result { displaces(winner, loser, given) }
  }

  claim accounts_for(result, terms, given)

  spec is_plain = given.is_empty() and have_reduced_fractions(terms)
  claim if is_plain { are_covered(terms, result) }
  claim if is_plain {
    every product in terms { result.has(product) == is_unbeaten(product, terms) }
  }

  var kept = Set<Term>(), defeats = List<(read Term, read Term)>()
  for product in terms {
    invariant every (winner, loser) in defeats { displaces(winner, loser, given) }
    invariant if is_plain {
      every stayer in kept { is_unbeaten(stayer, terms) }
    }

    invariant if is_plain {
      every (winner, loser) in defeats { terms.has(loser) and never_outgrows(loser, winner) }
    }

    invariant every loser in terms {
      _rest.has(loser) or kept.has(loser) or any defeat in defeats { defeat.1 == loser }
    }

    match find_winner(terms, product, given) {
      some(winner) => defeats.push((winner, product))
      none => kept.put(product)
    }
  }

  // A slip in the order of terms could have some drop each other, and leave none to bound them.
  for at, (winner, loser) in defeats {
    invariant every defeat in defeats[..at] {
      any rival in kept { displaces(rival, defeat.1, given) }
    }

    invariant if is_plain {
      every defeat in defeats[..at] { is_covered(defeat.1, kept) }
    }

    if not kept.has(winner) and find_winner(kept, loser, given) is none {
      panic("a term was dropped, but none that's kept bounds it")
    }
  }

  kept
}

fn find_winner(rivals: Set<Term>, loser: Term, given: Assumptions) -> read Term? {
  claim if result is some(winner) { rivals.has(winner) and displaces(winner, loser, given) }
  claim if result is none {
    every rival in rivals { not displaces(rival, loser, given) }
  }

  claim if given.is_empty() and have_reduced_fractions(rivals) and has_reduced_fractions(loser) {
    match result {
      some(winner) => never_outgrows(loser, winner)
      none => is_unbeaten(loser, rivals)
    }
  }

  for rival in rivals {
    if displaces(rival, loser, given) { return rival }
  }

  none
}

// Says that a term was dropped only when one that's kept grows at least as fast.
pub spec fn accounts_for(kept: Set<Term>, terms: Set<Term>, given: Assumptions) -> Bool {
  every small in terms {
    kept.has(small) or any large in kept { escape.is_within(small, large, given) }
  }
}

// Under assumptions, different terms can grow equally fast, and one has to stay.
pub fn displaces(winner: Term, loser: Term, given: Assumptions) -> Bool {
  claim if given.is_empty() and has_reduced_fractions(winner) and has_reduced_fractions(loser) {
    result == (winner != loser and never_outgrows(loser, winner))
  } by {
    if never_outgrows(loser, winner) and never_outgrows(winner, loser) {
      order.equally_fast_terms_are_equal(winner, loser)
    }
  }

  winner != loser
    and escape.is_within(loser, winner, given)
    and (not escape.is_within(winner, loser, given) or winner.comes_before(loser))
}

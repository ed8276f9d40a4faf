// Sums that list only their nonzero parts, such as the terms of a polynomial.

// Says that the keys are in order, and that none is repeated.
pub spec fn has_rising_keys<K: Ordered + Exact, V: Exact>(parts: [(K, V)]) -> Bool {
  every later in 0..parts.size {
    every earlier in 0..later { parts[earlier].0 < parts[later].0 }
  }
}

// Sorts the parts by key, adds up those that share one, and leaves out any that come to zero.
// Equal sums then have equal lists.
pub fn collect<K: Ordered + Copy + Owned, V: Copy + Owned>(
  take parts: List<(K, V)>,
  add: fn(V, V) -> V,
  is_zero: fn(V) -> Bool,
) -> List<(K, V)> {
  claim has_rising_keys(result)
  claim every total in result { not is_zero(total.1) }
  claim every total in result {
    any part in parts { part.0 == total.0 }
  }

  proof keys_can_be_sorted(parts)
  parts.sort_with((a, b) => a.0 < b.0)
  proof keys_can_be_sorted(parts)
  spec sorted = parts

  var totals = List<(K, V)>()
  for at, (key, value) in take parts {
    invariant has_rising_keys(totals)
    invariant every total in totals {
      any part in sorted[..at] { part.0 == total.0 }
    }

    invariant if totals.last() is some(total) { at > 0 and total.0 == sorted[at - 1].0 }

    last = totals.size - 1
    if last >= 0 and totals[last].0 == key {
      totals[last].1 = add(totals[last].1, value)
    } else {
      totals.push((key, value))
    }
  }

  totals.retain(total => not is_zero(total.1))
  totals
}

// Keys that are lists need this, since their order takes an induction.
proof fn keys_can_be_sorted<K: Ordered + Exact, V: Exact>(parts: [(K, V)]) {
  claim every a in parts {
    every b in parts { (a.0 < b.0) == (a.0 != b.0 and not (b.0 < a.0)) }
  }

  claim every a in parts {
    every b in parts {
      every c in parts { not (a.0 < c.0) or a.0 < b.0 or b.0 < c.0 }
    }
  }
}

test "like parts are added, and zeros are left out" {
  parts: List<(Int, Int)> = [(3, 1), (2, 5), (1, 4), (3, 2), (2, -5)]
  expect collect(parts, (a, b) => a + b, value => value == 0) == [(1, 4), (3, 3)]
}

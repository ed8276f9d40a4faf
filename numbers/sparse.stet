// Sums that list only their nonzero parts, such as the terms of a polynomial.

// Sorts the parts by key, adds up those that share one, and leaves out any that come to zero.
// Equal sums then have equal lists.
pub fn collect<K: Ordered + Copy + Owned, V: Copy + Owned>(
  take parts: List<(K, V)>,
  add: fn(V, V) -> V,
  is_zero: fn(V) -> Bool,
) -> List<(K, V)> {
  parts.sort_with((a, b) => a.0 < b.0)

  var totals = List<(K, V)>()
  for (key, value) in take parts {
    last = totals.size - 1
    if last >= 0 and totals[last].0 == key {
      totals[last].1 = add(totals[last].1, value)
    } else {
      totals.push((key, value))
    }
  }

  totals.retain(total => not is_zero(total.1))
  totals
}

test "like parts are added, and zeros are left out" {
  parts: List<(Int, Int)> = [(3, 1), (2, 5), (1, 4), (3, 2), (2, -5)]
  expect collect(parts, (a, b) => a + b, value => value == 0) == [(1, 4), (3, 3)]
}

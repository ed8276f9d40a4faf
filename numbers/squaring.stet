// Whole powers of anything that can be multiplied.

// Returns `one` multiplied `count` times by `base`, in about log(count) steps.
pub fn power<T: Copy + Owned>(base: T, count: Int, take one: T, times: fn(T, T) -> T) -> T {
  var product = one, square = copy base, rest = count
  while rest > 0 {
    if rest % 2 == 1 { product = times(product, square) }
    rest /= 2
    if rest > 0 { square = times(square, square) }
  }

  product
}

test "a power is a repeated product" {
  count = each(0..=20)
  expect power(3, count, 1, (a, b) => a * b) == 3.pow(count)
}

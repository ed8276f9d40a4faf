# Notes

## Rules that must always hold
These hold under assumptions of either kind too.

1. A term is dropped only when another provably grows at least as fast.
2. Adding a cost to itself changes nothing.
3. The order of addition never affects the printed form.
4. Costs that can't be ranked are never reported as equal.
5. A cost is said to be within another, or to grow faster, only if that's so, however close the two are. That goes for all sizes that meet the assumptions, whatever the constants in the bounds are. A count with a minus sign stands for its order once all its sizes are large, and this rule is about that cost.
6. A substitution, a loop's sum or a recurrence's solution is right to within a constant factor, from above and below, or else it's refused. Where a recurrence's split size is 1, its solution only has to be an upper bound.
7. If the assumptions make a cost O(1), no substitution or loop refuses it as an amount. Whether an amount may go into an exponential depends on what follows from them, and not on which kind they are.
8. Stating assumptions in another order, repeating one, or adding a bound that already follows never changes an answer or a printed form. Whatever is added, a cost that was within another still is.
9. Every printed cost within the parser's limits reads back as the same cost. Past them it's refused, and never read as another cost.
10. This notation could pass for a size, and is never taken for one, wherever it stands:
    - A logarithm whose base is a one-letter size is read as that logarithm, or refused.
    - A word that's nothing but two or more of `log`, `lg` and `ln`, such as `loglog`, is refused, and is never a name.
    - A number is refused if it's followed at once by `e` or `E` and then a digit, or a sign and a digit. Digits in a name aren't a number.
    - The word `O` before spaces and an opening parenthesis is refused, unless those parentheses wrap the whole formula or a `^` follows them. Only with the `^`, which may come after spaces, is that `O` a size.
    - The loose marks U+02C6 to U+02CF are refused, and no name has one.
11. A logarithm in text whose argument mentions a size and is O(1) is never read as a cost.

## Other rules
- Bounds that no chain of assumptions connects with the costs in hand mustn't make a call much slower.
- No call drops a term that only several others together bound. So `m^2 + m n + n^2` keeps `m n`.
- One cost grows slower than another if it's O(the other) and not the reverse. So given `m <= n`, `m` grows slower than `n`, though they may be equal.
- There's no zero cost, and no call subtracts costs. A cost may shrink, as `1 / n` does.
- A subtracted term is judged with the whole count multiplied out, so `n^2 + (1 - n)` is read. Rules 1 and 5 outrank leaving a term out.
- Terms are printed fastest first, as if all sizes were equal. A tie goes to the term that's faster in the first size by name. That also says which is kept if assumptions make two grow equally fast.
- An amount is rounded up to 1, so a loop up to `n / p` costs `n / p + 1` unless it follows from the assumptions that `p` is within `n`.
- An amount that's O(1) under the assumptions is written into the result as any other is, and is taken as 1 if that would be refused. An exponential of an `:about` amount becomes 1 by itself. So given that `E` and `V` are within each other, about `E / V` for `x` makes `V x` and `V x 2^x` into `E`, and `V x log x` into `V`.
- A fractional power of a sum is taken term by term, so `sqrt(m + n)` is `sqrt(m) + sqrt(n)`. So is a whole power that's too large for an Int.
- A recurrence splits one size. The others are the same in every part, and its base case can't mention the one that's split.

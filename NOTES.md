# Notes

## Rules that must always hold
These hold under assumptions of either kind too.

1. A term is dropped only when another provably grows at least as fast.
2. Adding a cost to itself changes nothing.
3. The order of addition never affects the printed form.
4. Costs that can't be ranked are never reported as equal.
5. A cost is said to be within another, or to grow faster, only if that's so, however close the two are. That goes for all sizes that meet the assumptions, whatever the constants in the bounds are. A count with a minus sign stands for its order once all its sizes are large, and this rule is about that cost.
6. A substitution, a loop's sum or a recurrence's solution is right to within a constant factor, from above and below, or else it's refused. Where a recurrence's split size is 1, its solution only has to be an upper bound.
7. If the assumptions make a cost O(1), no substitution or loop refuses it as an amount. Whether an amount may go into an exponential depends on what follows from them, and not on which kind they are.
8. Stating assumptions in another order, repeating one, or adding a bound that already follows never changes an answer or a printed form. Whatever is added, a cost that was within another still is.
9. Every printed cost within the parser's limits reads back as the same cost. Past them it's refused, and never read as another cost.
10. This notation could pass for a size, and is never taken for one, wherever it stands:
    - A logarithm whose base is a one-letter size is read as that logarithm, or refused.
    - A word that's nothing but two or more of `log`, `lg` and `ln`, such as `loglog`, is refused, and is never a name.
    - A number is refused if it's followed at once by `e` or `E` and then a digit, or a sign and a digit. Digits in a name aren't a number.
    - The word `O` before spaces and an opening parenthesis is refused, unless those parentheses wrap the whole formula or a `^` follows them. Only with the `^`, which may come after spaces, is that `O` a size.
    - The loose marks U+02C6 to U+02CF are refused, and no name has one.
11. A logarithm in text whose argument mentions a size and is O(1) is never read as a cost.

## Other rules
- `f` is O(`g`) if one constant times `g` bounds `f` for all sizes of 1 or more that meet the stated assumptions. Sizes vary independently, and a logarithm is never less than 1.
- An assumption is either that one size never exceeds another, which is exact, or a *bound*: that one cost is within another, up to a constant factor that nobody knows. So "`m` is within `n`" doesn't put `2^m` within `2^n`.
- If `f` is O(`g`) under the assumptions, the package says so, even if that follows through sizes that neither cost mentions.
- No set of bounds is refused. They may force a size to stay below a constant, as "`n^2` is within `n`" does.
- Bounds that no chain of assumptions connects with the costs in hand mustn't make a call much slower.
- Assumptions are about the sizes in a result. They needn't hold for a loop's early steps or a recurrence's parts.
- A term isn't dropped when only several others together bound it. So `m^2 + m n + n^2` keeps `m n`, though it's ranked the same as `m^2 + n^2`.
- One cost grows slower than another if it's O(the other) and not the reverse. So given `m <= n`, `m` grows slower than `n`, though they may be equal.
- A comparison never gives up. It runs until it has an answer, however long that takes.
- There's no zero cost, and no call subtracts costs. A cost may shrink, as `1 / n` does.
- When a formula is read, a term that follows a minus sign is left out, in any sum. In an exponent or an exponential's base, a minus sign is exact.
- That's refused, at the minus sign, unless the rest is sure to be the count's order once all its sizes are large. With the count multiplied out, each subtracted term has to grow slower than one that's kept, or be the same term with a smaller constant factor. So `m n - m` and `2 n - n` are read, and `n - n`, `n - m`, `(n + 1)^2 - n^2` and `m^2 + n^2 - m n` aren't. Rules 1 and 5 outrank leaving a term out.
- A sum that starts with a minus sign is refused, and so is a negative factor, even in a term that's left out. The `-1` of `n + -1` counts as one.
- An amount is rounded up to 1, so a loop up to `n / p` costs `n / p + 1` unless it follows from the assumptions that `p` is within `n`.
- Terms are printed fastest first, as if all sizes were equal. A tie goes to the term that's faster in the first size by name.
- If assumptions make two terms grow equally fast, the same tie-break says which one is kept. No term is rewritten, so given that `d` is within `1`, `d n` stays `d n`.
- An amount that's O(1) under the assumptions is written into the result as any other is, and is taken as 1 if that would be refused. So given that `E` and `V` are within each other, about `E / V` for `x` makes `V x` into `E`, and `V x log x` into `V`.
- A fractional power of a sum is taken term by term, so `sqrt(m + n)` is `sqrt(m) + sqrt(n)`. So is a whole power that's too large for an Int.
- A recurrence splits one size. The others are the same in every part, and its base case can't mention the one that's split.
- A recurrence's work counts at least once, as in the textbook. So `T(n) = 2 T(n/2) + m` with `T(1) = 1` is solved as `m n`, though at n = 1 it's just 1.
- A size's name is a letter followed by letters, digits and underscores, other than `sqrt` or a name for logarithms, such as `ln`, `log2`, `log_B` or `loglog`. A superscript isn't a letter, so `2ⁿ` is refused, as `n²` is. A subscript has to follow a name, so `nᵢ` is one and `logₐ` isn't. Passing any other name is a caller's bug, and panics, so check outside text with `Name.of`.
- A constant raised to a constant needs parentheses or a `*` before the next factor, since `(3/2)^2n` may mean `(3/2)^(2n)`. So `10^3 n` is refused, and `10^3 * n` isn't.
- A logarithm's base counts as a size that's mentioned, so `B(log_B n)` is a product, and `log log_B(8)` is refused. So does a size that cancels, as in `log(n / n)`.
- A logarithm's base has to come right after its underscore, so `log_ B n` is refused.
- An exponential's base is a fraction of two Ints. A formula may nest 100 deep, and a number in it may have 5,000 digits.

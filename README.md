# growth
Big-O costs in several sizes, for query planners and teaching tools written in Stet. Costs add, multiply, substitute and compare. They can be summed over loops, and divide-and-conquer recurrences are solved. Exponents are exact, even `log_2(7)`.

Add it to your program with `stet add PATH-TO-THIS-FOLDER local/growth`.

```stet
import local/growth { Fraction, Recurrence, at_most, log, parse, size, within }

fn main() {
  n = size("n")
  sorting = n.times(log("n")).plus(n)
  Console.print("{sorting}")  // O(n log n)

  // A count can be pasted in with its minus signs.
  Console.print("{parse("n(n-1)/2")}")  // O(n^2)

  // Sizes vary independently, unless you say that one never exceeds another.
  scanning = parse("3 m + n + 10")
  given = at_most("m", "n")
  Console.print("{scanning.compare(sorting)}")  // incomparable
  Console.print("{scanning.compare(sorting, given)}")  // grows_slower
  Console.print("{scanning.simplified(given)}")  // O(n)

  // A bound says that one cost is within another. A graph has O(V^2) edges.
  graph = within(parse("E"), parse("V^2")).and_at_most("V", "E")
  Console.print("{parse("E log E").compare(parse("E log V"), graph)}")  // same
  Console.print("{parse("V^2 log V + V E").compare(parse("V^3"), graph)}")  // grows_slower

  Console.print("{sorting.substitute("n", :about(parse("k^2")))}")  // O(k^2 log k)
  Console.print("{parse("n / i").sum_over("i", :size("n"))}")  // O(n log n)

  strassen = Recurrence { size: "n", parts: 7, part_size: Fraction(1, 2), work: n.power(2) }
  Console.print("{strassen.solve()}")  // O(n^log_2(7))
}
```

For a longer tour, run `stet build demo/main.stet -o tmp/demo && tmp/demo`.

## Calls
`f` is O(`g`) if one constant times `g` bounds `f` for all sizes of 1 or more. A logarithm is never less than 1.

| To | Call |
|-|-|
| Make a cost | `constant()`, `size("n")`, `log("n")`, `exponential(Fraction(3, 2), "n")`, `parse(text)` |
| Combine costs | `a.plus(b)`, `a.times(b)`, `a.over(b)`, `a.power(2)`, `a.power(1, 2)`, `a.log()` |
| Assume an order | `given = at_most("k", "m").and_at_most("m", "n")`, then `a.simplified(given)` |
| Assume a bound | `given = within(a, b).and_within(c, d)`, where each side is a cost. The two kinds can be mixed |
| Compare | `a.compare(b)` is `:grows_slower`, `:same`, `:grows_faster` or `:incomparable`. `a.is_within(b)` says whether a is O(b) |
| Substitute | `a.substitute("n", amount)` |
| Sum over a loop | `a.sum_over("i", amount)` for i = 1, 2, 3…, or `a.sum_over_doubling("i", amount)` for i = 1, 2, 4… |
| Solve a recurrence | `Recurrence { size, parts, part_size, work }.solve()`. It may also have a `base_case` |
| Print | `"{a}"`, or `a.formula()` to leave out the `O( )` |

Comparing, substituting, summing and solving take `given` as an optional last argument. Pass it there, rather than simplifying a loop's body or a recurrence's work first, since `m <= n` stops being true as n is split.

An amount is `:size("m")`, `:sum("k", "m")`, `:log(Fraction(2), "m")` or `:about(cost)`. An exponential needs one of the first three, which are exact, since `2^(2 n)` isn't O(`2^n`). `:about` only goes there if its cost is O(1) under the assumptions, as `m / n` is if `m` never exceeds `n`, or is within it. An amount that's O(1) under the assumptions is never refused, in a logarithm or anywhere else.

`compare` weighs whole sums, so it knows that `n log m` grows slower than `m + n log n`, and that `(m + n)^2` is the same as `m^2 + n^2`. `==` only says whether two costs have the same terms.

`parse` reads what the package prints, and more, such as `3n^2 + sqrt(m) lg n`, `n / (p log^2 n)` or `2^(n/2 + k)`. The `O( )` is optional, and spaces may follow its `O`. Leave a space between sizes, since `mn` is one name. `log` takes the one factor after it, or what's in parentheses. Bad text fails with a `ParseError` that gives the place.

Some notation is refused, since it would otherwise be taken for a size:
- Logarithms that are run together, as in `n loglog n` or `lglg n`. Write `n log log n`.
- A number in scientific notation, as in `1e6 n` or `2.5E-3 n`. Write `1000000 n`. That also refuses `2e1` and `2e+3v`, so leave a space if the `e` is a size, as in `2 e1` or `2e + 3v`.
- `O (…)` around only part of the formula, as in `O (n) + O (m)` or `2^O (n)`. Write `n + m`, or `O * (n)` if `O` is a size.

`log_` and one letter, of any alphabet, is a logarithm whose base is that size, as in `log_B n`, `log_B(m n)` or `log_B^2 n`. `log_B n` means `log n / log B + 1`, and prints as `O(1 + log n / log B)`. It's refused in an exponent, and wherever that sum would be refused, as in `n / log_B n` and `log log_B n`. The `e` of `log_e n` is a size too, so write `ln n` for the natural logarithm.

## Minus signs
`parse` leaves out a term that follows a minus sign, in any sum. It doesn't matter that a count is zero or negative while one of its sizes is small. In an exponent or an exponential's base, a minus sign is exact.

| Count | Read as |
|-|-|
| `n lg n - n + 1` | `O(n log n)` |
| `2^(n + 1) - n - 2` | `O(2^n)` |
| `(m - 1) (n - 1)` | `O(m n)` |
| `m / (n - 1)` | `O(m / n)` |
| `n^2 - n (n - 1) / 2` | `O(n^2)` |
| `2^(n - k)` | `O(2^n / 2^k)` |

A count with a minus sign stands for its order once *all* its sizes are large, and may be far above that while one of them is small. `m / (m (n - 1) + 1)` is read and ranked as `O(1 / n)`, though it's `m` at n = 1.

These are refused with "a cost can't be subtracted", at the minus sign:
- A term that no kept term bounds, as in `n - m`, `n - n^2` or `m^2 + n^2 - m n`.
- One that cancels a kept term, as in `n - n` or `(n + 1)^2 - n^2`, which is only `2 n + 1`. That includes `log_B n - 1`, which takes away the 1 of `log n / log B + 1`.
- A sum that starts with a minus sign, and a negative factor, as in `-n + n^2`, `n * -1` or `n + -1`.

## Bounds
`within(a, b)` assumes that a is O(b). Either side may be any cost. Comparisons use all that follows, through chains, powers, products, sums and logarithms, and through sizes that neither cost mentions.

A bound holds up to a constant factor that nobody knows, and `f` is only said to be O(`g`) if it is whatever those constants are. "Never exceeds" is exact, so it says more:

| Given | `m^3` against `n^3` | `2^m` against `2^n` |
|-|-|-|
| `at_most("m", "n")` | `:grows_slower` | `:grows_slower` |
| `within(size("m"), size("n"))`, which allows `m = 2 n` | `:grows_slower` | `:incomparable` |

`log(n / m)` is refused, but two bounds give the quotient a name, whose logarithm can be used. A size is 1 or more, so they also say that `m` is within `n`.

```stet
(r, quotient) = (size("r"), parse("n / m"))
named = within(r, quotient).and_within(quotient, r)
Console.print("{parse("m log r").compare(parse("m log n"), named)}")  // grows_slower
Console.print("{parse("log r + log m").compare(log("n"), named)}")  // same
```

- Simplifying drops a term when one other bounds it, and rewrites none. So given that `u` is within `m + n`, `u + m + n` ranks the same as `m + n`, but keeps its `u`.
- No set of bounds is refused. They may make a size constant, as "`d` is within `1`" and "`n^2` is within `n`" do.
- They're about the sizes in the result, and needn't hold for a loop's early steps or a recurrence's parts.

A call only looks at the bounds that could hold back its costs' sizes, so you can state a whole schema once. Those that do bear on it cost time, which at worst is exponential in their number. These calls were timed in an optimized build, on one core:

| Bounds | Call | Time |
|-|-|-|
| The graph above, with or without 100,000 bounds on other sizes | `E log E` against `E log V` | 0.1 ms |
| 40 on other sizes | Simplifying a sum of 4,000 terms | 0.8 s, and 0.4 s with none |
| 100,000 on other sizes, beside a chain of 1,000 `at_most`s | Simplifying a sum of 1,000 terms in the chain's sizes | 1.7 s, and 1.5 s with none |
| A chain, `x0` within `x1` and so on | `x0 log x0` against the same in the last size | 4 ms for 20, 0.1 s for 100, 46 s for 1,000 |
| Joins, `t1` within `t0 a1` and so on | `t log t` for the last, against the same in the tables' product | 2 ms for 3, 0.3 s for 20, 2 s for 40 |
| The same | Simplifying a sum of 3 terms for each join | 0.1 s for 10, 1 s for 20 |
| Unions, `u1` within `u0 + a1` and so on | `u log u` for the last, against sorting each table | 0.15 s for 10, 2 s for 20, 27 s for 40 |
| Splits that rejoin: `x0` within `y1 + z1`, both of those within `x1`, and so on | `x0` against the last | 0.7 s for 8, 28 s for 12 |
| Unions side by side: `u1` within `y1 + z1`, both of those within `n`, and so on | The product of the `u`'s against that power of `n` | 2.5 s for 8, and stopped after 70 s for 12 |

## Limits
- A result that isn't a sum of products fails with a `Refusal`, as `1 / (m + n)` and `log(n / m)` do. So does a product of two irrational exponents. There's no `n!`, `n^k` or `2^(n^2)`.
- `parse` refuses a logarithm whose argument mentions a size and yet is O(1), such as `log(1 + 1/k)`, `log(1/eps)` or `log(2 + 1/k)`, since it may be near zero. That goes for any base and any place, even a subtracted term. For `log n / log(1 + 1/k)`, write `k log n`. A logarithm of a plain number is O(1), and in calls a logarithm is never less than 1, so `parse("1 + 1/k").log()` is O(1).
- The typeset caret `ˆ` (U+02C6), which a PDF may give in place of `^`, is refused wherever it stands, and so are the other loose marks up to U+02CF, such as `ˇ`. No name may have one. Write `n^2` for `nˆ2`.
- A name followed at once by `(` is only read as a product if the same name is a size inside those parentheses, as in `n(n-1)/2` or `V(V + E)`. It then means what it would with a space, so `1/n(n+1)` is refused, and `n(n-1)^2` is O(`n^3`). Any other name is refused there, as in `T(n/2)`, `exp(n)` or `m(n-1)`, so leave a space for a product. So is one that's an exponent, or the argument of a logarithm or `sqrt`, with no parentheses of its own, since `2^n(n-1)/2` and `log n(n-1)` can be meant two ways. `O(` is never a product.
- The text can't settle whether `log_fanout`, `logn` or `nlogn` is meant as a name, so each is read as one, with no warning. `log_fanout n` is a product of two sizes. For a base with a longer name, write `(log n / log fanout + 1)`, and for the others, `log n` and `n log n`.
- The same goes for `loglogn`, `loglog2`, `loglog_B`, `Log`, `lg_B` and `polylog`, and for `exp` and `Θ` before a space.
- Scientific notation with a space in it is read as having a size, so `1 e6` is O(`e6`) and `1e +6` is O(`e`). Digits in a name aren't a number, so `n2e6` and `log_2e6` are sizes too.
- `O` is also a valid name. `O (…)`, with a space, only means Big-O when it wraps the whole formula. If a `^` follows the parentheses, it's a product, with no warning, since costs such as `O (log n)^1.5` are printed that way. So `O (n)^2` is the size `O` times `n^2`, and `O n` is a product too.
- A formula may nest 100 deep, and a number in it may have 5,000 digits. Calls can build a cost that's past those limits, and `parse` refuses its printed form.
- Where a subtracted term grows as fast as a kept one, the count is refused unless their constant factors show that some of it is left. Those are bounded with floats, so factors that agree to about 12 digits, or that a float can't hold, may be refused. A root or a logarithm of a sum in several sizes is bounded more loosely. A plain `log` has to leave some in bases 2, e and 10, so `lg n - log n` is refused.
- A count with a minus sign takes about three times as long to read, and more under nested roots, logarithms or divisors. A sum of 4,000 sizes took 0.8 s, and one of 200 under 99 roots took 22 s.
- A recurrence's work counts at least once, so where the split size is 1, its solution is only an upper bound.
- A comparison never gives up. Comparing everyday costs takes microseconds. A sum of 400 terms in 20 sizes took a third of a second, but at worst the time is exponential in the number of sizes. Sums in 8 sizes with `log log` took 30 seconds. With bases such as `1.2738^k`, a different one in each factor, 4 sizes took half a second and 6 took two minutes. Products and whole powers of sums are multiplied out, so `(a + b + c)^1000` is huge, and `(a - b - c)^1000` is as slow to refuse. Put a time limit on formulas and bounds from strangers.

## How far it's checked
Every proof is about calls that return. None rules out a panic, or a search that never ends. None covers reading text, so none covers the terms that `parse` leaves out after a minus sign.

A *term* is one part of a sum, such as `n log n`. The *test of two terms* is how the package decides whether one grows at least as fast as another. Several rules below rely on it, and it's only proved right for fractional exponents with no assumptions.

### Proved
For all costs:
- Adding a cost to itself gives an equal cost, and `a.plus(b)` equals `b.plus(a)`.
- Adding or simplifying invents no term. It drops one just when the test of two terms says that another grows faster, or as fast and wins the tie-break.
- `compare` says `:same` exactly when `is_within` holds both ways, which it does for equal costs. It says `:grows_faster` or `:grows_slower` exactly when it holds one way. Whether `is_within` is right is only proved in the case below.
- One size is taken not to exceed another just when they're the same size, or a chain of `at_most` statements says so. A bound never changes that.
- Stating a bound loses none that came before, and a comparison only picks from the bounds that were recorded. That the new bound is recorded, and the right way round, is only tested.
- If `is_within` says that a cost is O(1) under the assumptions, no substitution or loop refuses `:about` that cost. That the answer is right is only tested.
- A term's factors, and the parts of an exponent, are kept in order, with none repeated or redundant. `==` relies on that, and on each number having one spelling, which is only tested.

For costs with no assumptions, whose exponents are all fractions. That covers `n^1.5`, `2^(n/3)` and `log log n`, but not `3^n` or `n^log_2(3)`:
- The test of two terms is right by the textbook's rule, which terms/order.stet states: in each size, compare the exponents of `2^n`, `n`, `log n` and so on, and the first difference decides. So is `a.is_within(b)`, when `b` is one term.
- If the fractions are in lowest terms, then two terms that grow equally fast by that rule are `==`, and a sum keeps just the terms that no other is as fast as.
- If they're in lowest terms, `(a + b) + c` equals `a + (b + c)`. So no order or grouping of additions changes the result.

### Checked on every call
The package checks these itself, and would panic rather than give an answer that broke one. It's proved that no such answer is returned. That the checks never fail is only tested.
- Each term that adding or simplifying drops is bounded by one that's kept, going by the test of two terms. From that it's proved that a sum is never ranked below its parts, and that simplifying doesn't change a cost's rank.
- When `at_most` puts one term within another, and no bound is stated, replacing sizes with larger ones shows it. Given `m <= n`, `m n` is at most `n n`.
- When a term is said not to be within a sum, there's a way for the sizes to grow that shows it, and that keeps to the bounds picked for the comparison. If the sum is a single term, this is only checked when some bound was picked.
- No two terms of a cost are printed alike. From that it's proved that equal costs are printed alike, however they were built.
- Reducing a fraction leaves no remainder. From that it's proved that fractions are added, multiplied and divided exactly.

The second and third checks use the package's own arithmetic on terms, and the third sets the problem up as the search does. Both of those are only tested, so a mistake there could pass the checks.

### Only tested
- That costs which can't be ranked are never called `:same`, and that one said to be faster really is, if either has several terms, an irrational exponent or assumptions. The claims would allow a search that found every term to be within every sum.
- That a cost which is said to be within another because of a bound really is, and so that a term which a bound drops is covered. Also that every bound which matters is picked. The model below tries the first in up to six sizes and the second in up to five, some of them constant.
- That reordering or repeating assumptions, or adding a bound that follows, changes no answer, and that a cost stays within another as assumptions are added.
- That the textbook's rule and the checks above agree with real growth, and that the searches miss nothing. So it's only tested that a sum bounds a term when none of its own terms does, and that assumptions don't bound one term by another when the package says so. An independent model tries concrete ways for the sizes to grow, with fractions, `log_2(3)`, exponentials and `log log`. ranking/escape.stet gives the argument for why its search misses none.
- That fractions are in lowest terms, that a logarithm's base has one spelling, and all arithmetic on irrational exponents.
- That the grouping of additions doesn't matter when an exponent is irrational, or under assumptions.
- That a printed cost reads back as the same cost within the parser's limits, and is refused past them.
- That `loglog`, `1e6`, `O (n) + m` and their like are refused wherever they stand, and that other words and numbers are still read.
- That a logarithm in text is refused as near zero just when its argument mentions a size and is O(1). That's compared with the values of drawn arguments, in each kind of base and place.
- That `n(n-1)` and its like are read as they are with a space, and that any other name before `(` is refused.
- That `log_` and one letter is never a size, for every letter in Unicode, and is read or refused as its written-out cost is. Also that `2ⁿ` and `logₐ n` are refused, for every raised or lowered letter, and `nˆ2` for every loose mark.
- Substitutions, sums over loops and recurrences. They're compared with textbook answers, and with values and work that are counted numerically, in three sizes and under assumptions, by code that doesn't use the package's parser.
- That a count with a minus sign is only read if leaving out its subtracted terms keeps its order once all its sizes are large, and is only refused for the reasons above. That's compared with exact polynomials in two sizes, and with the values of formulas that have roots, logarithms and exponentials.
- That an amount goes into an exponential just when the assumptions make it O(1), whichever kind they are.
- Products, powers, logarithms and parsing.

# growth
This is a Stet package for working with Big-O costs in several sizes, such as `O(m + n log n)`. It's for query planners and teaching tools, which need to know how a cost grows without knowing its constants. It adds, multiplies and compares costs, sums them over loops, and solves divide-and-conquer recurrences. Its exponents are exact, even `log_2(7)`.

## Getting started
Add the package to your program with `stet add PATH-TO-THIS-FOLDER local/growth`. Then put this in src/main.stet, and run it with `stet run src/main.stet`.

```stet
import local/growth { Fraction, Recurrence, at_most, parse }

fn main() {
  // Constant factors and slower terms are dropped.
  scanning = parse("3 m + n + 10")
  Console.print("{scanning}")

  // Merge sort makes two parts of half the size, and merges them in n steps.
  merge_sort = Recurrence { size: "n", parts: 2, part_size: Fraction(1, 2), work: parse("n") }
  sorting = merge_sort.solve()
  Console.print("{sorting}")

  // Neither cost is always the smaller, unless you know that m never exceeds n.
  Console.print("{scanning.compare(sorting)}")
  Console.print("{scanning.compare(sorting, at_most("m", "n"))}")
}
```

It prints:

```text
O(m + n)
O(n log n)
incomparable
grows_slower
```

For a longer tour, run `stet run demo/main.stet` in this folder.

Some text is [misread with no warning](#read-with-no-warning), as `nlogn` is, and some short inputs [take minutes](#speed). Put a time limit on formulas and bounds from strangers.

## What's proved and what's only tested
The basic laws of addition are proved, and so is the ranking of simple costs such as `n log n` and `n^1.5`, with no assumptions. Other rankings are only tested, as are reading text and the answers for substitutions, loops and recurrences. Every proof is about calls that return, so none rules out a panic, or a search that never ends.

A *term* is one part of a sum, such as `n log n`. The *test of two terms* is how the package decides whether one grows at least as fast as another. A *bound* is an assumption that one cost is O(another), or *within* it.

**These are proved for all costs:**
- Adding a cost to itself changes nothing, and `a.plus(b)` equals `b.plus(a)`.
- Adding or simplifying invents no term. It drops one just when the test of two terms says that another grows faster, or as fast and wins a tie-break.
- `compare` agrees with `is_within` in both directions, and ranks equal costs the same.
- One size is taken not to exceed another just when they're the same size, or a chain of `at_most` statements says so.
- Stating a bound loses no earlier one, and a comparison only picks from those that were recorded.
- No substitution or loop refuses `:about` a cost that `is_within` says is O(1).
- A term's factors and an exponent's parts are kept in order, with none repeated or redundant.

**These are proved only with no assumptions, and exponents that are fractions.** That covers `n^1.5`, `2^(n/3)` and `log log n`, but not `3^n` or `n^log_2(3)`.
- The test of two terms follows the textbook's rule: in each size, compare the exponents of `2^n`, `n`, `log n` and so on, and the first difference decides. So does `a.is_within(b)`, when `b` is one term.
- If the fractions are in lowest terms, then terms that grow equally fast are equal, a sum keeps just the terms that no other is as fast as, and the grouping of additions doesn't matter.

**These are checked on every call,** which would panic rather than break one. That the checks never fail is only tested.
- Each dropped term is bounded by a kept one, going by the test of two terms. So a sum is never ranked below its parts, and simplifying keeps a cost's rank.
- When `at_most` puts one term within another, and no bound is stated, replacing sizes with larger ones shows it.
- When a term is said not to be within a sum, some way for the sizes to grow shows it, and keeps to the bounds that were picked. For a sum of one term, this is only checked if a bound was picked.
- No two terms of a cost are printed alike. From that it's proved that equal costs are.
- Reducing a fraction leaves no remainder. From that it's proved that fractions are added, multiplied and divided exactly.

The second and third checks use the package's own arithmetic on terms, and the third sets the problem up as the search does, so a mistake there could pass them.

**Everything else is only tested.** In particular:
- A ranking isn't proved right if a cost has several terms or an irrational exponent, or if there are assumptions. The claims would allow a search that found every term to be within every sum. Rankings, dropped terms and the textbook's rule are compared with an independent model, which tries concrete ways for the sizes to grow.
- That model also tests that a bound is recorded and used rightly, in up to six sizes, and that every bound which matters is picked, in up to five.
- Tests on random costs check that reordering or repeating assumptions, or adding a bound that follows, changes no answer, and that a cost stays within another as more are added. They also check the grouping of additions where it isn't proved, and which amounts go into an exponential.
- Substitutions, loops and recurrences are compared with textbook answers, and with work that's counted numerically in three sizes.
- No proof covers the [notation](#notation), or that a printed cost reads back. Minus signs and logarithms near zero are compared with formulas' values, and minus signs with exact polynomials too.
- No proof covers products, powers, logarithms or arithmetic on irrational exponents. Nor is it proved that each number has one spelling, in lowest terms, which `==` relies on.

## Calls
`f` is O(`g`) if one constant times `g` bounds `f` for all sizes of 1 or more that meet the assumptions. Sizes otherwise vary independently, and a logarithm is never less than 1.

| To | Call |
|-|-|
| Make a cost | `constant()`, `size("n")`, `log("n")`, `exponential(Fraction(3, 2), "n")`, `parse(text)` |
| Combine costs | `a.plus(b)`, `a.times(b)`, `a.over(b)`, `a.power(2)`, `a.power(1, 2)`, `a.log()` |
| Assume an order | `given = at_most("k", "m").and_at_most("m", "n")`, then `a.simplified(given)` |
| Assume a bound | `given = within(a, b).and_within(c, d)`, where each side is any cost. The two kinds can be mixed |
| Compare | `a.compare(b)` is `:grows_slower`, `:same`, `:grows_faster` or `:incomparable`. `a.is_within(b)` says whether a is O(b) |
| Substitute | `a.substitute("n", amount)` |
| Sum over a loop | `a.sum_over("i", amount)` for i = 1, 2, 3…, or `a.sum_over_doubling("i", amount)` for i = 1, 2, 4… |
| Solve a recurrence | `Recurrence { size, parts, part_size, work }.solve()`. It may also have a `base_case` |
| Print | `"{a}"`, or `a.formula()` to leave out the `O( )` |

- Comparing, substituting, summing and solving take `given` as an optional last argument. It's about the sizes in the result, and needn't hold for a loop's early steps or a recurrence's parts. So pass it there, rather than simplifying a loop's body or a recurrence's work first.
- `compare` weighs whole sums, so it knows that `(m + n)^2` is the same as `m^2 + n^2`. `==` only says whether two costs have the same terms.
- An amount is `:size("m")`, `:sum("k", "m")`, `:log(Fraction(2), "m")` or `:about(cost)`. An exponential needs one of the first three, which are exact, since `2^(2 n)` isn't O(`2^n`). But a cost that the assumptions make O(1) is never refused as an amount, there or anywhere else.
- A result that isn't a sum of products fails with a `Refusal`, as `1 / (m + n)` and `log(n / m)` do. So does a product of two irrational exponents. There's no `n!`, `n^k` or `2^(n^2)`.
- A call can be refused though it has an answer. Given that `V` never exceeds `E`, putting about `V E` for `x` in `x / log x` fails with `:sum_in_denominator`.
- A recurrence's work counts at least once, so where the split size is 1, its solution is only an upper bound.

## Bounds
Comparisons use all that follows from the assumptions, through chains, powers, products, sums and logarithms, and through sizes that neither cost mentions. So given `within(size("E"), parse("V^2")).and_at_most("V", "E")`, `E log E` is the same as `E log V`.

A bound holds up to a constant factor that nobody knows, and `f` is only said to be O(`g`) if it is whatever those constants are. "Never exceeds" is exact, so it says more:

| Given | `m^3` against `n^3` | `2^m` against `2^n` |
|-|-|-|
| `at_most("m", "n")` | `:grows_slower` | `:grows_slower` |
| `within(size("m"), size("n"))`, which allows `m = 2 n` | `:grows_slower` | `:incomparable` |

- Simplifying drops a term when one other bounds it, and rewrites none. So given that `u` is within `m + n`, `u + m + n` ranks the same as `m + n`, but keeps its `u`.
- No set of bounds is refused. They may make a size constant, as "`d` is within `1`" and "`n^2` is within `n`" do.
- In place of `log(n / m)`, state that `r` and `n / m` are within each other, and use `log r`. A size is 1 or more, so that also says that `m` is within `n`.

## Notation
`parse` reads what the package prints, and more, such as `3n^2 + sqrt(m) lg n`, `n / (p log^2 n)` or `2^(n/2 + k)`. Bad text fails with a `ParseError` that gives the place.

### How text is read
- The `O( )` is optional, and spaces may follow its `O`. It only means Big-O when it wraps the whole formula, since `O` is also a valid name.
- A size's name is a letter followed by letters, digits and underscores, other than `sqrt` or a name for logarithms, such as `ln`, `log2` or `log_B`. A subscript may follow a name, as in `nᵢ`. Passing any other name to a call panics, so check outside text with `Name.of`.
- A name followed at once by `(` is a product if the same name is a size inside, as in `n(n-1)/2` or `B(log_B n)`. It then means what it would with a space, so `n(n-1)^2` is O(`n^3`). It's refused if the name is an exponent, or the argument of a logarithm or `sqrt`, with no parentheses of its own.
- `log` takes the one factor after it, or what's in parentheses. A logarithm of a plain number is O(1).
- `log_` and one letter, of any alphabet, is a logarithm whose base is that size. `log_B n` means `log n / log B + 1`, and prints as `O(1 + log n / log B)`.
- A term that follows a minus sign is left out of any sum, so `n lg n - n + 1` is O(`n log n`), and `m / (n - 1)` is O(`m / n`). In an exponent or an exponential's base, a minus sign is exact, so `2^(n - k)` is O(`2^n / 2^k`).
- A count with a minus sign stands for its order once *all* its sizes are large. While one is small, it may be zero, negative or far above that order. `m / (m (n - 1) + 1)` is read and ranked as O(`1 / n`), though it's `m` at n = 1.

### Read with no warning
| Text | Is read as | You may mean |
|-|-|-|
| `mn`, `logn`, `nlogn`, `loglogn` | One size | `m n`, `log n`, `n log n`, `log log n` |
| `log_fanout n` | Two sizes | `(log n / log fanout + 1)` |
| `loglog2`, `loglog_B`, `Log`, `lg_B`, `polylog`, and `exp` or `Θ` before a space | A size | |
| `n logB n`, `n lg2 n` | `logB n^2`, `lg2 n^2`, where `logB` and `lg2` are sizes | `n log_B n`, `n lg^2 n` |
| `log_e n` | A logarithm whose base is the size `e` | `ln n` |
| `log log(n)^2` | `log log n` | `(log log n)^2` |
| `n^1/2` | `n` | `n^(1/2)` |
| `1 e6`, `1e +6` | The sizes `e6` and `e` | `1000000` |
| `n2e6`, `log_2e6` | One size | |
| `O n`, `O (n)^2` | The size `O` times `n` or `n^2`, since such products are printed that way | `O(n)`, `O(n^2)` |

### Refused
| What | Examples | Write |
|-|-|-|
| Logarithms that are run together | `n loglog n`, `lglg n` | `n log log n` |
| Scientific notation | `1e6 n`, `2.5E-3 n`, `2e1`, `2e+3v` | `1000000 n`, or for sizes, `2 e1` and `2e + 3v` |
| `O( )` around part of the formula | `O (n) + O (m)`, `2^O(n)` | `n + m`, or `O * (n)` if `O` is a size |
| A superscript, the typeset caret U+02C6 that a PDF may give, or another loose mark up to U+02CF | `n²`, `2ⁿ`, `nˆ2`, `nˇ2` | `n^2`, `2^n` |
| The typeset minus sign U+2212 | `n − 1` | `n - 1` |
| A base that's a subscript, or stands apart from its underscore | `logₐ n`, `log_ B n` | `log_a n`, `log_B n` |
| A name before `(` that isn't a size inside | `T(n/2)`, `exp(n)`, `m(n-1)` | `m (n-1)` |
| An unclear end to a divisor, an argument or an exponent | `1/n(n+1)`, `log n(n-1)`, `log 2n`, `2^n(n-1)/2` | More parentheses |
| A constant raised to a constant, right before a factor | `(3/2)^2n`, `10^3 n` | `(3/2)^(2n)`, `10^3 * n` |
| A base that's a size, in an exponent or where its sum would be refused | `n^log_b(a)`, `n / log_B n`, `log log_B n` | |
| A logarithm that may be near zero, since its argument mentions a size and yet is O(1) | `log(1 + 1/k)`, `log(1/eps)`, `log(2 + 1/k)`, `log(n / n)`, `log log_B(8)` | `k log n` for `log n / log(1 + 1/k)` |
| An exponential whose base isn't a fraction of two Ints | `sqrt(2)^n` | `2^(n/2)` |
| A logarithm of one size over another, even where there's an answer | `log(n / m)`, `log(n / p + p)` | `log n + log p` for the second |

A logarithm near zero is refused in any base and any place, even a subtracted term. That's only in text, so `parse("1 + 1/k").log()` is O(1).

These are refused with "a cost can't be subtracted", at the minus sign:
- A term that no kept term bounds, as in `n - m` or `m^2 + n^2 - m n`.
- One that cancels a kept term, as in `n - n`, `(n + 1)^2 - n^2` or `log_B n - 1`. If it grows as fast as a kept one, their constant factors have to show that some is left, as in `2 n - n`. A plain `log` has to leave some in bases 2, e and 10, so `lg n - log n` is refused.
- Some counts that do have an answer. Factors are bounded with floats, so those that agree to about 12 digits, or that a float can't hold, may be refused. A root or a logarithm of a sum in several sizes is bounded more loosely, and so is dividing by one, which is why `n - m / (m + n)` is refused.
- A sum that starts with a minus sign, and a negative factor, even in a term that's left out, as in `-n + n^2`, `n * -1` or `n + -1`.

A formula may nest 100 deep, and a number in it may have 5,000 digits. Calls can build a cost that's past those limits, and `parse` refuses its printed form.

## Speed
Comparing everyday costs takes microseconds. But a comparison never gives up, and at worst its time is exponential in the number of sizes, and of bounds that bear on them. Bounds on unrelated sizes cost little, even 100,000 of them, so you can state a whole schema once, unless its tables' bounds share a size.

Products and whole powers of sums are multiplied out, so `(a + b + c)^1000` is huge, and `(a - b - c)^1000` is as slow to refuse. These were slow too, in an optimized build:

| Job | Time |
|-|-|
| Reading a count with a minus sign | About three times as long as without, and 22 s for 200 sizes under 99 roots |
| Simplifying a sum of 4,000 terms | About 30 s with one unrelated `at_most`, and 0.8 s without |
| Stating 100,000 `at_most`s | A minute |
| Comparing sums in 8 sizes with `log log` | 30 s |
| Comparing sums in 6 sizes with a different base, such as `1.2738^k`, in each factor | Two minutes |
| Comparing an irrational power of a sum of 12 sizes | Over a minute |
| Comparing under a schema whose tables' bounds all share a size | 0.9 s for 100 tables, and 7 s for 300 |
| Comparing under a chain of 1,000 bounds | 46 s |
| Comparing under 40 joins (`t1` within `t0 a1`…) or unions (`u1` within `u0 + a1`…) | 2 s and 27 s |
| Comparing under 12 bounds by sums whose parts rejoin | 28 s in a chain, and over a minute side by side |
| Comparing under the bounds of a table that's updated in 14 batches | Over a minute |

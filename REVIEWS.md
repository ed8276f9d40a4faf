# Reviews

## 2027-01-08, of e6019ef
I found two small bugs. Both refuse an input that has an answer. I found no panic, and no wrong cost or ranking outside the gaps below.

### Bugs
1. **One more assumption turns an answer into a refusal, depending on the sizes' names.** Take a sparse graph, `given = within(size("E"), size("V")).and_at_most("V", "E")`, and call `parse("V log d").substitute("d", :about(parse("E / V")), given)`.
   - The right answer is `O(V)`, since `E / V` is O(1), and `compare` itself ranks it the same as 1. Rule 6 allows refusals, but README.md keeps this one for a result that isn't a sum of products.
   - It fails with "can't take the logarithm of one size over another". It gives `O(V)` without `and_at_most("V", "E")`, and also with `E` renamed to `m`.
   - Summing `1 / i`, or `1` by doubling, up to that amount fails too. So does putting about `m / n` for `x` in `k 2^x log x`, given that each of `m` and `n` never exceeds the other. About `n / m` gives `O(k)`.
2. **A subtracted term that divides by a sum is refused, though a kept term outgrows it.** Parse `m n - n^2 / (m + n)` or `n - m / (m + n)`.
   - The right answers are `O(m n)` and `O(n)`, since the subtracted terms are less than `n` and 1. The ticket leaves them out, and none of README.md's reasons for refusing a minus sign applies.
   - Both fail with "a cost can't be subtracted", though `m n - n` and `n - 1 / (m + n)` are read.
   - So do `m + n - m n / (m + n)`, which keeps at least 3/4 of `m + n`, and `n (2 - m / (m + n))`. Those are ties, but README.md only warns of loose bounds for roots and logarithms.

### Gaps for the owner to decide
Each of these is documented, or follows from a documented rule, but could hurt a user.
- **A count is only read right once all its sizes are large.** `m / (m (n - 1) + 1)` is read as `O(1 / n)`, and said to grow slower than 1. At n = 1 it's `m`, which nothing bounds. The ticket asks for that reading, but only excuses counts that are zero or negative, and this one never is. Is that an exception to rule 5?
- **Some textbook counts are still refused:** `(n - m + 1) m` for string matching, `n - k`, `log_B n - 1` and `n log_B n - n`. The ticket would read them. That's the open question in NOTES.md.
- **A typeset minus sign is refused.** `n − 1`, with U+2212 as it may be pasted from a book, fails with "expected the end".
- **Some notation gives another cost, with no warning.** `nlogn` is incomparable with `n^2`, `n log_fanout n` grows faster than `n^1.5`, and `Θ (n)` grows faster than `n`. Now that minus signs are read, `n + 1 e-6` is `O(e + n)`. `n log(1/eps)` is `O(n)`, since a size is at least 1.
- **A schema whose tables share a size slows every call on it.** State that each table's rows `d0`, `d1`… and its pages times `B` (`p0 B`, `p1 B`…) are within each other. Then `d0 log_B(d1)` against `p0 log p0 + p1 log p1` took 2 ms with 2 tables, 0.8 s with 100, 9 s with 300 and 104 s with 1,000, for the same answer. README.md says that you can state a whole schema once.
- **Short inputs can take minutes, and there's no limit on work.** README.md's 12 splits that rejoin took 70 s. I stopped its 12 unions side by side, and `(a - b - c)^1000`, after 4 minutes. Stating 100,000 unrelated `at_most`s took 38 s, against 0.7 s for as many bounds. These times, and those above, are from four runs at once on four cores.

### What I tried
Everything went through a separate program that added the package, in an optimized build.
- About 190 cases by hand: textbook counts, cancelling terms, minus signs next to `e`, `O` and `log_B`, constants too large for a float, amounts in exponentials, and bounds that make a size constant.
- 33,000 random formulas with minus signs. The 10,500 that were read matched their values at seven huge points, apart from one whose `log log log k` was still below its constants.
- 3,600 random sets of bounds and orders in two to four sizes, with 16 calls each. They checked chains, renaming, reordering, repeating, adding a bound that follows, adding any other, and multiplying, squaring or taking the logarithm of both sides. These are laws, and not an independent model.
- 10,000 printed costs with irrational and negative exponents, which all read back.
- Times for stars, joins, unions and external sorts of 4 to 20 tables, which all took under 4 s, and for a count of 200,000 terms, which took 0.5 s.

## 2027-01-08, of 73759c2
I looked where the review above didn't, and found three small bugs. One gives a wrong cost with no warning. I found no panic, and no wrong ranking of costs that were read as meant. The code hasn't changed since that review, so its two bugs are still open.

### Bugs
1. **A typeset caret is taken for a letter, so a power becomes a size, with no warning.** Parse `2ˆn` or `nˆ2`, where `ˆ` is U+02C6. Text copied from a PDF can have it in place of `^`, and so can text typed with a dead key.
   - They should be read as `O(2^n)` and `O(n^2)`, or refused, as `2ⁿ` and `n²` are. README.md's lists of notation that's taken for a size don't have this one.
   - `2ˆn` is read as `O(ˆn)`, and is `:incomparable` with `n`. So is `nˆ3` with `nˆ2`. `nˆ2` prints as `O(nˆ2)`, which looks right.
   - Strassen's recurrence with the work `nˆ2` is solved as `O(n^log_2(7) nˆ2)`, and not `O(n^log_2(7))`. Summing `iˆ2` up to `n` gives `O(iˆ2 n)`, and not `O(n^3)`.
2. **One unrelated bound can turn seconds into minutes.** State a chain with `at_most`, that `x0` never exceeds `x1`, and so on up to `x2000`. Simplify `a0 x0 + a1 x1 + … + a1999 x1999`. Then do it again with `.and_within(size("y"), size("z"))`.
   - The two should take about as long. NOTES.md says that bounds which no chain of assumptions connects with the costs mustn't make a call much slower, and nothing else mentions `y` or `z`.
   - It took 4.9 s without the bound and 113 s with it, for the same answer. A chain of 1,000 took 1.1 s and 14 s, and one of 300 took 0.09 s and 0.5 s. With 20, it doesn't show.
3. **Dividing by the logarithm of a product is refused, though the assumptions make that logarithm one term.** Call `parse("x / log x").substitute("x", :about(parse("V E")), at_most("V", "E"))`.
   - The right answer is `O(E V / log E)`. `compare` ranks `log(V E)` the same as `log E`, and putting about `log(V E)` for `y` in `V E / y` gives that answer. Rule 6 allows refusals, but README.md keeps this one for a result that isn't a sum of products.
   - It fails with "can't divide by a sum". So does summing `1 / log i` up to that amount, and putting about `k n` for `x` given that `k` is within `1`, which should give `O(n / log n)`.

### More gaps for the owner to decide
- **A count written with no space, `n(n-1)/2`, is refused,** with "there's no function named n". That's how textbooks write it, and README.md says that a count can be pasted in. Neither it nor NOTES.md mentions this refusal.
- **A logarithm that's near zero is read as 1, which makes a quotient too small.** `log n / log(1 + 1/k)`, the rounds that it takes to reach `n` by factors of `1 + 1/k`, is about `k log n`. It's read as `O(log n)`, and said to grow slower than `k log n`. That follows from "a logarithm is never less than 1".
- **More notation gives another cost, with no warning.** `n logB n` and `n lg2 n`, as a subscript or a power may be pasted, each have a factor of `n^2`. `n^1/2` is `O(n)`. `log log(n)^2` is `O(log log n)`, though `log(n)^2` is `O(log^2 n)`.
- **Two refusals give a reason that misleads.** `sqrt(2)^n` is told that its base "has to be a positive number". `log(n / p + p)` is refused as the logarithm of a quotient, though it's `O(log n + log p)`.
- **An unrelated `at_most` slows simplifying about 30 times.** `a0 log b0 + a1 log b1 + …` with 4,000 terms took 0.3 s, and 9 s given that `y` never exceeds `z`. With 10,000 terms it took 2 s and 59 s. NOTES.md only makes its promise for bounds.
- **Two more short inputs are slow.** With `S` for a sum of 12 sizes, `S S^log_2(3) log S` against the sum of each size's `a^(1 + log_2(3)) log a` took 85 s, and 4 s with 1.585 for the exponent. For a table that's updated in batches, state that `t1` is within `t0 + a0`, that `t0` is within `t1 + a0`, and so on. Then `t log t` for the last, against sorting `t0` and each batch, took 3 s for 10 batches and 47 s for 14. I stopped it after 70 s for 20.

### What I tried
Everything went through a separate program that added the package, in an optimized build. Bug 2 was timed alone, and the other times are from up to four runs at once on four cores.
- A new model, which shares nothing with the package or its tests, and makes three sizes exact functions of one variable. I tried 196,000 comparisons under random bounds and orders, with fractional exponents, exponentials and `log log`. Each "within" held for about 885,000 ways for the sizes to grow, less those that broke the assumptions. The model confirmed each "not within" but two, which I confirmed by hand. It has no irrational exponents.
- 97,000 substitutions, with all four kinds of amount and random assumptions, all agreed with that model. Loops and recurrences were only tried by hand.
- 7 million random texts, some of them repeats and many malformed. None panicked, and every cost read back. The 1.7 million that a3667d6 reads, from before minus signs, are still read as the same cost, as rule 15 asks.
- 680,000 comparisons of everyday costs in three to six sizes, with up to six assumptions, and some with irrational exponents and bases. None took over 5 s.
- The limits: exponents of 5,000 digits, one of them that close to `log_2(3)`, bases and recurrences at the largest Int, 98 nested logarithms, and sums and products of 4,000 sizes. All took under 10 s.

# Reviews

## 2027-01-08, of e6019ef
I found two small bugs. Both refuse an input that has an answer. I found no panic, and no wrong cost or ranking outside the gaps below.

### Bugs
1. **One more assumption turns an answer into a refusal, depending on the sizes' names.** Take a sparse graph, `given = within(size("E"), size("V")).and_at_most("V", "E")`, and call `parse("V log d").substitute("d", :about(parse("E / V")), given)`.
   - The right answer is `O(V)`, since `E / V` is O(1), and `compare` itself ranks it the same as 1. Rule 6 allows refusals, but README.md keeps this one for a result that isn't a sum of products.
   - It fails with "can't take the logarithm of one size over another". It gives `O(V)` without `and_at_most("V", "E")`, and also with `E` renamed to `m`.
   - Summing `1 / i`, or `1` by doubling, up to that amount fails too. So does putting about `m / n` for `x` in `k 2^x log x`, given that each of `m` and `n` never exceeds the other. About `n / m` gives `O(k)`.
2. **A subtracted term that divides by a sum is refused, though a kept term outgrows it.** Parse `m n - n^2 / (m + n)` or `n - m / (m + n)`.
   - The right answers are `O(m n)` and `O(n)`, since the subtracted terms are less than `n` and 1. The ticket leaves them out, and none of README.md's reasons for refusing a minus sign applies.
   - Both fail with "a cost can't be subtracted", though `m n - n` and `n - 1 / (m + n)` are read.
   - So do `m + n - m n / (m + n)`, which keeps at least 3/4 of `m + n`, and `n (2 - m / (m + n))`. Those are ties, but README.md only warns of loose bounds for roots and logarithms.

### Gaps for the owner to decide
Each of these is documented, or follows from a documented rule, but could hurt a user.
- **A count is only read right once all its sizes are large.** `m / (m (n - 1) + 1)` is read as `O(1 / n)`, and said to grow slower than 1. At n = 1 it's `m`, which nothing bounds. The ticket asks for that reading, but only excuses counts that are zero or negative, and this one never is. Is that an exception to rule 5?
- **Some textbook counts are still refused:** `(n - m + 1) m` for string matching, `n - k`, `log_B n - 1` and `n log_B n - n`. The ticket would read them. That's the open question in NOTES.md.
- **A typeset minus sign is refused.** `n − 1`, with U+2212 as it may be pasted from a book, fails with "expected the end".
- **Some notation gives another cost, with no warning.** `nlogn` is incomparable with `n^2`, `n log_fanout n` grows faster than `n^1.5`, and `Θ (n)` grows faster than `n`. Now that minus signs are read, `n + 1 e-6` is `O(e + n)`. `n log(1/eps)` is `O(n)`, since a size is at least 1.
- **A schema whose tables share a size slows every call on it.** State that each table's rows `d0`, `d1`… and its pages times `B` (`p0 B`, `p1 B`…) are within each other. Then `d0 log_B(d1)` against `p0 log p0 + p1 log p1` took 2 ms with 2 tables, 0.8 s with 100, 9 s with 300 and 104 s with 1,000, for the same answer. README.md says that you can state a whole schema once.
- **Short inputs can take minutes, and there's no limit on work.** README.md's 12 splits that rejoin took 70 s. I stopped its 12 unions side by side, and `(a - b - c)^1000`, after 4 minutes. Stating 100,000 unrelated `at_most`s took 38 s, against 0.7 s for as many bounds. These times, and those above, are from four runs at once on four cores.

### What I tried
Everything went through a separate program that added the package, in an optimized build.
- About 190 cases by hand: textbook counts, cancelling terms, minus signs next to `e`, `O` and `log_B`, constants too large for a float, amounts in exponentials, and bounds that make a size constant.
- 33,000 random formulas with minus signs. The 10,500 that were read matched their values at seven huge points, apart from one whose `log log log k` was still below its constants.
- 3,600 random sets of bounds and orders in two to four sizes, with 16 calls each. They checked chains, renaming, reordering, repeating, adding a bound that follows, adding any other, and multiplying, squaring or taking the logarithm of both sides. These are laws, and not an independent model.
- 10,000 printed costs with irrational and negative exponents, which all read back.
- Times for stars, joins, unions and external sorts of 4 to 20 tables, which all took under 4 s, and for a count of 200,000 terms, which took 0.5 s.

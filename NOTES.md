# Notes

## Open questions
SPEC.md leaves these open. Each has the answer that the package gives today.
- **What does Big-O mean with several sizes?** `f` is O(`g`) if one constant times `g` bounds `f` for all sizes of 1 or more that meet the stated assumptions. Sizes vary independently, and a logarithm is never less than 1.
- **May a term be dropped when only several others together bound it?** No, since SPEC.md asks for "another". So `m^2 + m n + n^2` keeps `m n`, though it's ranked the same as `m^2 + n^2`.

## Rules that must always hold
1. A term is dropped only when another provably grows at least as fast.
2. Adding a cost to itself changes nothing.
3. The order of addition never affects the printed form.
4. Costs that can't be ranked are never reported as equal.
5. A cost is said to grow faster only if it does, however close the two are.
6. A substitution, a loop's sum or a recurrence's solution is right to within a constant factor, from above and below, or else it's refused.

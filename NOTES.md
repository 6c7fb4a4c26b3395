# Notes

## Open questions about the spec
- **Should an expression that's used twice be rewritten just once?** Today it counts as two trees,
  since the spec speaks of trees. So each `balance = balance.plus(balance.times(rate))` doubles the
  work, and 22 of them take 7 s and 1.2 GB. Sharing the work would need a way to tell that two nodes
  are the same one, and a helper would then have many paths. README.md shows the way around it.
- **How hard should the labels look?** They follow the tree's shape and its constants, and nothing
  else. So `max(x, x)` is convex and gains a helper, and `abs(abs(x))` and `abs(x) - abs(x)` are
  unknown and are refused, though algebra could save them. The rule is short enough for a planner
  to predict.
- **May two variables be multiplied?** No. The spec names only maximums, minimums and absolute
  values, so the only product is by a number. A node is unknown where convex and concave parts meet.

## Rules that must always hold
1. Any solution of the linear problem is, with its helpers dropped, a solution of my problem, and
   is at least as good there as the solver said.
2. No solution of my problem is lost, so the two problems have the same best value.
3. A maximum, minimum or absolute value that's used in the wrong direction is refused, with a path
   that leads to it. Nothing else is refused.
4. Input that's already linear gains no helpers and no rows.
5. No coefficient is ever rounded, and none overflows.
6. A label is never wrong: what's called convex does bend upward, and likewise for the others.
7. Every column and row leads back to the part of my problem that it came from.
8. Each of my variables has one column. A row names only columns that exist, and none twice.
9. A formula means what I wrote, and `evaluate` gives that value.

## Other rules that a user would notice
- A maximum or a minimum of one argument isn't a bend. Nor is one whose arguments are all constant,
  or anything that's multiplied by 0. These gain no helper, and are never refused.
- A maximum or a minimum of an empty list fails with `NoArguments`. An empty sum is 0.
- Variables are numbered as they first appear, in the objective and then in each constraint. One
  that cancels out, or is multiplied by 0, still gets a column.
- A constraint's row is its left side minus its right, with the same relation. It's kept even if no
  terms are left, since it may be impossible to meet.
- Only the first misused bend is reported, reading the objective and then each constraint, from the
  outside in and from left to right.
- Trees are kept as they were built, and paths follow them. `a.minus(b)` is the sum of `a` and -1
  times `b`, so the path to `b` ends in `[1][0]`.
- A printed linear problem shows the last 16 steps of a helper's path, after a count of any others,
  such as `[84 steps]`. A path that's printed by itself or in a refusal is always whole.
- `Fraction(n, 0)` is a caller's mistake, and panics. `parse`, `div` and `from_integers` return none
  for a denominator of 0.
- `Fraction.parse` takes up to 5,000 digits and exponents from -5,000 to 5,000, on each side of a
  slash, unless it's given another `max_digits`.
- `Fraction.from_float` keeps the float's exact binary value. `to_float` rounds a tie to even, and
  gives 0 for a number that's too small for a float.
- `evaluate` needs a value for every variable, even one that's multiplied by 0.

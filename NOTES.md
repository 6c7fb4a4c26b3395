# Notes

## Open questions about the spec
- **How hard should the labels look?** They follow the tree's shape and its constants, and nothing
  else. So `max(x, x)` is convex and gains a helper, and `abs(abs(x))` and `abs(x) - abs(x)` are
  unknown and are refused, though algebra could save them. The rule is short enough for a planner
  to predict.
- **May two variables be multiplied?** No. The spec names only maximums, minimums and absolute
  values, so the only product is by a number. A node is unknown where convex and concave parts meet.

## Rules that must always hold
1. Any solution of the linear problem is, with its helpers dropped, a solution of my problem, and
   is at least as good there as the solver said.
2. No solution of my problem is lost, so the two problems have the same best value.
3. A maximum, minimum or absolute value that's used in the wrong direction is refused, with a path
   that leads to it. Nothing else is refused.
4. Input that's already linear gains no helpers and no rows.
5. No coefficient is ever rounded, and none overflows.
6. A label is never wrong: what's called convex does bend upward, and likewise for the others.
7. Every column and row leads back to the part of my problem that it came from.

# Notes

## Rules that must always hold
A problem or a formula that uses definitions means what it would written out, with each defined name
replaced by its formula. Read these rules that way.

1. The linear problem has the same best value as mine. Any solution of it is, with its helpers
   dropped, a solution of mine, and is at least as good there as the solver said. No solution of
   mine is lost.
2. A maximum, minimum or absolute value that's used in the wrong direction is refused, with a path
   that leads to it. So is a name that's defined twice or used too early. Nothing else is refused.
3. Input that's already linear gains no helpers and no rows. A bend that I wrote once in a
   definition never gets two helpers, and gets none if it would get none written out.
4. No coefficient is ever rounded, and none overflows. So a number with no exact decimal, such as
   1/3, makes the LP text fail, with its place. No row is multiplied through.
5. A label is never wrong: what's called convex does bend upward, and likewise for the others. A
   definition's label is that of its formula written out.
6. A formula or a definition means what I wrote, and evaluating it gives that value.
7. Every column and row leads back to the part of my problem that it came from.
8. Each of my variables has one column, and a defined name has no column or row. A row names only
   columns that exist, and none twice.
9. The LP text has each row once, in order, and marks every column free, even one that no row uses.
10. Nothing does the work of writing the definitions out: not rewriting, refusing, labeling,
    evaluating or printing.
11. Limits on differences within one running total take time and memory roughly in step with the
    size of my problem and of the rows that come back. This doesn't cover the time of a total that
    adds thousands of variables and later takes each off again.
12. Terms that cancel out of a row don't go on costing me memory, even in such a total.

## Other rules that a user would notice
- Labels follow a tree's shape and its constants, and nothing else. So `max(x, x)` is convex, and
  gains a helper and the same row twice. `abs(abs(x))` and `abs(x) - abs(x)` are unknown, and are
  refused.
- A maximum or a minimum of one argument isn't a bend. Nor is one whose arguments are all constant,
  or anything that's multiplied by 0. These gain no helper, and are never refused.
- Variables are never multiplied together. The only product is by a number.
- A maximum or a minimum of an empty list fails with `NoArguments`. An empty sum is 0.
- Variables are numbered as they first appear, in the objective, each constraint and then each
  definition, as I wrote them. One that cancels out, is multiplied by 0, or is only in an unused
  definition, still gets a column.
- The definitions' helpers come first, in the definitions' order. The helpers' rows are in the same
  order as the helpers.
- A constraint's row has the constraint's own relation. It's kept even if no terms are left, since
  it may be impossible to meet.
- Only the first misused bend is reported, reading the objective and then each constraint, from the
  outside in and from left to right. A definition is read where it's used.
- Names are checked as the list of definitions is made, so before any bend. A definition that both
  repeats a name and uses one too early is refused for repeating it. Of several names that are used
  too early, the leftmost is reported. A name counts as defined from its first definition.
- Trees are kept as they were built, and paths follow them. `a.minus(b)` is the sum of `a` and -1
  times `b`, so the path to `b` ends in `[1][0]`.
- A printed linear problem shows the last 16 steps of a helper's path, after a count of any others,
  such as `[84 steps]`. A path that's printed by itself or in a refusal is always whole.
- `Fraction(n, 0)` is a caller's mistake, and panics. `parse`, `div` and `from_integers` return none
  for a denominator of 0.
- `Fraction.parse` takes up to 5,000 digits and exponents from -5,000 to 5,000, on each side of a
  slash, unless it's given another `max_digits`.
- `to_float` rounds a tie to even, and gives 0 for a number that's too small for a float.
- `evaluate` needs a value even for a variable that's multiplied by 0.
- In the LP text, the objective's constant counts as a term when lines are broken, and a row's
  relation and bound stay on its last line. A coefficient that I set to 0 by hand is written as `0`.
- Only the first reason that there's no LP text is reported: no columns, and then whatever would
  come first in the text.

# linform

Planners write goals such as "minimize the worst absolute error", but a linear solver accepts only
weighted sums and inequalities. This Stet package rewrites objectives and constraints that have
maximums, minimums and absolute values as plain linear ones. It calls those three *bends*, and
replaces each with a *helper* variable and a few inequalities.

You get rows of exact coefficients for any solver, with a map back to your expressions, and can
write them as an LP file. The package doesn't solve them.

## A first program
This program minimizes `abs(x - 3) + y/2`, where the smaller of x and y has to be at least 4. To run
it, make a project with `stet new planner tool empty`, and go into its folder. Add the package with
`stet add PATH/TO/linform plan/linform`, save the program as src/main.stet, and run
`stet run src/main.stet`.

```stet
import plan/linform { Expr, Fraction, Problem, linearize }

fn main() {
  x = Expr.variable("x")
  y = Expr.variable("y")
  cost = x.minus(3).abs().plus(y.times(Fraction(1, 2)))
  rewritten = linearize(Problem.minimize(cost, [x.min(y).at_least(4)]))
  Console.print("{rewritten}")

  // Give rewritten.objective and rewritten.rows to a solver. It returns a value for each column.
  values = rewritten.drop_helpers([4.0, 4.0, 1.0, 4.0])
  Console.print("{values}")
}
```

```text
minimize 1/2 y + #0
  #1 >= 4
  x - #0 <= 3
  -x - #0 <= -3
  x - #1 >= 0
  y - #1 >= 0
#0 is objective[0]
#1 is constraints[0].left
Map { "x": 4, "y": 4 }
```

The helper `#0` stands for the absolute value, and `#1` for the minimum. For another example, run
`stet run demo/main.stet` in this folder. It fits a line by its worst absolute error.

## Stating a problem
| To make | Write |
|-|-|
| An exact number | `Fraction(1, 3)`, `Fraction.parse("0.1")`, `Fraction.from_float(f)` |
| A leaf | `Expr.variable("x")`, `Expr.constant(3)` |
| A weighted sum | `a.plus(b)`, `a.minus(b)`, `a.times(number)`, `Expr.sum(list)` |
| A bend | `a.abs()`, `a.max(b)`, `a.min(b)`, `Expr.maximum(list)`, `Expr.minimum(list)` |
| A constraint | `a.at_most(b)`, `a.at_least(b)`, `a.equal_to(b)` |
| A problem | `Problem.minimize(a, constraints)`, `Problem.maximize(a, constraints)` |

A `number` is an Int or a Fraction, and `b` may be one too. Every node has a `curvature()`, which is
`linear`, `convex`, `concave` or `unknown`. `operator()`, `arguments()` and `nodes()` take a tree
apart, and `evaluate(values)` works out its exact value.

A maximum or an absolute value may be minimized or bounded from above, and a minimum may be
maximized or bounded from below. A negative factor swaps the two. An equation, and the inside of an
absolute value, have to be linear. Otherwise `linearize` fails with a `Refusal`, such as:

    the minimum at objective[2][0] can only be maximized or bounded from below, but it's minimized or bounded from above

A path gives the argument to take at each level, from 0, and `problem.node_at(path)` follows it. A
sum that's built in a loop, by `total = total.plus(part)`, has paths as long as the sum itself,
which are slow to follow and long to print. `Expr.sum(parts)` avoids that.

## Naming a quantity
A problem can carry an ordered list of definitions. The objective, the constraints and later
definitions use one by its name, as they would a variable, and the problem means what it would with
every use written out, that is, replaced by its formula. The package never does that work, since all
the uses share one definition. This plan carries a backlog over three periods.

```stet
import plan/linform { Constraint, Definition, Definitions, Expr, Fraction, Problem, linearize }

fn main() {
  var definitions = List<Definition>(), limits = List<Constraint>()
  var backlog = Expr.constant(0), cost = Expr.constant(0)
  for t, demand in [5, 7, 2] {
    made = Expr.variable("made{t}")
    formula = backlog.plus(demand).minus(made).max(0)
    definitions.push(Definition { name: "backlog{t}", formula })
    backlog = Expr.variable("backlog{t}")
    cost = cost.plus(backlog)
    limits.push(made.at_most(4))
  }

  plan = Problem.minimize(cost, limits, Definitions(definitions))
  rewritten = linearize(plan)
  Console.print("{rewritten}")

  // This is what a solver returns.
  values = rewritten.drop_helpers([4, 4, 4, 1, 4, 2].map(number => Fraction(number)))
  Console.print("{plan.definition_values(values)}")
  Console.print("The {plan.curvature_of(cost)} cost comes to {plan.evaluate(cost, values)}.")
}
```

```text
minimize #0 + #1 + #2
  made0 <= 4
  made1 <= 4
  made2 <= 4
  -made0 - #0 <= -5
  -#0 <= 0
  -made1 + #0 - #1 <= -7
  -#1 <= 0
  -made2 + #1 - #2 <= -2
  -#2 <= 0
#0 is definitions[0]
#1 is definitions[1]
#2 is definitions[2]
Map { "backlog0": 1, "backlog1": 4, "backlog2": 2 }
The convex cost comes to 7.
```

- **Names.** `Definitions(list)` fails with a `BadName` if a name is `defined_twice`, or is
  `used_too_early`, in its own definition or an earlier one. That gives the `index` of the first
  definition at fault, the `name` and the `mistake`.
- **A misspelled defined name is a new free variable.** If you define `late` and write `Late <= 3`,
  that's accepted, and doesn't limit `late`. The only sign is one more name in `variables`.
- **Columns and rows.** A defined name has neither. A bend in a definition gets one helper however
  often it's used, and none if it's unused, so one that's only for a report may bend any way.
- **Refusals.** If the misused bend is in a definition, `refusal.use` has that `definition`'s name,
  and the `path` of the use that pushes it. The message then begins as in `the maximum at
  definitions[1], in backlog1, used at constraints[3].left`.
- **Labels and values.** Ask the problem, by `curvature_of(formula)`, `evaluate(formula, values)`
  and `definition_values(values)`. For one definition, pass `Expr.variable(name)`. A value that you
  supply for a defined name is ignored. **An expression's own `curvature()` and `evaluate(values)`
  take every name for a variable,** since it doesn't know its problem.

## Reading the result
- **Columns** are `variables` and then `helpers`. **Every column is free,** so tell a solver that
  assumes `x >= 0` otherwise. Your variables may be declared whole numbers, but not the helpers.
- **The objective** is `goal`, the terms in `objective`, and the constant `offset`.
- **Each row** has `terms`, a `relation`, a `bound` and its `source`. Row i restates constraint i,
  and the helpers' rows follow.
- **A coefficient** has `numerator()` and `denominator()`, of any size, and `to_float()`, which
  gives the nearest float, or none if that would be infinite.
- **Each helper** has the `expression` that it stands for, and its `path`. A solver may leave slack
  in a helper, so use `problem.evaluate` for the expression's true value. Each such call works out
  the definitions again. So for many helpers, add `problem.definition_values(values)` to your values
  once, and then call each expression's own `evaluate`.

## The text for a solver
`rewritten.lp_text()` returns the text of an LP file. Column j is `cj`, row i is `ri`, the objective
is `obj`, and every column is marked free. Your own names don't appear. A long sum has eight terms
on each line.

```stet
import plan/linform { Expr, Fraction, Problem, linearize }

fn main() {
  x = Expr.variable("x")
  y = Expr.variable("y")
  cost = x.minus(3).abs().plus(y.times(Fraction(1, 2)))
  rewritten = linearize(Problem.minimize(cost, [x.min(y).at_least(4)]))
  Console.print(rewritten.lp_text())

  // A solver reads that, and reports these. Some solvers leave out the columns that are 0.
  answer = Map<Text, F64>.of_pairs([("c1", 4.0), ("c2", 1.0), ("c3", 4.0), ("c0", 4.0)])
  solution = List.filled_by(rewritten.column_count(), j => answer.get("c{j}") else 0.0)
  Console.print("{rewritten.drop_helpers(solution)}")
}
```

```text
Minimize
 obj: 0.5 c1 + c2
Subject To
 r0: c3 >= 4
 r1: c0 - c2 <= 3
 r2: -c0 - c2 <= -3
 r3: c0 - c3 >= 0
 r4: c1 - c3 >= 0
Bounds
 c0 free
 c1 free
 c2 free
 c3 free
End

Map { "x": 4, "y": 4 }
```

**Read the answer by name, and not by position,** since a solver may list the columns in the order
that it met them. What it says of `ri` is about `rewritten.rows[i]`.

**No real solver has been tried,** so check two things on yours. The text has `offset` as the
objective's last term, but whether the best value includes it is up to the solver. So is what it
makes of tiny and huge numbers, such as 1e-12 and 1e30, which it may take for 0 and infinity.

The call fails with an `Unwritable`, in which a `Place` is `objective` or `row(i)`:

| Reason | When |
|-|-|
| `no_columns` | The problem has no variables. |
| `no_exact_decimal(place, number)` | A number's decimal would never end, as for 1/3. |
| `bad_column(place, column)` | A sum that you edited has an unknown, repeated or unsorted column. |

**Nothing is rounded,** and no row is multiplied through for you. To get rid of a third, multiply
both sides of its constraint by 3, or the objective, or round it yourself. Inside a bend, move it
out first: `abs(x/3 - 1) <= 2` is `abs(x - 3) <= 6`. Decimals are written in full, and some solvers
limit a number's or a line's length. `Fraction.from_float(0.1)` has 55 places, so use
`Fraction.parse` for what people wrote.

## Large problems
All the times here are rough, and may be two or three times as long on your machine.

Trees may be of any depth. The worst of 200,000 absolute errors takes about a second, with its LP
text. A backlog and its running cost, defined over 100,000 periods, take a few seconds. So do
100,000 short limits on differences within one running total, such as `cash{t} >= cash0`, in any
order.

These shapes cost far more:
- **An expression that's used twice without a name counts as two trees,** and its bends get helpers
  in both. Thirty rounds of `balance = balance.plus(balance.times(rate))` won't fit in memory. Make
  each period's balance a definition.
- **A row has a term for each variable behind it.** Limits in n periods, on a stock that gains a
  variable in each, have about n²/2 terms. Give the stock a variable for each period instead, and
  tie it to the last by an equation, such as `next.equal_to(stock.plus(made))`. Keep a formula that
  bends as a definition, though, since nothing checks which way a variable of yours is pushed.
- **A chain of factors makes long coefficients.** A stock that keeps 0.999 of itself in each of
  8,760 hours can take 20 seconds, and 115 MB of LP text. Give it a variable for each period too.
- **Numbers from floats make such a chain far slower,** and do the same to evaluating a sum with
  many denominators. Either can then take minutes. Use `Fraction.parse("0.999")` or
  `Fraction(999, 1000)` in place of `from_float`.
- **Each call of `problem.evaluate` works out the definitions that it needs.** For many formulas,
  use `definition_values` once, as "Reading the result" describes.

Thousands of variables that cancel out of each row are slow too, if they're written in different
definitions. They don't fill the memory.

| Slow | Write instead |
|-|-|
| `a{t} - b{t}` in each period, where both totals gain `x{t}`. 8,760 periods take about 15 seconds. | Keep a total of just what differs, such as `lead{t} = lead{t-1} + y`. |
| The same, where each total also feeds back on itself from 32 or more periods before. That's several times slower again. | Do likewise, and give the total its opening balance in a single definition. |
| One such difference, like `a8760 - b8760`, in many rows. | Make that difference a definition. |
| `cash{t} >= floor`, where `cash0` and `floor` each list the same 5,000 holdings. | Name the holdings' sum, and use it in both. |
| A total that adds thousands of loans and later takes each off again, with short rows that span both. | Put those limits on a total that leaves the loans out. |

## What's proved
These hold of every call that returns or fails, for all rational values of the variables. They're
about exact numbers. A solver that works in floats rounds, so its answer may miss a row slightly,
and nothing is proved of such an answer. `problem.evaluate` shows what it does to your formulas.

**Your formula,** taken by itself, so that every name in it is a variable
- Each call that builds an expression, a constraint or a problem means what its name says. For
  example, `a.minus(b)` always has a's value minus b's. If you pass a `Numeric` or an `Operand` of
  your own, the proof starts from what it converts itself to.
- `evaluate` gives that same value. It fails exactly when a variable has no value, and names one.
- Between any two points, a node that's labeled convex is never above the straight line that joins
  its values there, a concave one is never below it, and a linear one is on it.

**Your definitions**
- A list is refused exactly when a name is defined twice or used too early. The failure gives the
  first definition at fault, and a mistake that it really makes.
- Definitions put no limit on your variables, and a formula that uses them has the same value as it
  would written out.
- `curvature_of` gives the label of the formula written out.
- `problem.evaluate` and `definition_values` give those values, whatever you supply for a defined
  name. They fail exactly when a variable of the written-out formulas has no value, and name one.
- A refusal for a bend in a definition names that definition. It also leads to a name in the
  objective or a constraint through which that bend, or an identical one, is used the wrong way.
- The rules below hold with definitions too. Read "your problem" as the problem written out.

**The rewriting**
- Any solution of the rows is, with its helpers dropped, a solution of your problem, and is at least
  as good there. Any solution of your problem extends to one of the rows, with the same value. So
  the two problems have the same best value, if they have one.
- A problem is refused exactly when it uses a bend in the wrong direction, and the refusal's path
  leads to such a bend. It's only tested that the path never leads to one that's multiplied by 0.
- A problem with no bends is accepted, and gains no helpers and no rows.
- `variables` lists each variable of your problem once, and nothing else, so no defined name. In the
  objective and in each row, every term's column exists, the columns are in order with none twice,
  and no coefficient is 0.

**The map back**
- `drop_helpers` gives each variable its column's value, and returns no other names. This is proved
  for a solution of Fractions, and the same code serves other types.
- Each helper's path leads to the maximum, minimum or absolute value that it stands for.
- Row i has constraint i as its source, and the remaining rows have helpers.
- Each row says what its source does, when every helper equals its bend. In a constraint's row, the
  sum minus the bound is your left side minus your right. In a helper's row, it's the argument minus
  the bend, where an absolute value's argument may be negated.

**The LP text**
- The text is the goal, the objective, each row once and in order, and a `free` line for every
  column, laid out as above, and nothing else. No sum names a column that isn't marked free.
- Each number is a decimal with no exponent, and has exactly its fraction's value.
- The call fails exactly when there are no columns, a sum has a bad column, or it finds no decimal
  for a number. It's only tested that it finds one for every number that has one.

**Numbers**
- Fractions are made from integers, and add, subtract, multiply, divide and `compare`, exactly.
  Beyond 64 bits, this relies on the claims of Stet's `big` package, and each call checks that it
  reduces the fraction by a true common divisor.

The main claims are in linform.stet, and the others are in src/expression.stet, src/problem.stet,
src/naming.stet, src/linear.stet, src/decimals.stet and src/fraction.stet. Most of their terms are
defined in src/meaning.stet, src/direction.stet, src/bending.stet and src/lp_layout.stet.

Your own claims can build on these, by naming `Assignment` and `Point`, as tests/caller.stet does.
With definitions, they cover each assignment for which `at.obeys(problem.definitions.list)`.

## What's only tested
Tests check the following, and no proof covers it.
- That every call finishes without a panic, and its time and memory. So it's only tested that
  nothing does the work of writing definitions out (test/many_definitions.stet), that differences
  within a running total are quick, and that terms that cancel don't fill the memory
  (test/limits_on_totals.stet and test/drawn_limits_on_totals.stet).
- The order of the variables and of the helpers and their rows, and which misuse is reported first.
- That each bend gets just one helper and one set of rows, however often its definition is used, and
  none if it's unused.
- The shape of the tree that a builder makes, and which side of a constraint is which. Only their
  values are proved, and the claims on the rewriting start from the tree. So it's only tested that
  the tree has just the bends and the variables that you wrote, at the paths that you'd expect.
- That fractions are in lowest terms, and so that `==` compares their values.
- Printing, `parse` and its limits, that `from_float` is exact, and that `to_float` is the nearest.
- That the LP text has no needless zeros, which reason a failure gives, and that a reader gets the
  same rows back from the text. That reader is the tests' own, and not a real solver's.
- That the examples above are proved and released in a program that imports the package, and that
  the package's claims are proved there too (test/imported.sh).

The tests also solve small random problems twice, by their rows and by trying every way that their
bends could go, and compare the best values. Larger ones, with 12 variables and dozens of bends, are
checked row by row. Both kinds include coefficients past 64 bits. Small ones with definitions are
solved the same way, and their refusals, helpers, labels and values are compared with those of the
problem written out. The tests use no outside solver.

# linform

A Stet package that rewrites objectives and constraints with maximums, minimums and absolute values
as plain linear ones. It returns rows of exact coefficients for any solver, with a map back to your
expressions. It doesn't solve them.

Add it to a program with `stet add PATH/TO/linform plan/linform`.

```stet
import plan/linform { Expr, Fraction, Problem, linearize }

fn main() {
  x = Expr.variable("x")
  y = Expr.variable("y")
  cost = x.minus(3).abs().plus(y.times(Fraction(1, 2)))
  rewritten = linearize(Problem.minimize(cost, [x.min(y).at_least(4)]))
  Console.print("{rewritten}")

  // Give rewritten.objective and rewritten.rows to a solver. It returns a value for each column.
  values = rewritten.drop_helpers([4.0, 4.0, 1.0, 4.0])
  Console.print("{values}")
}
```

```text
minimize 1/2 y + #0
  #1 >= 4
  x - #0 <= 3
  -x - #0 <= -3
  x - #1 >= 0
  y - #1 >= 0
#0 is objective[0]
#1 is constraints[0].left
Map { "x": 4, "y": 4 }
```

demo/main.stet fits a line by its worst absolute error.

## Stating a problem
| To make | Write |
|-|-|
| An exact number | `Fraction(1, 3)`, `Fraction.parse("0.1")`, `Fraction.from_float(f)` |
| A leaf | `Expr.variable("x")`, `Expr.constant(3)` |
| A weighted sum | `a.plus(b)`, `a.minus(b)`, `a.times(number)`, `Expr.sum(list)` |
| A bend | `a.abs()`, `a.max(b)`, `a.min(b)`, `Expr.maximum(list)`, `Expr.minimum(list)` |
| A constraint | `a.at_most(b)`, `a.at_least(b)`, `a.equal_to(b)` |
| A problem | `Problem.minimize(a, constraints)`, `Problem.maximize(a, constraints)` |

A `number` is an Int or a Fraction, and `b` may be one too. Every node has a `curvature()`, which is
`linear`, `convex`, `concave` or `unknown`. `operator()`, `arguments()` and `nodes()` take a tree
apart, and `evaluate(values)` works out its exact value.

A maximum or an absolute value may be minimized or bounded from above, and a minimum may be
maximized or bounded from below. A negative factor swaps the two. An equation, and the inside of an
absolute value, have to be linear. Otherwise `linearize` fails with a `Refusal`, such as:

    the minimum at objective[2][0] can only be maximized or bounded from below, but it's minimized or bounded from above

A path gives the argument to take at each level, from 0, and `problem.node_at(path)` follows it.

## Reading the result
- **Columns** are `variables` and then `helpers`. **Every column is free,** so tell a solver that
  assumes `x >= 0` otherwise. Your variables may be declared whole numbers, but not the helpers.
- **The objective** is `goal`, the terms in `objective`, and the constant `offset`.
- **Each row** has `terms`, a `relation`, a `bound` and its `source`. Row i restates constraint i,
  and the helpers' rows follow.
- **A coefficient** has `numerator()` and `denominator()`, of any size, and `to_float()`.
- **Each helper** has the `expression` that it stands for, and its `path`. A solver may leave slack
  in a helper, so use `evaluate` for the expression's true value.

Trees may be of any depth. The worst of 200,000 absolute errors, which makes 600,000 rows, takes
about half a second.

## What's proved
These hold of every call of `linearize` that returns or is refused, for all rational values of the
variables. Its claims are in linform.stet, in terms that src/meaning.stet and src/direction.stet
define.
- Any solution of the rows is, with its helpers dropped, a solution of your problem, and is at least
  as good there. Any solution of your problem extends to one of the rows, with the same value. So
  the two problems have the same best value, if they have one.
- A problem is refused exactly when it uses a bend in the wrong direction, and the refusal's path
  leads to such a bend.
- A problem with no bends is accepted, and gains no helpers and no rows.
- Fractions add, subtract, multiply and compare exactly. Beyond 64 bits, that a fraction is reduced
  by a true common divisor is checked on every call.

## What's only tested
- That the calls which build a tree build the one that you meant, and that `linearize` always
  finishes without a panic.
- That a convex label means bending upward, and likewise for the others.
- The helpers' paths, the rows' sources and order, and which misuse is reported first.
- That terms are in order of column with no repeats or zeros, and fractions in lowest terms.
- `evaluate`, printing, and a fraction's division, parsing and conversion to and from floats.

The tests also solve random problems twice, by their rows and by trying every way that their bends
could go, and compare the best values.

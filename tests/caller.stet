// A program that has numbers and operands of its own, and a claim that relies on the package's.
// test/imported.sh releases it from outside the package.
import linform { Assignment, Expr, Fraction, LinearProblem, Numeric, Operand, Point, Problem }

data Percent { points: Int }

Percent is Numeric {
  fn to_fraction(self) -> Fraction { Fraction(@points, 100) }
}

data Product { name: Text }

Product is Operand {
  fn to_expr(self) -> Expr { Expr.variable(@name) }
}

fn plan(made: Expr, sold: Expr, room: Expr) -> LinearProblem {
  // Whatever a solver finds, what isn't sold fits in the room.
  claim if succeeds {
    every point: Point {
      every at: Assignment {
        if point.agrees_with(at, result) and point.meets_all(result.rows) {
          at.value(made).plus(at.value(sold).negated()).is_at_most(at.value(room))
        }
      }
    }
  }

  linform.linearize(Problem.minimize(room, [made.minus(sold).at_most(room)]))
}

fn main() {
  sold = Expr.variable("tea").times(Percent { points: 5 }).min(Product { name: "jam" })
  rewritten = plan(Expr.variable("made"), sold, Expr.variable("room"))
  if not "{rewritten}".contains("1/20 tea - #0 >= 0\n  jam - #0 >= 0") { panic("wrong rows") }
}

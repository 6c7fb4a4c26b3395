// Fits a line to some readings, so that its worst absolute error is as small as it can be.
import linform { Expr, Fraction, Problem, linearize }

const readings = [(0, 1), (1, 3), (2, 4)]

fn main() {
  slope = Expr.variable("slope")
  start = Expr.variable("start")
  errors = readings.map(((hour, level)) => slope.times(hour).plus(start).minus(level).abs())
  worst = Expr.maximum(errors)
  Console.print("The worst error is {worst}, which is {worst.curvature()}.\n")

  rewritten = linearize(Problem.minimize(worst, [start.at_least(0)]))
  Console.print("{rewritten}\n")

  // A solver would be given rewritten.objective and rewritten.rows. This is its answer, which has
  // a value for each column: the two variables, and then the four helpers.
  solution = [Fraction(3, 2), Fraction(5, 4)].list() + List.filled(4, Fraction(1, 4))

  values = rewritten.drop_helpers(solution)
  for name, value in values { Console.print("{name} = {value}") }
  Console.print("The worst error is then {worst.evaluate(values)}.\n")

  // No linear problem asks for the largest worst error.
  _ = linearize(Problem.maximize(worst)) catch refusal {
    Console.print("Refused: {refusal}.")
    return
  }
}

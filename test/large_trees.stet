// Very wide and very deep problems that have no definitions. Work that grew with the square of
// their size, or a recursion over them, would never get to the end.
import linform { Expr, Fraction, Problem, linearize }
import ./support/measuring { run_case }

const size = 200_000

fn main() {
  run_case("the worst of many errors", fit_many_readings)
  run_case("a sum built one term at a time", add_one_at_a_time)
  run_case("maximums nested in each other", carry_a_backlog)
  run_case("a misuse at the bottom of a deep tree", refuse_deep_down)
  run_case("a stock that decays for ten years", decay_daily)
  run_case("a sum with many denominators", add_relative_errors)
  run_case("the LP text of many rows", write_many_rows)
  run_case("the LP text of long decimals", write_long_decimals)
}

fn fit_many_readings() -> Bool {
  slope = Expr.variable("slope")
  start = Expr.variable("start")
  errors = List.filled_by(size, i => slope.times(Fraction(i, 60)).plus(start).minus(i % 97).abs())
  rewritten = linearize(Problem.minimize(Expr.maximum(errors)))
  rewritten.helpers.size == size + 1 and rewritten.rows.size == 3 * size
}

fn add_one_at_a_time() -> Bool {
  var total = Expr.constant(0)
  for i in 1..=size { total = total.plus(Expr.variable("x{i}").times(i)) }
  rewritten = linearize(Problem.maximize(total))
  ones = rewritten.drop_helpers(List.filled(size, Fraction(1)))
  rewritten.objective.size == size
    and total.evaluate(ones) == Fraction(size * (size + 1) / 2)
    and "{total}".ends_with(" + {size} x{size}")
}

fn carry_a_backlog() -> Bool {
  var backlog = Expr.constant(0)
  for hour in 0..size {
    backlog = backlog.plus(5).minus(Expr.variable("made{hour}")).max(0)
  }

  original = Problem.minimize(backlog)
  rewritten = linearize(original)
  first_hour = original.node_at(rewritten.helpers[size - 1].path) else return false
  rewritten.rows.size == 2 * size
    and "{first_hour}" == "max(0 + 5 - made0, 0)"
    and "{rewritten}".count("\n") == 3 * size
}

fn refuse_deep_down() -> Bool {
  x = Expr.variable("x")
  var nested = x.min(0)
  for _ in 0..size { nested = nested.max(x) }
  _ = linearize(Problem.minimize(nested)) catch refusal { return refusal.path.steps().size == size }
  false
}

fn decay_daily() -> Bool {
  days = 3650
  kept = Fraction.from_float(0.999) else return false
  var stock = Expr.variable("opening")
  for day in 0..days { stock = stock.times(kept).plus(Expr.variable("made{day}")) }
  left = linearize(Problem.maximize(stock)).objective[0].coefficient
  left.numerator() == kept.numerator().pow(days)
    and left.denominator() == kept.denominator().pow(days)
}

fn add_relative_errors() -> Bool {
  readings = List.filled_by(10_000, i => 100_000 + 79 * i)
  errors =
    readings.map(reading => Expr.variable("guess").minus(reading).times(Fraction(1, reading)))
  row = linearize(Problem.minimize(Expr.sum(errors).abs())).rows[0]
  weight = row.terms[0].coefficient.to_float() else return false
  row.bound == Fraction(readings.size)
    and (weight - readings.sum(reading => 1.0 / F64(reading))).abs() < 1e-12
}

fn write_many_rows() -> Bool {
  a = Expr.variable("a")
  b = Expr.variable("b")
  errors = List.filled_by(size, i => a.times(i + 1).plus(b).minus(5).abs())
  text = linearize(Problem.minimize(Expr.maximum(errors))).lp_text()
  text.count("\n r") == 600_000 and text.count(" free\n") == 200_003
}

fn write_long_decimals() -> Bool {
  days = 3650
  var stock = Expr.variable("opening")
  for day in 0..days {
    stock = stock.times(Fraction(999, 1000)).plus(Expr.variable("made{day}"))
  }

  digits = "{Fraction(999).numerator().pow(days)}".pad_start(3 * days, '0')
  linearize(Problem.maximize(stock)).lp_text().starts_with("Maximize\n obj: 0.{digits} c0 + ")
}

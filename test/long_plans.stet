// Runs plans of many periods through the built package. Written out, each would take work that
// grows with the square of its length, or doubles with each period.
import linform { Constraint, Definition, Definitions, Expr, Fraction, Problem, linearize }

const periods = 100_000

// Each case takes a second or two at most, so this leaves room for a slow or busy machine.
const time_limit = 20s

fn main() {
  timed("thirty years of interest", compound_monthly)
  timed("stages that each use the last twice", run_stages)
  timed("a backlog and its running cost", carry_a_backlog)
  timed("a misuse behind many definitions", refuse_far_back)
  timed("the total of every period's stock", hold_stock)
  timed("a limit on a short total in each period", () => limit_cash(is_backward: false))
  timed("the same limits, from the last to the first", () => limit_cash(is_backward: true))
  timed("many deviations from one mean", () => deviate_from_the_mean(periods, 1))
  timed("deviations that have many terms in common", () => deviate_from_the_mean(20_000, 30))
  timed("a total that repeats its change of a year ago", repeat_last_years_change)
}

fn timed<E>(title: Str, work: fn() -> Bool fails E) fails E {
  start = Clock.monotonic()
  if not work() { panic("wrong answer for {title}") }
  elapsed = Clock.monotonic() - start
  Console.print("{title}: {elapsed}")
  if elapsed > time_limit { panic("that took too long") }
}

fn v(name: Str) -> Expr { Expr.variable(name) }

// Returns a use of the new definition.
fn define(edit list: List<Definition>, name: Str, formula: Expr) -> Expr {
  list.push(Definition { name, formula })
  v(name)
}

fn compound_monthly() -> Bool {
  var list = List<Definition>(), balance = define(edit list, "s0", v("open"))
  for t in 1..=360 {
    balance =
      define(edit list, "s{t}", balance.plus(balance.times(Fraction(1, 100))).plus(v("d{t}")))
  }

  plan = Problem.maximize(balance, [v("s1").equal_to(50)], Definitions(list))
  growth = linearize(plan).objective[0].coefficient
  rate = Fraction(101, 100)
  growth.numerator() == rate.numerator().pow(360)
    and growth.denominator() == rate.denominator().pow(360)
}

fn run_stages() -> Bool {
  var list = List<Definition>(), values = Map<Text, Fraction>()
  var end = define(edit list, "e0", Expr.constant(0))
  for t in 1..=1000 {
    end = define(edit list, "e{t}", end.plus(v("p{t}")).max(end.plus(v("q{t}"))))
    values["p{t}"] = Fraction(1)
    values["q{t}"] = Fraction(2)
  }

  plan = Problem.minimize(end, [], Definitions(list))
  rewritten = linearize(plan)
  rewritten.helpers.size == 1000
    and rewritten.rows.size == 2000
    and "{rewritten.helpers[999].expression}" == "max(e999 + p1000, e999 + q1000)"
    and plan.evaluate(end, values) == Fraction(2000)
    and complaint(Problem { ..plan, goal: :maximize })
      .starts_with("the maximum at definitions[1000], in e1000, used at objective,")
}

fn complaint(plan: Problem) -> Text {
  _ = linearize(plan) catch refusal { return "{refusal}" }
  "none"
}

fn carry_a_backlog() -> Bool {
  var list = List<Definition>(), values = Map<Text, Fraction>()
  var backlog = define(edit list, "b0", Expr.constant(0))
  var cost = define(edit list, "cost0", Expr.constant(0))
  for t in 1..=periods {
    backlog = define(edit list, "b{t}", backlog.plus(5).minus(v("m{t}")).max(0))
    cost = define(edit list, "cost{t}", cost.plus(backlog))
    values["m{t}"] = Fraction(4)
  }

  plan = Problem.minimize(cost, [], Definitions(list))
  rewritten = linearize(plan)
  rewritten.helpers.size == periods
    and rewritten.rows.size == 2 * periods
    and plan.evaluate(cost, values) == Fraction(5_000_050_000)
    and plan.definition_values(values)["b{periods}"] == Fraction(periods)
    and list[2..].all(definition => plan.curvature_of(v(definition.name)) == :convex)
    and "{plan}{rewritten}".size < 200 * periods
}

fn refuse_far_back() -> Bool {
  var list = List<Definition>(), last = define(edit list, "a0", v("x").min(0))
  for t in 1..=periods { last = define(edit list, "a{t}", last.max(last.plus(1))) }
  complaint(Problem.minimize(last, [], Definitions(list)))
    .starts_with("the minimum at definitions[0], in a0, used at objective,")
}

// Each constraint is the difference of two long totals.
fn hold_stock() -> Bool {
  var list = List<Definition>(), limits = List<Constraint>(), stocks: List<Expr> = [v("opening")]
  for t in 0..periods {
    stocks.push(define(edit list, "stock{t}", stocks[t].plus(v("made{t}")).minus(5)))
    limits.push(stocks[t + 1].minus(stocks[t]).at_most(2))
  }

  rewritten = linearize(Problem.minimize(Expr.sum(stocks), limits, Definitions(list)))
  rewritten.objective[1].coefficient == Fraction(periods)
    and rewritten.rows.all(row => row.terms.size == 1 and row.bound == Fraction(7))
}

// Each row has a long chain of definitions behind it, which comes to just a few variables.
fn limit_cash(is_backward: Bool) -> Bool {
  bonds = 10
  var list = List<Definition>(), limits = List<Constraint>(), cash = Expr.constant(0)
  for t in 0..periods {
    income = define(edit list, "income{t}", v("bond{t % bonds}").times(3))
    cash = define(edit list, "cash{t}", cash.plus(income).minus(1))
    limits.push(cash.at_least(0))
  }

  if is_backward { limits.reverse() }
  var rows = linearize(Problem.maximize(cash, limits, Definitions(list))).rows
  if is_backward { rows.reverse() }
  for t, row in rows {
    if row.bound != Fraction(t + 1) or row.terms[0].coefficient != Fraction(3 * (t / bonds + 1)) {
      return false
    }
  }

  rows.size == periods
}

fn deviate_from_the_mean(count: Size, common_terms: Size) -> Bool {
  var list = List<Definition>(), gains = List<Expr>()
  common = Expr.sum(List.filled_by(common_terms, i => v("y{i}")))
  for t in 0..count {
    gains.push(define(edit list, "gain{t}", v("x").times(t).plus(common)))
  }

  mean = define(edit list, "mean", Expr.sum(gains).times(Fraction(1, count)))
  risk = Expr.sum(gains.map(gain => gain.minus(mean).abs()))
  rows = linearize(Problem.minimize(risk, [], Definitions(list))).rows
  rows.size == 2 * count and rows[0].terms[0].coefficient == Fraction(1 - count, 2)
}

// Each definition is reached in many ways, and the limits go from the last to the first.
fn repeat_last_years_change() -> Bool {
  var list = List<Definition>(), sales = List.filled(53, Expr.constant(0))
  for t in 0..periods {
    change = sales[t + 1].minus(sales[t]).plus(v("push{t % 10}"))
    sales.push(define(edit list, "sales{t}", sales[t + 52].plus(change)))
  }

  limits = sales[53..].reversed().map(total => total.at_least(0))
  rows = linearize(Problem.maximize(v("push0"), limits, Definitions(list))).rows

  // A push counts once, and again in each later year.
  pushes = List.filled_by(periods / 10, i => (periods - 1 - 10 * i) / 52 + 1).sum()
  rows.size == periods and rows[0].terms[0].coefficient == Fraction(pushes)
}

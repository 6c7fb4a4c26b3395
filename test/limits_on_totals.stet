// Plans that have many short rows on running totals, or on their differences. Each row has far more
// behind it than it comes to, and that mustn't cost too much time or memory.
import linform {
  Constraint, Definition, Definitions, Expr, Fraction, LinearProblem, Problem, linearize,
}
import random
import /tests/shorthand { define, named, v }
import ./support/measuring { Budget, run_case }

fn main() {
  run_case("two totals that cancel", () => nearly_cancel(4380), Budget {
    time: 30s,
    megabytes: 200,
  })

  run_case("twice the periods", () => nearly_cancel(8760), Budget { time: 120s, megabytes: 400 })

  budget = Budget { time: 30s, megabytes: 1000 }
  run_case("an opening balance of many holdings", keep_many_holdings, budget)
  run_case("the remaining cost, from hour 1", limit_remaining_cost, budget)
  run_case("each 30 days' cost, in three orders", limit_rolling_cost, budget)
  run_case("the last balance is the highest", end_highest, budget)
  run_case("an opening balance with a named part", keep_named_opening, budget)
  run_case("a year's gain that has no name", fit_unnamed_gain, budget)

  periods = 100_000
  run_case("the total of every period's stock", () => hold_stock(periods))
  run_case("a limit on a short total in each period", () => limit_cash(periods, is_backward: false))
  run_case("the same limits, from last to first", () => limit_cash(periods, is_backward: true))
  run_case("a total that repeats its change of a year ago", () => repeat_last_years_change(periods))
}

fn holdings() -> Expr { Expr.sum(List.filled_by(5000, i => v("h{i}"))) }

// Returns a row's terms, such as "3 bond1", in order of column.
fn terms_of(rewritten: LinearProblem, row: Size) -> List<Text> {
  rewritten.rows[row].terms.map(term => "{term.coefficient} {rewritten.variables[term.column]}")
}

fn row_is(rewritten: LinearProblem, row: Size, terms: List<Text>, bound: Int) -> Bool {
  terms_of(rewritten, row).sorted() == terms.sorted()
    and rewritten.rows[row].bound == Fraction(bound)
}

fn nearly_cancel(periods: Size) -> Bool {
  var list = List<Definition>(), limits = List<Constraint>()
  list.push(named("a0", Expr.constant(0)))
  list.push(named("b0", Expr.constant(0)))
  for t in 1..=periods {
    list.push(named("a{t}", v("a{t - 1}").plus(v("x{t}")).plus(v("y"))))
    list.push(named("b{t}", v("b{t - 1}").plus(v("x{t}"))))
    limits.push(v("a{t}").minus(v("b{t}")).at_most(t))
  }

  rewritten = linearize(Problem.maximize(v("y"), limits, Definitions(list)))
  periods.all_below(row => row_is(rewritten, row, ["{row + 1} y"], row + 1))
}

fn minimize_cost(limits: List<Constraint>) -> LinearProblem {
  var list = List<Definition>()
  list.push(named("stock0", v("open")))
  list.push(named("cost0", Expr.constant(0)))
  for t in 1..=8760 {
    list.push(named("stock{t}", v("stock{t - 1}").plus(v("made{t % 168}")).minus(5)))
    list.push(named("cost{t}", v("cost{t - 1}").plus(v("stock{t}"))))
  }

  linearize(Problem.minimize(v("cost8760"), limits, Definitions(list)))
}

fn cost_limit(from: Int, to: Int) -> Constraint {
  v("cost{to}").minus(v("cost{from}")).at_most(100_000)
}

fn limit_remaining_cost() -> Bool {
  rewritten = minimize_cost(List.filled_by(8760, i => cost_limit(i + 1, 8760)))
  rewritten.rows.size == 8760
    and rewritten.rows[0].terms.size == 169
    and terms_of(rewritten, 0).has("8759 open")
    and rewritten.rows[0].bound == Fraction(191_965_895)
    and row_is(rewritten, 8759, [], 100_000)
}

fn limit_rolling_cost() -> Bool {
  starts = List.filled_by(8040, i => i + 1)
  forward = minimize_cost(starts.map(t => cost_limit(t, t + 720)))
  var shuffled = starts, rng = random.new(1)
  rng.shuffle(edit shuffled)
  for order in [starts.reversed(), shuffled] {
    rows = minimize_cost(order.map(t => cost_limit(t, t + 720))).rows
    for i, t in order {
      expected = forward.rows[t - 1]
      if rows[i].terms != expected.terms or rows[i].bound != expected.bound { return false }
    }
  }

  forward.rows.size == 8040
    and forward.rows.all(row => row.terms.size == 169)
    and terms_of(forward, 0).has("720 open")
    and forward.rows[0].bound == Fraction(1_401_400)
}

// The list ends with the definition of cash0.
fn maximize_cash(
  take list: List<Definition>,
  periods: Size,
  limits: List<Constraint>,
) -> LinearProblem {
  for t in 1..=periods {
    list.push(named("cash{t}", v("cash{t - 1}").plus(v("bond{t % 10}").times(3)).minus(1)))
  }

  linearize(Problem.maximize(v("cash{periods}"), limits, Definitions(list)))
}

fn end_highest() -> Bool {
  limits = List.filled_by(99_999, i => v("cash100000").at_least(v("cash{i + 1}")))
  rewritten = maximize_cash([named("cash0", v("open"))], 100_000, limits)
  first = List.filled_by(10, i => "{if i == 1 { 29_997 } else { 30_000 }} bond{i}")
  row_is(rewritten, 0, first, 99_999) and row_is(rewritten, 99_998, ["3 bond0"], 1)
}

fn keep_opening(opening: List<Definition>, periods: Size) -> LinearProblem {
  maximize_cash(
    opening,
    periods,
    List.filled_by(periods, i => v("cash{i + 1}").at_least(v("cash0"))),
  )
}

fn keep_named_opening() -> Bool {
  net = named("net", v("loan").minus(v("fee")))
  in_parts = keep_opening([net, named("cash0", v("net").plus(100))], 100_000)
  whole = keep_opening([named("cash0", net.formula.plus(100))], 100_000)
  row_is(in_parts, 0, ["3 bond1"], 1)
    and row_is(in_parts, 99_999, List.filled_by(10, i => "30000 bond{i}"), 100_000)
    and in_parts.lp_text() == whole.lp_text()
}

fn keep_many_holdings() -> Bool {
  rewritten = keep_opening([named("cash0", holdings())], 17_520)
  rewritten.column_count() == 5010
    and rewritten.rows.sum(row => row.terms.size) == 175_155
    and row_is(rewritten, 17_519, List.filled_by(10, i => "5256 bond{i}"), 17_520)
}

fn fit_unnamed_gain() -> Bool {
  var list = List<Definition>()
  list.push(named("b0", holdings()))
  for m in 1..=12 {
    list.push(named("b{m}", v("b{m - 1}").plus(v("deposit")).minus(1)))
  }

  gain = v("b12").minus(v("b0"))
  unnamed = fit(gain, list)
  list.push(named("gain", gain))
  unnamed.variables.size == 5001
    and unnamed.helpers.size == 100_001
    and unnamed.rows.size == 300_000
    and unnamed.rows.all(row => row.terms.size == 2)
    and unnamed.lp_text() == fit(v("gain"), list).lp_text()
}

fn fit(gain: Expr, list: List<Definition>) -> LinearProblem {
  errors = List.filled_by(100_000, i => gain.times(i + 1).minus(5).abs())
  linearize(Problem.minimize(Expr.maximum(errors), [], Definitions(list)))
}

// Each constraint is the difference of two long totals.
fn hold_stock(periods: Size) -> Bool {
  var list = List<Definition>(), limits = List<Constraint>(), stocks: List<Expr> = [v("opening")]
  for t in 0..periods {
    stocks.push(define(edit list, "stock{t}", stocks[t].plus(v("made{t}")).minus(5)))
    limits.push(stocks[t + 1].minus(stocks[t]).at_most(2))
  }

  rewritten = linearize(Problem.minimize(Expr.sum(stocks), limits, Definitions(list)))
  rewritten.objective[1].coefficient == Fraction(periods)
    and rewritten.rows.all(row => row.terms.size == 1 and row.bound == Fraction(7))
}

// Each row has a long chain of definitions behind it, which comes to just a few variables.
fn limit_cash(periods: Size, is_backward: Bool) -> Bool {
  bonds = 10
  var list = List<Definition>(), limits = List<Constraint>(), cash = Expr.constant(0)
  for t in 0..periods {
    income = define(edit list, "income{t}", v("bond{t % bonds}").times(3))
    cash = define(edit list, "cash{t}", cash.plus(income).minus(1))
    limits.push(cash.at_least(0))
  }

  if is_backward { limits.reverse() }
  var rows = linearize(Problem.maximize(cash, limits, Definitions(list))).rows
  if is_backward { rows.reverse() }
  for t, row in rows {
    if row.bound != Fraction(t + 1) or row.terms[0].coefficient != Fraction(3 * (t / bonds + 1)) {
      return false
    }
  }

  rows.size == periods
}

// Each definition is reached in many ways, and the limits go from the last to the first.
fn repeat_last_years_change(periods: Size) -> Bool {
  var list = List<Definition>(), sales = List.filled(53, Expr.constant(0))
  for t in 0..periods {
    change = sales[t + 1].minus(sales[t]).plus(v("push{t % 10}"))
    sales.push(define(edit list, "sales{t}", sales[t + 52].plus(change)))
  }

  limits = sales[53..].reversed().map(total => total.at_least(0))
  rows = linearize(Problem.maximize(v("push0"), limits, Definitions(list))).rows

  // A push counts once, and again in each later year.
  pushes = List.filled_by(periods / 10, i => (periods - 1 - 10 * i) / 52 + 1).sum()
  rows.size == periods and rows[0].terms[0].coefficient == Fraction(pushes)
}

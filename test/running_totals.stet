// Runs limits on differences of running totals through the built package, and checks their rows,
// their time and their memory.
import linform {
  Constraint, Definition, Definitions, Expr, Fraction, LinearProblem, Problem, linearize,
}
import random
import unix

// Each time leaves room for a slow or busy machine.
data Limits { time: Duration = 30s, megabytes: Int = 1000 }

fn main() {
  // The peak of memory never goes down, so the lowest limits come first.
  measured("two totals that nearly cancel", Limits { megabytes: 200 }, () => nearly_cancel(4380))
  measured("twice the periods", Limits { time: 120s, megabytes: 400 }, () => nearly_cancel(8760))
  measured("an opening balance of many holdings", Limits {}, keep_many_holdings)
  measured("the remaining cost, from hour 1", Limits {}, limit_remaining_cost)
  measured("each 30 days' cost, in three orders", Limits {}, limit_rolling_cost)
  measured("the last balance is the highest", Limits {}, end_highest)
  measured("an opening balance with a named part", Limits {}, keep_named_opening)
  measured("a year's gain that has no name", Limits {}, fit_unnamed_gain)
}

fn measured<E>(title: Str, limits: Limits, work: fn() -> Bool fails E) fails E {
  start = Clock.monotonic()
  if not work() { panic("wrong answer for {title}") }
  elapsed = Clock.monotonic() - start
  :ok(_, _, peak) = Process.resource_usage() else panic("can't measure memory")
  Console.print("{title}: {elapsed}, {peak / 1_000_000} MB so far")
  if elapsed > limits.time { panic("that took too long") }
  if peak >= limits.megabytes * 1_000_000 { panic("that took too much memory") }
}

fn v(name: Str) -> Expr { Expr.variable(name) }

fn define(edit list: List<Definition>, name: Str, formula: Expr) {
  list.push(Definition { name, formula })
}

fn holdings() -> Expr { Expr.sum(List.filled_by(5000, i => v("h{i}"))) }

// Returns a row's terms, such as "3 bond1", in order of column.
fn terms_of(rewritten: LinearProblem, row: Size) -> List<Text> {
  rewritten.rows[row].terms.map(term => "{term.coefficient} {rewritten.variables[term.column]}")
}

fn row_is(rewritten: LinearProblem, row: Size, terms: List<Text>, bound: Int) -> Bool {
  terms_of(rewritten, row).sorted() == terms.sorted()
    and rewritten.rows[row].bound == Fraction(bound)
}

fn nearly_cancel(periods: Size) -> Bool {
  var list = List<Definition>(), limits = List<Constraint>()
  define(edit list, "a0", Expr.constant(0))
  define(edit list, "b0", Expr.constant(0))
  for t in 1..=periods {
    define(edit list, "a{t}", v("a{t - 1}").plus(v("x{t}")).plus(v("y")))
    define(edit list, "b{t}", v("b{t - 1}").plus(v("x{t}")))
    limits.push(v("a{t}").minus(v("b{t}")).at_most(t))
  }

  rewritten = linearize(Problem.maximize(v("y"), limits, Definitions(list)))
  periods.all_below(row => row_is(rewritten, row, ["{row + 1} y"], row + 1))
}

fn minimize_cost(limits: List<Constraint>) -> LinearProblem {
  var list = List<Definition>()
  define(edit list, "stock0", v("open"))
  define(edit list, "cost0", Expr.constant(0))
  for t in 1..=8760 {
    define(edit list, "stock{t}", v("stock{t - 1}").plus(v("made{t % 168}")).minus(5))
    define(edit list, "cost{t}", v("cost{t - 1}").plus(v("stock{t}")))
  }

  linearize(Problem.minimize(v("cost8760"), limits, Definitions(list)))
}

fn cost_limit(from: Int, to: Int) -> Constraint {
  v("cost{to}").minus(v("cost{from}")).at_most(100_000)
}

fn limit_remaining_cost() -> Bool {
  rewritten = minimize_cost(List.filled_by(8760, i => cost_limit(i + 1, 8760)))
  rewritten.rows.size == 8760
    and rewritten.rows[0].terms.size == 169
    and terms_of(rewritten, 0).has("8759 open")
    and rewritten.rows[0].bound == Fraction(191_965_895)
    and row_is(rewritten, 8759, [], 100_000)
}

fn limit_rolling_cost() -> Bool {
  starts = List.filled_by(8040, i => i + 1)
  forward = minimize_cost(starts.map(t => cost_limit(t, t + 720)))
  var shuffled = starts, rng = random.new(1)
  rng.shuffle(edit shuffled)
  for order in [starts.reversed(), shuffled] {
    rows = minimize_cost(order.map(t => cost_limit(t, t + 720))).rows
    for i, t in order {
      expected = forward.rows[t - 1]
      if rows[i].terms != expected.terms or rows[i].bound != expected.bound { return false }
    }
  }

  forward.rows.size == 8040
    and forward.rows.all(row => row.terms.size == 169)
    and terms_of(forward, 0).has("720 open")
    and forward.rows[0].bound == Fraction(1_401_400)
}

// The list ends with the definition of cash0.
fn maximize_cash(
  take list: List<Definition>,
  periods: Size,
  limits: List<Constraint>,
) -> LinearProblem {
  for t in 1..=periods {
    define(edit list, "cash{t}", v("cash{t - 1}").plus(v("bond{t % 10}").times(3)).minus(1))
  }

  linearize(Problem.maximize(v("cash{periods}"), limits, Definitions(list)))
}

fn end_highest() -> Bool {
  limits = List.filled_by(99_999, i => v("cash100000").at_least(v("cash{i + 1}")))
  rewritten = maximize_cash([Definition { name: "cash0", formula: v("open") }], 100_000, limits)
  first = List.filled_by(10, i => "{if i == 1 { 29_997 } else { 30_000 }} bond{i}")
  row_is(rewritten, 0, first, 99_999) and row_is(rewritten, 99_998, ["3 bond0"], 1)
}

fn keep_opening(opening: List<Definition>, periods: Size) -> LinearProblem {
  maximize_cash(
    opening,
    periods,
    List.filled_by(periods, i => v("cash{i + 1}").at_least(v("cash0"))),
  )
}

fn keep_named_opening() -> Bool {
  net = Definition { name: "net", formula: v("loan").minus(v("fee")) }
  named = keep_opening([net, Definition { name: "cash0", formula: v("net").plus(100) }], 100_000)
  whole = keep_opening([Definition { name: "cash0", formula: net.formula.plus(100) }], 100_000)
  row_is(named, 0, ["3 bond1"], 1)
    and row_is(named, 99_999, List.filled_by(10, i => "30000 bond{i}"), 100_000)
    and named.lp_text() == whole.lp_text()
}

fn keep_many_holdings() -> Bool {
  rewritten = keep_opening([Definition { name: "cash0", formula: holdings() }], 17_520)
  rewritten.column_count() == 5010
    and rewritten.rows.sum(row => row.terms.size) == 175_155
    and row_is(rewritten, 17_519, List.filled_by(10, i => "5256 bond{i}"), 17_520)
}

fn fit_unnamed_gain() -> Bool {
  var list = List<Definition>()
  define(edit list, "b0", holdings())
  for m in 1..=12 {
    define(edit list, "b{m}", v("b{m - 1}").plus(v("deposit")).minus(1))
  }

  gain = v("b12").minus(v("b0"))
  unnamed = fit(gain, list)
  define(edit list, "gain", gain)
  unnamed.variables.size == 5001
    and unnamed.helpers.size == 100_001
    and unnamed.rows.size == 300_000
    and unnamed.rows.all(row => row.terms.size == 2)
    and unnamed.lp_text() == fit(v("gain"), list).lp_text()
}

fn fit(gain: Expr, list: List<Definition>) -> LinearProblem {
  errors = List.filled_by(100_000, i => gain.times(i + 1).minus(5).abs())
  linearize(Problem.minimize(Expr.maximum(errors), [], Definitions(list)))
}

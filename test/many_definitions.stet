// Plans with many definitions and few constraints. Written out, each would take work that grows
// with the square of its length, or doubles with each period. A plan that has many rows on a
// running total belongs in limits_on_totals.stet.
import linform { Definition, Definitions, Expr, Fraction, Problem, linearize }
import /tests/shorthand { complaint, define, v }
import ./support/measuring { run_case }

const periods = 100_000

fn main() {
  run_case("thirty years of interest", compound_monthly)
  run_case("stages that each use the last twice", run_stages)
  run_case("a backlog and its running cost", carry_a_backlog)
  run_case("a misuse behind many definitions", refuse_far_back)
  run_case("many deviations from one mean", () => deviate_from_the_mean(periods, 1))
  run_case("deviations that have many terms in common", () => deviate_from_the_mean(20_000, 30))
}

fn compound_monthly() -> Bool {
  var list = List<Definition>(), balance = define(edit list, "s0", v("open"))
  for t in 1..=360 {
    balance =
      define(edit list, "s{t}", balance.plus(balance.times(Fraction(1, 100))).plus(v("d{t}")))
  }

  plan = Problem.maximize(balance, [v("s1").equal_to(50)], Definitions(list))
  growth = linearize(plan).objective[0].coefficient
  rate = Fraction(101, 100)
  growth.numerator() == rate.numerator().pow(360)
    and growth.denominator() == rate.denominator().pow(360)
}

fn run_stages() -> Bool {
  var list = List<Definition>(), values = Map<Text, Fraction>()
  var end = define(edit list, "e0", Expr.constant(0))
  for t in 1..=1000 {
    end = define(edit list, "e{t}", end.plus(v("p{t}")).max(end.plus(v("q{t}"))))
    values["p{t}"] = Fraction(1)
    values["q{t}"] = Fraction(2)
  }

  plan = Problem.minimize(end, [], Definitions(list))
  rewritten = linearize(plan)
  rewritten.helpers.size == 1000
    and rewritten.rows.size == 2000
    and "{rewritten.helpers[999].expression}" == "max(e999 + p1000, e999 + q1000)"
    and plan.evaluate(end, values) == Fraction(2000)
    and complaint(Problem { ..plan, goal: :maximize })
      .starts_with("the maximum at definitions[1000], in e1000, used at objective,")
}

fn carry_a_backlog() -> Bool {
  var list = List<Definition>(), values = Map<Text, Fraction>()
  var backlog = define(edit list, "b0", Expr.constant(0))
  var cost = define(edit list, "cost0", Expr.constant(0))
  for t in 1..=periods {
    backlog = define(edit list, "b{t}", backlog.plus(5).minus(v("m{t}")).max(0))
    cost = define(edit list, "cost{t}", cost.plus(backlog))
    values["m{t}"] = Fraction(4)
  }

  plan = Problem.minimize(cost, [], Definitions(list))
  rewritten = linearize(plan)
  rewritten.helpers.size == periods
    and rewritten.rows.size == 2 * periods
    and plan.evaluate(cost, values) == Fraction(5_000_050_000)
    and plan.definition_values(values)["b{periods}"] == Fraction(periods)
    and list[2..].all(definition => plan.curvature_of(v(definition.name)) == :convex)
    and "{plan}{rewritten}".size < 200 * periods
}

fn refuse_far_back() -> Bool {
  var list = List<Definition>(), last = define(edit list, "a0", v("x").min(0))
  for t in 1..=periods { last = define(edit list, "a{t}", last.max(last.plus(1))) }
  complaint(Problem.minimize(last, [], Definitions(list)))
    .starts_with("the minimum at definitions[0], in a0, used at objective,")
}

fn deviate_from_the_mean(count: Size, common_terms: Size) -> Bool {
  var list = List<Definition>(), gains = List<Expr>()
  common = Expr.sum(List.filled_by(common_terms, i => v("y{i}")))
  for t in 0..count {
    gains.push(define(edit list, "gain{t}", v("x").times(t).plus(common)))
  }

  mean = define(edit list, "mean", Expr.sum(gains).times(Fraction(1, count)))
  risk = Expr.sum(gains.map(gain => gain.minus(mean).abs()))
  rows = linearize(Problem.minimize(risk, [], Definitions(list))).rows
  rows.size == 2 * count and rows[0].terms[0].coefficient == Fraction(1 - count, 2)
}

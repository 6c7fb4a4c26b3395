// Small plans that name their quantities.
import linform {
  BadName, Definition, Definitions, Expr, Fraction, MissingValue, NameMistake, Problem, Term,
  linearize,
}
import ./best_value
import ./shorthand { complaint, define, named, numbers, v }

fn backlog() -> Problem {
  definitions = Definitions([
    named("b1", Expr.constant(5).minus(v("m1")).max(0)),
    named("b2", v("b1").plus(7).minus(v("m2")).max(0)),
  ])

  Problem.minimize(v("b1").plus(v("b2")), [v("m1").at_most(4), v("m2").at_most(6)], definitions)
}

test "a problem gives the labels and the values of formulas that use its definitions" {
  var plan = backlog()
  if each(false, true) { plan.constraints.push(v("b2").at_least(1)) }  // Then it's refused.

  expect plan.curvature_of(v("b1")) == :convex and plan.curvature_of(v("b2")) == :convex
  expect plan.curvature_of(v("b2").times(-1)) == :concave

  values = numbers([("m1", 4), ("m2", 6), ("b1", 99)])
  expect plan.definition_values(values) == numbers([("b1", 1), ("b2", 2)])
  expect plan.evaluate(plan.objective, values) == Fraction(3)
}

test "a backlog can't be bounded from below" {
  var plan = backlog()
  plan.constraints.push(v("b2").at_least(1))
  expect complaint(plan)
    == "the maximum at definitions[1], in b2, used at constraints[2].left, can only be "
      + "minimized or bounded from above, but it's maximized or bounded from below"
}

test "a problem prints its definitions as they were written, if it has any" {
  var plan = Problem.minimize(v("x"), [v("a").at_most(1)])
  start = "Problem \{ goal: minimize, objective: x, constraints: [a <= 1]"
  expect "{plan}" == "{start} }"

  plan.definitions = Definitions([named("a", v("x").abs()), named("b", v("a").plus(v("a")))])
  expect "{plan}" == "{start}, definitions: [a = abs(x), b = a + a] }"
}

test "each bend of a backlog gets one helper, though the first is used twice" {
  plan = backlog()
  rewritten = linearize(plan)
  expect "{rewritten}" == """
    minimize #0 + #1
      m1 <= 4
      m2 <= 6
      -m1 - #0 <= -5
      -#0 <= 0
      -m2 + #0 - #1 <= -7
      -#1 <= 0
    #0 is definitions[0]
    #1 is definitions[1]
    """
  expect best_value.least(rewritten) == :value(Fraction(3))
  expect "{rewritten.helpers[1].expression}" == "max(b1 + 7 - m2, 0)"
  expect "{try plan.node_at(rewritten.helpers[1].path.child(0))}" == "b1 + 7 - m2"
  expect rewritten.drop_helpers([4, 6, 1, 2]) == Map<Text, Int>.of_pairs([("m1", 4), ("m2", 6)])
}

test "a helper's own evaluate needs the definitions' values, and the problem's doesn't" {
  plan = Problem.minimize(v("b2"), [], backlog().definitions)
  bend = linearize(plan).helpers[1].expression
  var values = numbers([("m1", 4), ("m2", 6)])
  expect plan.evaluate(bend, values) == Fraction(2)
  expect bend.evaluate(values) fails MissingValue { variable: "b1" }

  for name, number in plan.definition_values(values) { values[name] = number }
  expect bend.evaluate(values) == Fraction(2)
}

test "the definitions' helpers and their rows come first, whatever order they're used in" {
  definitions = Definitions([named("p", v("x").abs()), named("q", v("y").max(0))])
  cost = Expr.sum([v("z").abs(), v("q"), v("p")])
  rewritten = linearize(Problem.minimize(cost, [], definitions))
  expect rewritten.variables == ["z", "x", "y"]
  expect "{rewritten}" == """
    minimize #0 + #1 + #2
      x - #0 <= 0
      -x - #0 <= 0
      y - #1 <= 0
      -#1 <= 0
      z - #2 <= 0
      -z - #2 <= 0
    #0 is definitions[0]
    #1 is definitions[1]
    #2 is objective[0]
    """
}

test "a misspelled defined name is a new free variable" {
  definitions = Definitions([named("late", v("x").max(0))])
  rewritten = linearize(Problem.maximize(v("x"), [v("Late").at_most(3)], definitions))
  expect rewritten.variables == ["x", "Late"] and "{rewritten}" == "maximize x\n  Late <= 3"
}

fn sales() -> Problem {
  definitions = Definitions([named("sold", v("stock").min(8))])
  Problem.minimize(v("stock").minus(v("sold").times(3)), [v("sold").at_least(2)], definitions)
}

test "the objective and a constraint share a minimum's helper" {
  rewritten = linearize(sales())
  expect rewritten.helpers.size == 1 and rewritten.rows.size == 3
  expect best_value.least(rewritten) == :value(Fraction(-16))
}

test "uses that cancel out are still refused" {
  plan = Problem { ..sales(), objective: v("sold").minus(v("sold")) }
  expect complaint(plan)
    .starts_with("the minimum at definitions[0], in sold, used at objective[0],")
}

fn savings(months: Int) -> Problem {
  var list: List<Definition> = [named("s0", v("open"))]
  for t in 1..=months {
    last = v("s{t - 1}")
    list.push(named("s{t}", last.plus(last.times(Fraction(1, 100))).plus(v("d{t}"))))
  }

  Problem.maximize(v("s{months}"), [v("s1").equal_to(50)], Definitions(list))
}

test "linear definitions gain no columns and no rows" {
  rewritten = linearize(savings(2))
  expect rewritten.variables == ["open", "d1", "d2"]
  expect "{rewritten}" == """
    maximize 10201/10000 open + 101/100 d1 + d2
      101/100 open + d1 = 50
    """
}

test "thirty years of interest are exact" {
  var growth = Fraction(1)
  for _ in 0..360 { growth = growth.mul(Fraction(101, 100)) }
  rewritten = linearize(savings(360))
  expect rewritten.variables[0] == "open"
    and rewritten.objective[0] == Term { column: 0, coefficient: growth }
}

test "loans that a total adds and later takes off cancel out of the rows that span both" {
  var list = List<Definition>(), total = define(edit list, "s0", Expr.constant(0))
  for t in 1..=2000 {
    loan = if t <= 1000 { v("loan{t}") } else { v("loan{2001 - t}").times(-1) }
    total = define(edit list, "s{t}", total.plus(v("y")).plus(loan))
  }

  limits = List.filled_by(1000, t => v("s{2000 - t}").minus(v("s{t}")).at_most(1))
  rewritten = linearize(Problem.maximize(v("y"), limits, Definitions(list)))
  rows = List.filled_by(1000, t => "\n  {2000 - 2 * t} y <= 1")
  expect rewritten.variables.size == 1001 and "{rewritten}" == "maximize y{rows.join("")}"
}

test "a maximum of defined constants isn't a bend" {
  definitions = Definitions([named("base", Expr.constant(3)), named("cap", v("base").plus(2))])
  plan = Problem.maximize(v("x").plus(v("cap").max(4)), [v("x").at_most(v("cap"))], definitions)
  expect "{linearize(plan)}" == "maximize x + 5\n  x <= 5"
}

test "an unused definition may bend any way, and its variables get columns" {
  definitions = Definitions([named("spread", v("x").max(v("z")).minus(v("x").abs()))])
  plan = Problem.minimize(v("x"), [v("x").at_least(2)], definitions)
  rewritten = linearize(plan)
  expect rewritten.variables == ["x", "z"] and "{rewritten}" == "minimize x\n  x >= 2"
  expect plan.curvature_of(v("spread")) == :unknown
  expect plan.definition_values(numbers([("x", 2), ("z", 7)])) == numbers([("spread", 5)])
  expect plan.definition_values(numbers([("x", 2)])) fails MissingValue { variable: "z" }
  expect plan.evaluate(plan.objective, numbers([("x", 2)])) == Fraction(2)
}

test "a definition gets no helper if it's only used times 0, or by an unused one" {
  definitions = Definitions([
    named("a", v("x").abs()),
    named("b", v("a").times(0).plus(v("y"))),
    named("c", v("a")),
  ])
  rewritten =
    linearize(Problem.maximize(v("b").plus(v("a").times(0)).plus(v("z")), [], definitions))
  expect rewritten.variables == ["z", "x", "y"] and "{rewritten}" == "maximize z + y"
}

test "a bad name is reported before a misused bend" {
  (list, index, name, mistake) = each(
    ([named("a", v("x")), named("a", v("x"))].list(), 1, "a", NameMistake.defined_twice),
    ([named("a", v("b").times(0)), named("b", v("x"))].list(), 0, "b", NameMistake.used_too_early),
    ([named("a", v("a").plus(1))].list(), 0, "a", NameMistake.used_too_early),
  )

  _ = linearize(Problem.maximize(v("x").abs(), [], Definitions(list))) catch BadName(bad) {
    expect bad == BadName { index, name, mistake }
    return
  }

  panic("it should have been refused")
}

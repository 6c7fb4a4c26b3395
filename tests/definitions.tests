// Small plans that name their quantities.
import linform {
  Constraint, Definition, Definitions, Expr, Fraction, MissingValue, Problem, linearize,
}

fn v(name: Str) -> Expr { Expr.variable(name) }
fn define(name: Str, formula: Expr) -> Definition { Definition { name, formula } }

fn numbers(pairs: [(Text, Int)]) -> Map<Text, Fraction> {
  Map.of(pairs, ((name, number)) => (name, Fraction(number)))
}

fn complaint(original: Problem) -> Text {
  _ = linearize(original) catch refusal { return "{refusal}" }
  "none"
}

fn backlog() -> Problem {
  definitions = Definitions([
    define("b1", Expr.constant(5).minus(v("m1")).max(0)),
    define("b2", v("b1").plus(7).minus(v("m2")).max(0)),
  ])

  Problem.minimize(v("b1").plus(v("b2")), [v("m1").at_most(4), v("m2").at_most(6)], definitions)
}

test "a problem gives the labels and the values of formulas that use its definitions" {
  var plan = backlog()
  if each(false, true) { plan.constraints.push(v("b2").at_least(1)) }  // Then it's refused.

  expect plan.curvature_of(v("b1")) == :convex and plan.curvature_of(v("b2")) == :convex
  expect plan.curvature_of(v("b2").times(-1)) == :concave

  values = numbers([("m1", 4), ("m2", 6), ("b1", 99)])
  expect plan.definition_values(values) == numbers([("b1", 1), ("b2", 2)])
  expect plan.evaluate(plan.objective, values) == Fraction(3)
}

test "a backlog can't be bounded from below" {
  var plan = backlog()
  plan.constraints.push(v("b2").at_least(1))
  expect complaint(plan)
    == "the maximum at definitions[1], in b2, used at constraints[2].left, can only be "
      + "minimized or bounded from above, but it's maximized or bounded from below"
}

test "a problem prints its definitions as they were written, if it has any" {
  var plan = Problem.minimize(v("x"), [v("a").at_most(1)])
  start = "Problem \{ goal: minimize, objective: x, constraints: [a <= 1]"
  expect "{plan}" == "{start} }"

  plan.definitions = Definitions([define("a", v("x").abs()), define("b", v("a").plus(v("a")))])
  expect "{plan}" == "{start}, definitions: [a = abs(x), b = a + a] }"
}

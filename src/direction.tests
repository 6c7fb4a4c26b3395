import ./naming { Definition }
import /tests/shorthand { x, y }

// Says what was refused and where, having checked that the path does lead there.
fn verdict(problem: Problem) -> Text {
  check(problem) catch refusal {
    found = problem.node_at(refusal.path) else return "a path that leads nowhere"
    if "{found}" != "{refusal.expression}" { return "a path that leads to {found}" }
    context = if refusal.use is some(use) { " in {use.definition}, used at {use.path}" } else { "" }
    return "{found} at {refusal.path}{context}, pushed {refusal.pushed}"
  }

  "accepted"
}

fn verdict_on(constraint: Constraint) -> Text { verdict(Problem.minimize(x(), [constraint])) }

test "a maximum can be minimized and a minimum maximized, but not the reverse" {
  expect verdict(Problem.minimize(x().max(y()))) == "accepted"
  expect verdict(Problem.maximize(x().min(y()))) == "accepted"
  expect verdict(Problem.maximize(x().max(y()))) == "max(x, y) at objective, pushed up"
  expect verdict(Problem.minimize(x().min(y()))) == "min(x, y) at objective, pushed down"
  expect verdict(Problem.maximize(x().abs())) == "abs(x) at objective, pushed up"
}

test "the two sides of a constraint are pushed opposite ways" {
  expect verdict_on(x().abs().at_most(x().min(y()))) == "accepted"
  expect verdict_on(x().min(y()).at_least(y().abs())) == "accepted"
  expect verdict_on(x().abs().at_least(1)) == "abs(x) at constraints[0].left, pushed up"
  expect verdict_on(y().at_most(x().abs())) == "abs(x) at constraints[0].right, pushed up"
}

test "an equation can't bend at all" {
  expect verdict_on(x().equal_to(y().plus(1))) == "accepted"
  expect verdict_on(x().equal_to(y().max(0)))
    == "max(y, 0) at constraints[0].right, pushed both_ways"
}

test "a negative factor reverses the direction" {
  expect verdict(Problem.maximize(y().minus(x().abs()))) == "accepted"
  expect verdict(Problem.minimize(y().minus(x().abs()))) == "abs(x) at objective[1][0], pushed up"
}

test "the path passes the bends that are used rightly" {
  nested = Expr.sum([x().abs(), y(), Expr.maximum([y().abs(), x().min(3), x().min(4)]).times(2)])
  expect verdict(Problem.minimize(nested)) == "min(x, 3) at objective[2][0][1], pushed down"
}

test "an absolute value pushes its argument both ways" {
  expect verdict(Problem.minimize(x().max(y()).abs()))
    == "max(x, y) at objective[0], pushed both_ways"
}

test "a bend that can't affect the value isn't refused" {
  expect verdict(Problem.maximize(x().abs().times(0).plus(Expr.constant(2).max(3)))) == "accepted"
  expect verdict_on(Expr.maximum([x()]).equal_to(1)) == "accepted"
}

test "the first misuse is the one that's reported" {
  constraints: List<Constraint> = [
    x().at_most(1),
    x().min(1).at_most(y().abs()),
    x().abs().equal_to(1),
  ]
  expect verdict(Problem.minimize(x(), constraints))
    == "min(x, 1) at constraints[1].left, pushed down"
}

test "a refusal explains itself" {
  check(Problem.maximize(y().plus(x().abs()))) catch refusal {
    expect "{refusal}"
      == "the absolute value at objective[1] can only be minimized or bounded "
        + "from above, but it's maximized or bounded from below"
    return
  }

  panic("it should have been refused")
}

test "a path from another problem may lead nowhere" {
  expect Problem.minimize(x()).node_at(NodePath(:left(0))) is none
  expect Problem.minimize(x().abs()).node_at(NodePath(:objective).child(1)) is none
  expect Problem.minimize(x()).node_at(NodePath(:definition(0))) is none
}

fn sales() -> Definitions {
  Definitions([
    Definition { name: "cap", formula: Expr.constant(8) },
    Definition { name: "sold", formula: x().min(Expr.variable("cap")) },
    Definition { name: "alias", formula: Expr.variable("sold") },
    Definition { name: "loss", formula: y().abs().minus(Expr.variable("alias")) },
  ])
}

fn verdict_on_sales(objective: Expr) -> Text { verdict(Problem.minimize(objective, [], sales())) }

test "a bend in a definition is refused with its name, and the use that pushes it the wrong way" {
  sold = Expr.variable("sold")
  expect verdict_on_sales(x().minus(sold)) == "accepted"
  expect verdict_on_sales(sold.minus(sold))
    == "min(x, cap) at definitions[1] in sold, used at objective[0], pushed down"
  expect verdict_on_sales(sold.times(-1).plus(Expr.variable("alias")))
    == "min(x, cap) at definitions[1] in sold, used at objective[1], pushed down"
  expect verdict_on_sales(Expr.variable("loss").abs())
    == "abs(y) at definitions[3][0] in loss, used at objective[0], pushed both_ways"
}

test "a bend around a use is judged as it would be written out" {
  expect verdict_on_sales(Expr.variable("cap").min(3)) == "accepted"
  expect verdict_on_sales(Expr.variable("sold").times(0)) == "accepted"
  expect verdict_on_sales(Expr.variable("sold").min(3)) == "min(sold, 3) at objective, pushed down"
}

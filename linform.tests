import ./tests/shorthand { complaint, x, y }

test "linear input is only tidied, and gains no helpers" {
  objective = x().plus(y().times(3)).times(Fraction(1, 2)).plus(x()).minus(4)
  constraints: List<Constraint> = [
    x().plus(1).at_most(y().times(2).plus(5)),
    y().at_least(0),
    x().minus(y().minus(x())).equal_to(Fraction(1, 3)),
  ]

  expect "{linearize(Problem.maximize(objective, constraints))}" == """
    maximize 3/2 x + 3/2 y - 4
      x - 2 y <= 4
      y >= 0
      2 x - y = 1/3
    """
}

test "bends that are linear in fact gain no helpers" {
  objective = Expr.sum([Expr.maximum([x()]), Expr.constant(-2).abs().min(7), y().abs().times(0)])
  expect "{linearize(Problem.maximize(objective))}" == "maximize x + 2"
}

test "the worst absolute error becomes three helpers" {
  worst = Expr.maximum([x().minus(1).abs(), x().times(2).minus(y()).abs()])
  expect "{linearize(Problem.minimize(worst))}" == """
    minimize #0
      -#0 + #1 <= 0
      -#0 + #2 <= 0
      x - #1 <= 1
      -x - #1 <= -1
      2 x - y - #2 <= 0
      -2 x + y - #2 <= 0
    #0 is objective
    #1 is objective[0]
    #2 is objective[1]
    """
}

test "a minimum's helper is held below its arguments" {
  profit = x().min(10).times(3).minus(y().abs())
  expect "{linearize(Problem.maximize(profit, [y().at_most(x().min(y().plus(1)))]))}" == """
    maximize 3 #0 - #1
      y - #2 <= 0
      x - #0 >= 0
      -#0 >= -10
      y - #1 <= 0
      -y - #1 <= 0
      x - #2 >= 0
      y - #2 >= -1
    #0 is objective[0][0]
    #1 is objective[1][0]
    #2 is constraints[0].right
    """
}

test "each row says where it came from" {
  rewritten = linearize(Problem.minimize(x().max(y()), [x().at_least(0), y().abs().at_most(2)]))
  expect rewritten.rows.map(row => row.source)
    == [:constraint(0), :constraint(1), :helper(0, 0), :helper(0, 1), :helper(1, 0), :helper(1, 0)]
  expect rewritten.helpers.map(helper => "{helper.expression}") == ["max(x, y)", "abs(y)"]
}

test "the third row of a maximum leads back to its third argument" {
  rewritten = linearize(Problem.minimize(Expr.maximum([x(), y(), Expr.variable("z")])))
  expect rewritten.rows.map(row => row.source) == [:helper(0, 0), :helper(0, 1), :helper(0, 2)]
}

test "a maximum of one thing twice has the same row twice" {
  rewritten = linearize(Problem.minimize(x().max(x())))
  expect "{rewritten}" == "minimize #0\n  x - #0 <= 0\n  x - #0 <= 0\n#0 is objective"
  expect rewritten.rows.map(row => row.source) == [:helper(0, 0), :helper(0, 1)]
}

test "an expression that's used twice gets a helper for each place" {
  gap = x().abs()
  rewritten = linearize(Problem.minimize(gap.plus(gap), [gap.at_most(1)]))
  expect rewritten.helpers.map(helper => "{helper.path}")
    == ["objective[0]", "objective[1]", "constraints[0].left"]
}

test "a balance with a variable for each month makes one short row a month" {
  var balance = Expr.variable("b0"), months = List<Constraint>()
  for month in 1..=360 {
    next = Expr.variable("b{month}")
    months.push(next.equal_to(balance.plus(balance.times(Fraction(1, 100)))))
    balance = next
  }

  rewritten = linearize(Problem.maximize(balance, months))
  expect rewritten.rows.size == 360 and "{rewritten}".ends_with("\n  b360 - 101/100 b359 = 0")
}

test "variables are numbered as they first appear, even those that cancel out" {
  z = Expr.variable("z")
  rewritten = linearize(Problem.minimize(y().minus(y()), [z.times(0).at_most(x().plus(y()))]))
  expect rewritten.variables == ["y", "z", "x"] and rewritten.objective.is_empty()
}

test "a constraint with no variables keeps its row, so that it can still be unmet" {
  expect "{linearize(Problem.minimize(Expr.sum([]), [x().minus(x()).at_least(1)]))}" == """
    minimize 0
      0 >= 1
    """
}

test "coefficients stay exact past 64 bits" {
  var scaled = x()
  for _ in 0..3 { scaled = scaled.times(Fraction(1_000_000_000_000, 7)) }
  expect "{linearize(Problem.minimize(scaled)).objective[0].coefficient}" == "1{"0".repeat(36)}/343"
}

test "a total of many errors that's built in a loop can be printed" {
  var total = Expr.constant(0)
  for reading in 0..2000 { total = total.plus(x().minus(reading).abs()) }
  size = "{linearize(Problem.minimize(total))}".size
  expect size < 500_000
}

test "a misused bend is refused" {
  expect linearize(Problem.minimize(x(), [x().abs().at_least(1)])) fails Refusal { pushed: :up, .. }
}

test "an absolute value of another is refused, though it's convex in fact" {
  twice = x().abs().abs()
  expect twice.curvature() == :unknown
  _ = linearize(Problem.minimize(twice)) catch refusal {
    expect "{refusal.path}" == "objective[0]" and refusal.pushed == :both_ways
    return
  }

  panic("it should have been refused")
}

test "every kind of failure has a message" {
  expect complaint(Problem.minimize(x().min(y())))
    == "the minimum at objective can only be "
      + "maximized or bounded from below, but it's minimized or bounded from above"
  expect complaint(Problem.minimize(x().max(y()).abs()))
    == "the maximum at objective[0] can only "
      + "be minimized or bounded from above, but it's in an equation or an absolute value"
  expect "{NoArguments {}}" == "a maximum or a minimum needs at least one argument"
  expect "{MissingValue { variable: "x" }}" == "the variable x has no value"
  expect "{WrongSize { columns: 3, values: 2 }}"
    == "the solution has 2 values, but there are 3 columns"
  expect "{BadName { index: 2, name: "a", mistake: :defined_twice }}"
    == "a is defined a second time at definitions[2]"
  expect "{BadName { index: 2, name: "a", mistake: :used_too_early }}"
    == "a is used in definitions[2] before it's defined"
  expect "{Unwritable.no_columns}" == "there's no LP text, since the problem has no columns"
  expect "{Unwritable.no_exact_decimal(:objective, Fraction(1, 3))}"
    == "there's no LP text, since 1/3 in the objective has no exact decimal"
  expect "{Unwritable.bad_column(:row(4), 7)}"
    == "there's no LP text, since column 7 in row 4 is unknown, repeated or out of order"
}

fn shortfall(made: Expr, wanted: any Operand, penalty: any Numeric) -> Expr {
  made.times(-1).plus(wanted).max(0).times(penalty)
}

test "a caller's own function can take any kind of operand" {
  expect "{shortfall(x(), 10, Fraction(1, 2))}" == "1/2 max(-x + 10, 0)"
  expect "{shortfall(x(), y(), 3)}" == "3 max(-x + y, 0)"
}

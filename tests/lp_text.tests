// The LP text of small problems.
import linform {
  Definition, Definitions, Expr, Fraction, LinearProblem, Problem, Term, Unwritable, linearize,
}
import ./shorthand { v }

fn total(count: Size) -> Expr { Expr.sum(List.filled_by(count, j => v("x{j}"))) }
fn text_of(original: Problem) -> Text { linearize(original).lp_text() }

fn why_no_text(rewritten: LinearProblem) -> Text {
  _ = rewritten.lp_text() catch reason { return "{reason}" }
  "none"
}

test "the text has the objective, each row, and a bound for each column" {
  cost = v("x").minus(3).abs().plus(v("y").times(Fraction(1, 2)))
  expect text_of(Problem.minimize(cost, [v("x").min(v("y")).at_least(4)])) == """
    Minimize
     obj: 0.5 c1 + c2
    Subject To
     r0: c3 >= 4
     r1: c0 - c2 <= 3
     r2: -c0 - c2 <= -3
     r3: c0 - c3 >= 0
     r4: c1 - c3 >= 0
    Bounds
     c0 free
     c1 free
     c2 free
     c3 free
    End

    """
}

test "numbers are plain decimals, and the objective's constant is its last term" {
  gain = v("a").times(Fraction(5, 2)).minus(v("b").times(Fraction(1, 8))).minus(7)
  limits = [v("a").plus(v("b")).equal_to(10), v("a").times(Fraction(1, 1000)).at_most(1_000_000)]
  expect text_of(Problem.maximize(gain, limits.list())).starts_with("""
    Maximize
     obj: 2.5 c0 - 0.125 c1 - 7
    Subject To
     r0: c0 + c1 = 10
     r1: 0.001 c0 <= 1000000
    Bounds
    """)
}

test "tiny and huge numbers are written in full" {
  limit = v("x").times(try Fraction.parse("1e-12")).at_most(try Fraction.parse("1e30"))
  text = text_of(Problem.maximize(v("x").plus(7), [limit]))
  expect text.lines()[1] == " obj: c0 + 7"
  expect text.lines()[3] == " r0: 0.000000000001 c0 <= 1000000000000000000000000000000"
}

test "a sum with no columns begins with 0 c0, and an unused column is still free" {
  u = v("unit cost")
  expect text_of(Problem.minimize(Expr.constant(5), [u.minus(u).at_most(-1)]))
    == "Minimize\n obj: 0 c0 + 5\nSubject To\n r0: 0 c0 <= -1\nBounds\n c0 free\nEnd\n"
}

test "a constant of 1 or -1 is written, and one of 0 isn't" {
  (constant, ending) = each((1, " + 1"), (-1, " - 1"), (0, ""))
  (factor, beginning) = each((1, "c0"), (-1, "-c0"), (0, "0 c0"), (-10, "-10 c0"))
  expect text_of(Problem.minimize(v("x").times(factor).plus(constant))).lines()[1]
    == " obj: {beginning}{ending}"
}

test "a sum of ten variables takes two lines" {
  bounds = List.filled_by(10, j => " c{j} free\n").join("")
  expect text_of(Problem.minimize(total(10))) == """
    Minimize
     obj: c0 + c1 + c2 + c3 + c4 + c5 + c6 + c7
      + c8 + c9
    Subject To
    Bounds
    {bounds}End

    """
}

test "a line is broken before the 9th and the 17th term, even a constant, but not before a bound" {
  limits = [total(8).at_most(1), total(17).times(-1).equal_to(2)]
  expect text_of(Problem.minimize(total(8).minus(3), limits.list())).starts_with("""
    Minimize
     obj: c0 + c1 + c2 + c3 + c4 + c5 + c6 + c7
      - 3
    Subject To
     r0: c0 + c1 + c2 + c3 + c4 + c5 + c6 + c7 <= 1
     r1: -c0 - c1 - c2 - c3 - c4 - c5 - c6 - c7
      - c8 - c9 - c10 - c11 - c12 - c13 - c14 - c15
      - c16 = 2
    Bounds
    """)
}

test "a defined name has no column in the text" {
  rate = Fraction(1, 100)
  definitions = Definitions([
    Definition { name: "s0", formula: v("open") },
    Definition { name: "s1", formula: v("s0").plus(v("s0").times(rate)).plus(v("d1")) },
    Definition { name: "s2", formula: v("s1").plus(v("s1").times(rate)).plus(v("d2")) },
  ])

  expect text_of(Problem.maximize(v("s2"), [v("s1").equal_to(50)], definitions)) == """
    Maximize
     obj: 1.0201 c0 + 1.01 c1 + c2
    Subject To
     r0: 1.01 c0 + c1 = 50
    Bounds
     c0 free
     c1 free
     c2 free
    End

    """
}

test "a problem with no variables is rewritten, but has no text" {
  rewritten = linearize(Problem.minimize(Expr.constant(5)))
  expect "{rewritten}" == "minimize 5"
  expect rewritten.lp_text() fails Unwritable.no_columns
  expect why_no_text(rewritten) == "there's no LP text, since the problem has no columns"
}

test "a number with no exact decimal is refused wherever it is, and never rounded" {
  x = v("x")
  third = Fraction(each(1, -1), 3)
  objective = each(x.times(third), x.plus(third))
  limit = each(x.times(third).at_most(1), x.at_most(third))
  expect text_of(Problem.minimize(objective, [limit])) fails Unwritable.no_exact_decimal(
    :objective, third,
  )
  expect text_of(Problem.minimize(x, [
    x.at_least(-9),
    limit,
    limit,
  ])) fails Unwritable.no_exact_decimal(:row(1), third)
  expect why_no_text(linearize(Problem.minimize(x.times(third).abs())))
    == "there's no LP text, since {third} in row 0 has no exact decimal"
}

test "a row of thirds isn't multiplied through" {
  mean = Expr.sum([v("x"), v("y"), v("z")]).times(Fraction(1, 3))
  rewritten = linearize(Problem.minimize(v("x"), [mean.at_least(4)]))
  expect "{rewritten}" == "minimize x\n  1/3 x + 1/3 y + 1/3 z >= 4"
  expect why_no_text(rewritten) == "there's no LP text, since 1/3 in row 0 has no exact decimal"
}

test "thirds that come to a decimal are written" {
  third = v("x").times(Fraction(1, 3))
  expect text_of(Problem.minimize(third.times(3), [third.times(Fraction(3, 2)).at_most(1)]))
    .contains(" obj: c0\nSubject To\n r0: 0.5 c0 <= 1\n")
}

// A solver would take a column that's missing from the bounds to be at least 0.
test "a term that's added by hand is refused if its column is unknown, repeated or out of order" {
  var rewritten = linearize(Problem.minimize(total(2), [total(2).at_least(1)]))
  column = each(0, 1, 2)
  rewritten.rows[0].terms.push(Term { column, coefficient: Fraction(1) })
  expect rewritten.lp_text() fails Unwritable.bad_column(:row(0), column)

  rewritten.objective = rewritten.rows[0].terms
  expect why_no_text(rewritten)
    .ends_with("since column {column} in the objective is unknown, repeated or out of order")
}

test "a coefficient that's set to 0 by hand is written" {
  var rewritten = linearize(Problem.minimize(total(2)))
  rewritten.objective[1].coefficient = Fraction(0)
  expect rewritten.lp_text().contains(" obj: c0 + 0 c1\n")
}

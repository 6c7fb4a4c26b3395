import /tests/shorthand { x, y }

test "weighted sums are linear" {
  expect x().times(Fraction(1, 3)).minus(y()).plus(7).curvature() == :linear
  expect Expr.sum([]).constant_value() == Fraction(0)
}

test "maximums and absolute values are convex, and minimums are concave" {
  expect x().abs().curvature() == :convex
  expect x().abs().max(y()).plus(y().abs()).times(2).curvature() == :convex
  expect x().min(y()).min(3).plus(x()).curvature() == :concave
}

test "a negative factor turns a bend over" {
  expect x().abs().times(-1).curvature() == :concave
  expect x().minus(x().min(y())).curvature() == :convex
  expect x().min(y()).times(-2).max(0).curvature() == :convex
}

test "where the two kinds of bend meet, the curvature is unknown" {
  expect x().abs().minus(y().abs()).curvature() == :unknown
  expect x().min(y()).max(0).curvature() == :unknown
  expect x().max(y()).min(0).times(-1).curvature() == :unknown
  expect x().abs().minus(1).abs().curvature() == :unknown
}

test "every node has its own label" {
  mixed = x().abs().plus(x().min(y())).plus(y())
  expect mixed.arguments().map(part => part.curvature()) == [:unknown, :linear]
  expect mixed.arguments()[0].arguments().map(part => part.curvature()) == [:convex, :concave]
}

test "constants don't bend" {
  fixed = Expr.constant(3).min(-5).abs().max(Fraction(9, 2)).times(2).plus(1)
  expect fixed.curvature() == :linear and fixed.constant_value() == Fraction(11)
  expect x().constant_value() is none
}

test "a factor of 0 flattens anything" {
  flat = x().abs().minus(y().abs()).times(0)
  expect flat.curvature() == :linear and flat.constant_value() == Fraction(0)
}

test "the maximum or the minimum of one thing is that thing" {
  expect Expr.maximum([x()]).curvature() == :linear
  expect Expr.minimum([x().abs()]).curvature() == :convex
}

test "the maximum or the minimum of nothing is refused" {
  expect Expr.maximum([]) fails NoArguments {}
  expect Expr.minimum([]) fails NoArguments {}
}

fn at(x_value: Int, y_value: Int) -> Map<Text, Fraction> {
  Map.of_pairs([("x", Fraction(x_value)), ("y", Fraction(y_value))])
}

test "an expression is evaluated exactly" {
  formula = x().minus(y().times(2)).abs().max(y().min(1)).times(Fraction(1, 3))
  expect formula.evaluate(at(1, 4)) == Fraction(7, 3)
  expect formula.evaluate(at(8, 4)) == Fraction(1, 3)
  expect formula.evaluate(at(-2, -1)) == Fraction(0)
  expect Expr.sum([]).evaluate(Map()) == Fraction(0)
}

test "a variable with no value is named" {
  expect x().plus(Expr.variable("z")).evaluate(at(1, 2)) fails MissingValue { variable: "z" }
}

test "nodes are listed from the top, and from left to right" {
  nodes = x().abs().max(y()).nodes()
  expect nodes.map(node => "{node}") == ["max(abs(x), y)", "abs(x)", "x", "y"]
}

test "an expression prints as a formula" {
  expect "{x().times(2).minus(y()).plus(-3).abs().min(0)}" == "min(abs(2 x - y - 3), 0)"
  expect "{x().minus(y().plus(1))}" == "x - (y + 1)"
  expect "{x().minus(3).minus(Expr.constant(3).times(2))}" == "x - 3 - (2 (3))"
  expect "{x().abs().at_most(y())}" == "abs(x) <= y"
  expect "{x().minus(-1).minus(y().times(-1))}" == "x - (-1) - (-y)"
  expect "{x().plus(y()).times(Fraction(-1, 2)).plus(Expr.sum([]))}" == "-1/2 (x + y) + 0"
}

fn x() -> Expr { Expr.variable("x") }
fn y() -> Expr { Expr.variable("y") }

test "weighted sums are linear" {
  expect x().times(Fraction(1, 3)).minus(y()).plus(7).curvature() == :linear
  expect Expr.sum([]).constant_value() == Fraction(0)
}

test "maximums and absolute values are convex, and minimums are concave" {
  expect x().abs().curvature() == :convex
  expect x().abs().max(y()).plus(y().abs()).times(2).curvature() == :convex
  expect x().min(y()).min(3).plus(x()).curvature() == :concave
}

test "a negative factor turns a bend over" {
  expect x().abs().times(-1).curvature() == :concave
  expect x().minus(x().min(y())).curvature() == :convex
  expect x().min(y()).times(-2).max(0).curvature() == :convex
}

test "where the two kinds of bend meet, the curvature is unknown" {
  expect x().abs().minus(y().abs()).curvature() == :unknown
  expect x().min(y()).max(0).curvature() == :unknown
  expect x().max(y()).min(0).times(-1).curvature() == :unknown
  expect x().abs().minus(1).abs().curvature() == :unknown
}

test "every node has its own label" {
  mixed = x().abs().plus(x().min(y())).plus(y())
  expect mixed.arguments().map(part => part.curvature()) == [:unknown, :linear]
  expect mixed.arguments()[0].arguments().map(part => part.curvature()) == [:convex, :concave]
}

test "constants don't bend" {
  fixed = Expr.constant(3).min(-5).abs().max(Fraction(9, 2)).times(2).plus(1)
  expect fixed.curvature() == :linear and fixed.constant_value() == Fraction(11)
  expect x().constant_value() is none
}

test "a factor of 0 flattens anything" {
  flat = x().abs().minus(y().abs()).times(0)
  expect flat.curvature() == :linear and flat.constant_value() == Fraction(0)
}

test "the maximum or the minimum of one thing is that thing" {
  expect Expr.maximum([x()]).curvature() == :linear
  expect Expr.minimum([x().abs()]).curvature() == :convex
}

test "the maximum or the minimum of nothing is refused" {
  expect Expr.maximum([]) fails NoArguments {}
  expect Expr.minimum([]) fails NoArguments {}
}

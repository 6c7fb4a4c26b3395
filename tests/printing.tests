// Whatever is printed about a problem has to grow no faster than the problem, however deep that is.
import linform { Expr, Problem, linearize }
import ./shorthand { complaint }

type Layer = add_error | add_error_first | add_variable | floor | worst_so_far | negate_twice

const depth = 1000
const max_bytes_per_node = 100

fn Layer.wrap(self, inner: Expr) -> Expr {
  x = Expr.variable("x")
  match self {
    :add_error => inner.plus(x.abs())
    :add_error_first => x.abs().plus(inner)
    :add_variable => inner.plus(x)
    :floor => inner.max(0)
    :worst_so_far => x.abs().max(inner)
    :negate_twice => x.minus(inner).min(x).times(-1)
  }
}

test "a deep problem's text is in proportion to its nodes" (pattern: [Layer; 3]) {
  var tree = Expr.variable("y").abs()
  for level in 0..depth { tree = pattern[level % pattern.size].wrap(tree) }
  limit = max_bytes_per_node * tree.nodes().size

  expect "{tree}".size <= limit
  expect complaint(Problem.maximize(tree)).size <= limit
  expect "{linearize(Problem.minimize(tree))}".size <= limit
}

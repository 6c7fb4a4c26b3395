// Follows the direction in which a problem pushes each node, and refuses the bends that it pushes
// the wrong way.
//
// A helper for a maximum is only held at or above each argument. That's enough where a smaller
// value is always as good. Anywhere else, a solver would raise the helper to whatever it liked.
import ./expression { Curvature, Expr, Operator }
import ./problem { Goal, NodePath, Problem, Relation }

// A node is pushed down if a smaller value suits the problem, and up if a larger one does.
pub type Direction = down | up | both_ways

// A maximum, a minimum or an absolute value that's used in the wrong direction.
pub data Refusal { path: NodePath, expression: Expr, pushed: Direction }

Refusal is Shown {
  fn text(self) -> Text {
    name = match @expression.operator() {
      :maximum => "maximum"
      :minimum => "minimum"
      else => "absolute value"
    }

    allowed = if @expression.bend() == :convex { Direction.down } else { Direction.up }
    "the {name} at {@path} can only be {usage(allowed)}, but it's {usage(@pushed)}"
  }
}

table usage(direction: Direction) -> Str {
  :down      => "minimized or bounded from above"
  :up        => "maximized or bounded from below"
  :both_ways => "in an equation or an absolute value"
}

// Fails at the first misused bend, reading the objective and then each constraint from the left.
pub fn check(problem: Problem) fails Refusal {
  check_tree(problem.objective, NodePath(:objective), of_objective(problem.goal))
  for index, constraint in problem.constraints {
    direction = of_left_side(constraint.relation)
    check_tree(constraint.left, NodePath(:left(index)), direction)
    check_tree(constraint.right, NodePath(:right(index)), direction.opposite())
  }
}

// The labels say which subtrees hold a misused bend, so this only has to go down one branch.
fn check_tree(top: Expr, top_path: NodePath, top_direction: Direction) fails Refusal {
  if suits(top.curvature(), top_direction) { return }

  var node = top, path = top_path, direction = top_direction
  while suits(node.bend(), direction) {
    direction = of_arguments(node.operator(), direction)
    position = node.arguments().find_where(argument => not suits(argument.curvature(), direction))
      else panic("a label that doesn't suit comes from the node or from an argument")
    node = node.arguments()[position]
    path = path.child(position)
  }

  fail Refusal { path, expression: node, pushed: direction }
}

table suits(curvature: Curvature, direction: Direction) -> Bool {
  :linear  | _     => true
  :convex  | :down => true
  :concave | :up   => true
  _        | _     => false
}

table of_objective(goal: Goal) -> Direction {
  :minimize => :down
  :maximize => :up
}

table of_left_side(relation: Relation) -> Direction {
  :at_most  => :down
  :at_least => :up
  :equal    => :both_ways
}

fn of_arguments(operator: Operator, direction: Direction) -> Direction {
  match operator {
    :times(factor) if factor.sign() < 0 => direction.opposite()
    :absolute => :both_ways
    else => direction
  }
}

table Direction.opposite(self) -> Direction {
  :down      => :up
  :up        => :down
  :both_ways => :both_ways
}

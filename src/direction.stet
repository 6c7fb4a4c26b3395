// Follows the direction in which a problem pushes each node, and refuses the bends that it pushes
// the wrong way.
//
// A helper for a maximum is only held at or above each argument. That's enough where a smaller
// value is always as good. Anywhere else, a solver would raise the helper to whatever it liked.
import ./expression { Curvature, Expr, Operator }
import ./problem { Constraint, Goal, NodePath, Problem, Relation, Root }

// A node is pushed down if a smaller value suits the problem, and up if a larger one does.
pub type Direction = down | up | both_ways

// A maximum, a minimum or an absolute value that's used in the wrong direction.
pub data Refusal { path: NodePath, expression: Expr, pushed: Direction }

Refusal is Shown {
  fn text(self) -> Text {
    name = match @expression.operator() {
      :maximum => "maximum"
      :minimum => "minimum"
      else => "absolute value"
    }

    allowed = if @expression.bend() == :convex { Direction.down } else { Direction.up }
    "the {name} at {@path} can only be {usage(allowed)}, but it's {usage(@pushed)}"
  }
}

table usage(direction: Direction) -> Str {
  :down      => "minimized or bounded from above"
  :up        => "maximized or bounded from below"
  :both_ways => "in an equation or an absolute value"
}

// Fails at the first misused bend, reading the objective and then each constraint from the left.
pub fn check(problem: Problem) fails Refusal {
  claim fails == has_misuse(problem)
  claim if fails Refusal { path, expression, pushed } {
    is_misuse(problem, path, expression, pushed)
  }

  check_tree(
    problem.objective,
    NodePath(:objective),
    of_objective(problem.goal),
    proof_only(problem),
  )
  for index, constraint in problem.constraints {
    direction = of_left_side(constraint.relation)
    check_tree(constraint.left, NodePath(:left(index)), direction, proof_only(problem))
    check_tree(constraint.right, NodePath(:right(index)), direction.opposite(), proof_only(problem))
  }
}

// The labels say which subtrees hold a misused bend, so this only has to go down one branch.
fn check_tree(top: Expr, top_path: NodePath, top_direction: Direction, problem: ProofOnly<Problem>)
    fails Refusal {
  proved require leads_to(problem, top_path, top, top_direction)
  claim fails == tree_has_misuse(top, top_direction)
  claim if fails Refusal { path, expression, pushed } {
    is_misuse(problem, path, expression, pushed)
  }

  proof labels_find_misuse(top, top_direction)
  if suits(top.curvature(), top_direction) { return }

  var node = top, path = top_path, direction = top_direction
  while suits(node.bend(), direction) {
    invariant leads_to(problem, path, node, direction) and not suits(node.curvature(), direction)

    direction = of_arguments(node.operator(), direction)
    position = node.arguments().find_where(argument => not suits(argument.curvature(), direction))
      else panic("a label that doesn't suit comes from the node or from an argument")
    node = node.arguments()[position]
    path = path.child(position)
  }

  proof fixed_parts_are_folded(node)
  fail Refusal { path, expression: node, pushed: direction }
}

pub table suits(curvature: Curvature, direction: Direction) -> Bool {
  :linear  | _     => true
  :convex  | :down => true
  :concave | :up   => true
  _        | _     => false
}

pub table of_objective(goal: Goal) -> Direction {
  :minimize => :down
  :maximize => :up
}

pub table of_left_side(relation: Relation) -> Direction {
  :at_most  => :down
  :at_least => :up
  :equal    => :both_ways
}

fn of_arguments(operator: Operator, direction: Direction) -> Direction {
  match operator {
    :times(factor) if factor.sign() < 0 => direction.opposite()
    :absolute => :both_ways
    else => direction
  }
}

pub table Direction.opposite(self) -> Direction {
  :down      => :up
  :up        => :down
  :both_ways => :both_ways
}

// The claims are written in terms of these definitions, which don't use the labels.

pub spec fn has_misuse(problem: Problem) -> Bool {
  tree_has_misuse(problem.objective, at_top(problem, :objective))
    or any constraint in problem.constraints { constraint_has_misuse(constraint) }
}

pub spec fn constraint_has_misuse(constraint: Constraint) -> Bool {
  tree_has_misuse(constraint.left, of_left_side(constraint.relation))
    or tree_has_misuse(constraint.right, of_left_side(constraint.relation).opposite())
}

pub spec fn tree_has_misuse(node: Expr, pushed: Direction) -> Bool {
  not is_fixed(node)
    and (not allows(node.operator(), node.arguments().size, pushed)
      or any argument in node.arguments() {
        tree_has_misuse(argument, inward(node.operator(), pushed))
      })
}

// Any bend at all is a misuse if it's pushed both ways.
pub spec fn has_no_bends(problem: Problem) -> Bool {
  not tree_has_misuse(problem.objective, :both_ways) and every constraint in problem.constraints {
    not tree_has_misuse(constraint.left, :both_ways)
      and not tree_has_misuse(constraint.right, :both_ways)
  }
}

// The path leads to the node, which is a bend that the problem pushes the wrong way.
pub spec fn is_misuse(problem: Problem, path: NodePath, node: Expr, pushed: Direction) -> Bool {
  leads_to(problem, path, node, pushed)
    and not is_fixed(node)
    and not allows(node.operator(), node.arguments().size, pushed)
}

spec fn leads_to(problem: Problem, path: NodePath, node: Expr, pushed: Direction) -> Bool {
  identical(problem.follow(path.root, path.positions()), some(node))
    and pushed == pushed_at(problem, path.root, path.positions())
}

spec fn pushed_at(problem: Problem, root: Root, steps: [Size]) -> Direction {
  if steps.is_empty() { return at_top(problem, root) }
  parent = problem.follow(root, steps[..steps.size - 1]) else return :both_ways
  inward(parent.operator(), pushed_at(problem, root, steps[..steps.size - 1]))
}

spec fn at_top(problem: Problem, root: Root) -> Direction {
  match root {
    :objective => if problem.goal == :minimize { :down } else { :up }
    :left(index) | :right(index) => match problem.constraints.get(index)?.relation {
      some(:at_most) => if root is :left(_) { :down } else { :up }
      some(:at_least) => if root is :left(_) { :up } else { :down }
      else => :both_ways
    }
  }
}

pub spec fn allows(operator: Operator, argument_count: Int, pushed: Direction) -> Bool {
  match operator {
    :maximum => argument_count == 1 or pushed == :down
    :minimum => argument_count == 1 or pushed == :up
    :absolute => pushed == :down
    else => true
  }
}

// How a node pushes its arguments.
pub spec fn inward(operator: Operator, pushed: Direction) -> Direction {
  if operator is :absolute or pushed == :both_ways { return :both_ways }
  is_reversed = operator is :times(factor) and factor.value().numerator < 0
  if (pushed == :down) != is_reversed { :down } else { :up }
}

// How a value compares with one that errs on the safe side of it.
pub spec fn relation_of(pushed: Direction) -> Relation {
  match pushed {
    :down => :at_most
    :up => :at_least
    :both_ways => :equal
  }
}

// The node has no variables, apart from any that are multiplied by 0.
spec fn is_fixed(node: Expr) -> Bool {
  match node.operator() {
    :variable(_) => false
    :times(factor) if factor.value().numerator == 0 => true
    else => every argument in node.arguments() { is_fixed(argument) }
  }
}

proof fn fixed_parts_are_folded(node: Expr) {
  claim is_fixed(node) == (node.constant_value() is not none)

  prove every argument in node.arguments() {
    is_fixed(argument) == (argument.constant_value() is not none)
  } by {
    fixed_parts_are_folded(argument)
  }
}

pub proof fn labels_find_misuse(node: Expr, pushed: Direction) {
  claim tree_has_misuse(node, pushed) == not suits(node.curvature(), pushed)

  fixed_parts_are_folded(node)
  inner = inward(node.operator(), pushed)
  prove every argument in node.arguments() {
    tree_has_misuse(argument, inner) == not suits(argument.curvature(), inner)
  } by {
    labels_find_misuse(argument, inner)
  }
}

// Follows the direction in which a problem pushes each node, and refuses the bends that it pushes
// the wrong way.
//
// A helper for a maximum is only held at or above each argument. That's enough where a smaller
// value is always as good. Anywhere else, a solver would raise the helper to whatever it liked.
import ./expression { Curvature, Expr, Operator }
import ./naming { Definitions }
import ./problem { Constraint, Goal, NodePath, Problem, Relation, Root, Subtree }

// A node is pushed down if a smaller value suits the problem, and up if a larger one does.
pub type Direction = down | up | both_ways

// A maximum, a minimum or an absolute value that's used in the wrong direction. It has a use if
// it's in a definition.
pub data Refusal { path: NodePath, expression: Expr, pushed: Direction, use: Use? = none }

// The name of the definition that holds a bend, and the place in the objective or a constraint that
// pushes it. The name at that place may be of a later definition, which uses this one.
pub data Use { definition: Text, path: NodePath }

Refusal is Shown {
  fn text(self) -> Text {
    name = match @expression.operator() {
      :maximum => "maximum"
      :minimum => "minimum"
      else => "absolute value"
    }

    allowed = if @expression.bend() == :convex { Direction.down } else { Direction.up }
    context = if @use is some(use) { ", in {use.definition}, used at {use.path}," } else { "" }
    "the {name} at {@path}{context} can only be {usage(allowed)}, but it's {usage(@pushed)}"
  }
}

table usage(direction: Direction) -> Str {
  :down      => "minimized or bounded from above"
  :up        => "maximized or bounded from below"
  :both_ways => "in an equation or an absolute value"
}

// Fails at the first misused bend, reading the objective and then each constraint from the left.
pub fn check(problem: Problem) fails Refusal {
  claim fails == has_misuse(problem)
  claim if fails Refusal { path, expression, pushed, use } {
    is_misuse(problem, path, expression, pushed, use)
  }

  check_tree(problem, :objective, of_objective(problem.goal))
  for index, constraint in problem.constraints {
    direction = of_left_side(constraint.relation)
    check_tree(problem, :left(index), direction)
    check_tree(problem, :right(index), direction.opposite())
  }
}

fn check_tree(problem: Problem, root: Root, top_direction: Direction) fails Refusal {
  proved require root is not :definition(_) and top_direction == at_top(problem, root)
  claim problem.follow(root, []) is some(top)
    and fails == formula_has_misuse(problem.definitions, top, top_direction)
  claim if fails Refusal { path, expression, pushed, use } {
    is_misuse(problem, path, expression, pushed, use)
  }

  var node = problem.top(root), direction = top_direction
  proof full_labels_find_misuse(problem.definitions, node.stated, node.full_tree(), direction)
  if suits(node.full_tree().curvature(), direction) { return }

  descend_to_fault(edit node, edit direction, proof_only(problem))
  outermost = node
  spec outer_direction = direction
  var use: Use? = none
  while node.stated.operator() is :variable(name) {
    invariant node.is_from(problem) and is_at_fault(node, direction)
    invariant pushes(outermost.full_tree(), outer_direction, node.full_tree(), direction)
    invariant if use is some(found) {
      identical(found.path, outermost.path)
        and outermost.stated.operator() is :variable(_)
        and starts_in(problem, node.path, found.definition)
    } else {
      identical(node, outermost) and direction == outer_direction
    }

    spec used = node.full_tree()
    spec used_direction = direction
    use = Use { definition: name, path: outermost.path }
    index = problem.definitions.index_of(name) else panic("a variable suits every direction")
    node = problem.top(:definition(index))
    descend_to_fault(edit node, edit direction, proof_only(problem))
    proof pushing_carries_on(
      outermost.full_tree(),
      outer_direction,
      used,
      used_direction,
      node.full_tree(),
      direction,
    )
  }

  proof fixed_parts_are_folded(node.full_tree())
  fail Refusal { path: node.path, expression: node.stated, pushed: direction, use }
}

// Goes down to the first misused bend, or to the use of a definition that has it. The labels say
// which subtrees hold one, so this only has to follow one branch.
fn descend_to_fault(edit node: Subtree, edit direction: Direction, problem: ProofOnly<Problem>) {
  proved require node.is_from(problem) and not suits(node.full_tree().curvature(), direction)
  claim node.is_from(problem)
    and is_at_fault(node, direction)
    and node.path.root == old node.path.root
  claim pushes(old node.full_tree(), old direction, node.full_tree(), direction)
  claim if is_pushed(problem, old node.path, old direction) {
    is_pushed(problem, node.path, direction)
  }

  while node.stated.operator() is not :variable(_) and suits(node.full_tree().bend(), direction) {
    invariant node.is_from(problem) and not suits(node.full_tree().curvature(), direction)
    invariant pushes(old node.full_tree(), old direction, node.full_tree(), direction)
    invariant if is_pushed(problem, old node.path, old direction) {
      is_pushed(problem, node.path, direction)
    }

    proof fixed_parts_are_folded(node.full_tree())
    spec parent = node.full_tree()
    spec parent_direction = direction
    direction = of_arguments(node.full_tree().operator(), direction)
    position = node.full_tree()
        .arguments()
        .find_where(argument => not suits(argument.curvature(), direction))
      else panic("a label that doesn't suit comes from the node or from an argument")
    node = node.child(position)
    proof pushing_carries_on(
      old node.full_tree(),
      old direction,
      parent,
      parent_direction,
      node.full_tree(),
      direction,
    )
  }
}

pub table suits(curvature: Curvature, direction: Direction) -> Bool {
  :linear  | _     => true
  :convex  | :down => true
  :concave | :up   => true
  _        | _     => false
}

pub table of_objective(goal: Goal) -> Direction {
  :minimize => :down
  :maximize => :up
}

pub table of_left_side(relation: Relation) -> Direction {
  :at_most  => :down
  :at_least => :up
  :equal    => :both_ways
}

fn of_arguments(operator: Operator, direction: Direction) -> Direction {
  match operator {
    :times(factor) if factor.sign() < 0 => direction.opposite()
    :absolute => :both_ways
    else => direction
  }
}

pub table Direction.opposite(self) -> Direction {
  :down      => :up
  :up        => :down
  :both_ways => :both_ways
}

// The claims are written in terms of these definitions, which don't use the labels.

pub spec fn has_misuse(problem: Problem) -> Bool {
  formula_has_misuse(problem.definitions, problem.objective, at_top(problem, :objective))
    or any constraint in problem.constraints {
      constraint_has_misuse(problem.definitions, constraint)
    }
}

pub spec fn constraint_has_misuse(definitions: Definitions, constraint: Constraint) -> Bool {
  pushed = of_left_side(constraint.relation)
  formula_has_misuse(definitions, constraint.left, pushed)
    or formula_has_misuse(definitions, constraint.right, pushed.opposite())
}

// The formula has a misuse when it's written out.
pub spec fn formula_has_misuse(definitions: Definitions, formula: Expr, pushed: Direction) -> Bool {
  opaque
  any full: Expr {
    definitions.writes_out(formula, full) and tree_has_misuse(full, pushed)
  }
}

pub spec fn tree_has_misuse(node: Expr, pushed: Direction) -> Bool {
  not is_fixed(node)
    and (not allows(node.operator(), node.arguments().size, pushed)
      or any argument in node.arguments() {
        tree_has_misuse(argument, inward(node.operator(), pushed))
      })
}

// Any bend at all is a misuse if it's pushed both ways.
pub spec fn has_no_bends(problem: Problem) -> Bool {
  not formula_has_misuse(problem.definitions, problem.objective, :both_ways)
    and every constraint in problem.constraints {
      not formula_has_misuse(problem.definitions, constraint.left, :both_ways)
        and not formula_has_misuse(problem.definitions, constraint.right, :both_ways)
    }
}

// The path leads to the node, which is a bend that the problem pushes the wrong way.
pub spec fn is_misuse(
  problem: Problem,
  path: NodePath,
  node: Expr,
  pushed: Direction,
  use: Use?,
) -> Bool {
  opaque
  problem.has_at(path, node)
    and not allows(node.operator(), node.arguments().size, pushed)
    and any full: Expr {
      problem.definitions.writes_out(node, full)
        and not is_fixed(full)
        and if use is some(found) {
          starts_in(problem, path, found.definition)
            and is_use_of(problem, found.path, full, pushed)
        } else {
          is_pushed(problem, path, pushed)
        }
    }
}

spec fn starts_in(problem: Problem, path: NodePath, name: Text) -> Bool {
  path.root is :definition(index)
    and problem.definitions.list.get(index) is some(definition)
    and definition.name == name
}

// The path leads to a name which, when it's written out there, pushes the bend this way.
spec fn is_use_of(problem: Problem, path: NodePath, bend: Expr, pushed: Direction) -> Bool {
  node = problem.follow(path.root, path.positions()) else return false
  path.root is not :definition(_)
    and node.operator() is :variable(name)
    and problem.definitions.full_of(name) is some(full)
    and pushes(full, pushed_at(problem, path.root, path.positions()), bend, pushed)
}

// The node is in the tree, which pushes it this way.
spec fn pushes(top: Expr, top_pushed: Direction, node: Expr, pushed: Direction) -> Bool {
  (identical(top, node) and top_pushed == pushed)
    or (not is_fixed(top) and any argument in top.arguments() {
      pushes(argument, inward(top.operator(), top_pushed), node, pushed)
    })
}

// The path is in the objective or a constraint, which pushes its node this way.
spec fn is_pushed(problem: Problem, path: NodePath, pushed: Direction) -> Bool {
  path.root is not :definition(_) and pushed == pushed_at(problem, path.root, path.positions())
}

spec fn pushed_at(problem: Problem, root: Root, steps: [Size]) -> Direction {
  if steps.is_empty() { return at_top(problem, root) }
  parent = problem.follow(root, steps[..steps.size - 1]) else return :both_ways
  inward(parent.operator(), pushed_at(problem, root, steps[..steps.size - 1]))
}

spec fn at_top(problem: Problem, root: Root) -> Direction {
  match root {
    :objective => if problem.goal == :minimize { :down } else { :up }
    :left(index) | :right(index) => match problem.constraints.get(index)?.relation {
      some(:at_most) => if root is :left(_) { :down } else { :up }
      some(:at_least) => if root is :left(_) { :up } else { :down }
      else => :both_ways
    }
    :definition(_) => :both_ways  // It depends on the use, so no claim asks this.
  }
}

pub spec fn allows(operator: Operator, argument_count: Int, pushed: Direction) -> Bool {
  match operator {
    :maximum => argument_count == 1 or pushed == :down
    :minimum => argument_count == 1 or pushed == :up
    :absolute => pushed == :down
    else => true
  }
}

// How a node pushes its arguments.
pub spec fn inward(operator: Operator, pushed: Direction) -> Direction {
  if operator is :absolute or pushed == :both_ways { return :both_ways }
  is_reversed = operator is :times(factor) and factor.value().numerator < 0
  if (pushed == :down) != is_reversed { :down } else { :up }
}

// How a value compares with one that errs on the safe side of it.
pub spec fn relation_of(pushed: Direction) -> Relation {
  match pushed {
    :down => :at_most
    :up => :at_least
    :both_ways => :equal
  }
}

// The node has no variables, apart from any that are multiplied by 0.
spec fn is_fixed(node: Expr) -> Bool {
  match node.operator() {
    :variable(_) => false
    :times(factor) if factor.value().numerator == 0 => true
    else => every argument in node.arguments() { is_fixed(argument) }
  }
}

proof fn fixed_parts_are_folded(node: Expr) {
  claim is_fixed(node) == (node.constant_value() is not none)

  prove every argument in node.arguments() {
    is_fixed(argument) == (argument.constant_value() is not none)
  } by {
    fixed_parts_are_folded(argument)
  }
}

pub proof fn labels_find_misuse(node: Expr, pushed: Direction) {
  claim tree_has_misuse(node, pushed) == not suits(node.curvature(), pushed)

  fixed_parts_are_folded(node)
  inner = inward(node.operator(), pushed)
  prove every argument in node.arguments() {
    tree_has_misuse(argument, inner) == not suits(argument.curvature(), inner)
  } by {
    labels_find_misuse(argument, inner)
  }
}

pub proof fn no_bends_no_misuse(problem: Problem) {
  claim if has_no_bends(problem) { not has_misuse(problem) }

  prove every node: Expr {
    every pushed: Direction {
      tree_has_misuse(node, pushed) == not suits(node.curvature(), pushed)
    }
  } by {
    labels_find_misuse(node, pushed)
  }
}

spec fn is_at_fault(node: Subtree, pushed: Direction) -> Bool {
  not suits(node.full_tree().curvature(), pushed)
    and (node.stated.operator() is :variable(_) or not suits(node.full_tree().bend(), pushed))
}

proof fn pushing_carries_on(
  top: Expr,
  top_pushed: Direction,
  middle: Expr,
  middle_pushed: Direction,
  node: Expr,
  pushed: Direction,
) {
  claim if pushes(top, top_pushed, middle, middle_pushed)
      and pushes(middle, middle_pushed, node, pushed) {
    pushes(top, top_pushed, node, pushed)
  }

  inner = inward(top.operator(), top_pushed)
  prove every argument in top.arguments() {
    if pushes(argument, inner, middle, middle_pushed)
        and pushes(middle, middle_pushed, node, pushed) {
      pushes(argument, inner, node, pushed)
    }
  } by {
    pushing_carries_on(argument, inner, middle, middle_pushed, node, pushed)
  }
}

// It doesn't matter which copy of the full tree is judged.
proof fn copies_agree(definitions: Definitions, node: Expr, a: Expr, b: Expr, pushed: Direction) {
  require definitions.writes_out(node, a), definitions.writes_out(node, b)
  claim is_fixed(a) == is_fixed(b) and tree_has_misuse(a, pushed) == tree_has_misuse(b, pushed)

  inner = inward(node.operator(), pushed)
  if node.operator() is not :variable(_) {
    prove every i, argument in node.arguments() {
      is_fixed(a.arguments()[i]) == is_fixed(b.arguments()[i])
        and tree_has_misuse(a.arguments()[i], inner) == tree_has_misuse(b.arguments()[i], inner)
    } by {
      copies_agree(definitions, argument, a.arguments()[i], b.arguments()[i], inner)
    }
  }
}

pub proof fn full_labels_find_misuse(
  definitions: Definitions,
  node: Expr,
  full: Expr,
  pushed: Direction,
) {
  require definitions.writes_out(node, full)
  claim formula_has_misuse(definitions, node, pushed) == not suits(full.curvature(), pushed)

  labels_find_misuse(full, pushed)
  prove every other: Expr {
    if definitions.writes_out(node, other) {
      tree_has_misuse(other, pushed) == tree_has_misuse(full, pushed)
    }
  } by {
    copies_agree(definitions, node, other, full, pushed)
  }
}

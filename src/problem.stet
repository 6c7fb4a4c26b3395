// The problem as its author states it, and paths to its parts.
import ./expression { Expr }

pub type Goal = minimize | maximize

pub table Relation | symbol: Str {
  at_most          | "<="
  at_least         | ">="
  equal            | "="
}

pub data Constraint { left: Expr, relation: Relation, right: Expr }

Constraint is Shown {
  fn text(self) -> Text { "{@left} {@relation.symbol} {@right}" }
}

pub data Problem { goal: Goal, objective: Expr, constraints: List<Constraint> = [] }

pub fn Problem.minimize(objective: Expr, take constraints: List<Constraint> = []) -> Problem {
  claim result.goal == :minimize
  claim identical(result.objective, objective) and identical(result.constraints, old constraints)

  Problem { goal: :minimize, objective, constraints }
}

pub fn Problem.maximize(objective: Expr, take constraints: List<Constraint> = []) -> Problem {
  claim result.goal == :maximize
  claim identical(result.objective, objective) and identical(result.constraints, old constraints)

  Problem { goal: :maximize, objective, constraints }
}

// Returns none if the path, which must then be from another problem, leads nowhere in this one.
pub fn Problem.node_at(self, path: NodePath) -> Expr? {
  claim identical(result, @follow(path.root, path.positions()))

  var node = match path.root {
    :objective => @objective
    :left(index) => (try @constraints.get(index)).left
    :right(index) => (try @constraints.get(index)).right
  }

  steps = path.steps()
  for depth, position in steps {
    invariant identical(some(node), @follow(path.root, steps[..depth]))

    proof dead_ends_stay_dead(self, path.root, steps, depth + 1)
    node = try node.arguments().get(position)
  }

  node
}

pub spec fn Problem.has_at(self, path: NodePath, node: Expr) -> Bool {
  opaque
  identical(@follow(path.root, path.positions()), some(node))
}

pub spec fn Problem.follow(self, root: Root, steps: [Size]) -> Expr? {
  if steps.last() is some(position) {
    return (try @follow(root, steps[..steps.size - 1])).arguments().get(position)
  }

  match root {
    :objective => @objective
    :left(index) => (try @constraints.get(index)).left
    :right(index) => (try @constraints.get(index)).right
  }
}

proof fn dead_ends_stay_dead(problem: Problem, root: Root, steps: [Size], depth: Int) {
  require 0 <= depth <= steps.size
  claim if problem.follow(root, steps[..depth]) is none { problem.follow(root, steps) is none }
}

// One of a problem's trees: the objective, or a side of the constraint that has this index.
pub type Root = objective | left(Size) | right(Size)

// The way to a node from the top of its tree.
pub type NodePath { pub readonly root: Root, trail: Trail, depth: Int }
  claim @depth == @trail.positions().size

// A path shares all but its last step with its parent's, so a deep tree's paths take little room.
type Trail = top | below(Frozen<Trail>, Size)

pub spec fn NodePath.positions(self) -> [Size] { @trail.positions() }

spec fn Trail.positions(self) -> [Size] {
  match self {
    :top => []
    :below(parent, position) => parent.value.positions() + [position]
  }
}

pub fn NodePath.new(root: Root) -> NodePath { NodePath { root, trail: :top, depth: 0 } }

pub fn NodePath.child(self, position: Size) -> NodePath {
  claim result.root == @root and result.positions() == @positions() + [position]

  NodePath { root: @root, trail: :below(Frozen.of(@trail), position), depth: @depth + 1 }
}

// Returns which argument to take at each level, counting from 0.
pub fn NodePath.steps(self) -> List<Size> {
  claim result == @positions()

  var steps = List<Size>(), trail: read Trail = @trail
  while trail is :below(parent, position) {
    invariant trail.positions() + steps.reversed() == @positions()

    steps.push(position)
    trail = parent.value
  }

  steps.reverse()
  steps
}

NodePath is Shown {
  fn text(self) -> Text { @abridged(@depth) }
}

// Writes only the last few steps, and counts the others, as in "objective[98 steps][0][1]".
internal fn NodePath.abridged(self, max_steps: Int) -> Text {
  var text: Text = match @root {
    :objective => "objective"
    :left(index) => "constraints[{index}].left"
    :right(index) => "constraints[{index}].right"
  }

  var shown = List<Size>(), trail: read Trail = @trail
  while shown.size < max_steps and trail is :below(parent, position) {
    shown.push(position)
    trail = parent.value
  }

  if shown.size < @depth {
    text.add("[{(@depth - shown.size).with_noun("step", "steps")}]")
  }

  for position in reverse shown { text.add("[{position}]") }
  text
}

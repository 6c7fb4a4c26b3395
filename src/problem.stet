// The problem as its author states it, and paths to its parts.
import ./expression { Curvature, Expr, MissingValue }
import ./fraction { Fraction }
import ./naming { Definitions }

pub type Goal = minimize | maximize

pub table Relation | symbol: Str {
  at_most          | "<="
  at_least         | ">="
  equal            | "="
}

pub data Constraint { left: Expr, relation: Relation, right: Expr }

Constraint is Shown {
  fn text(self) -> Text { "{@left} {@relation.symbol} {@right}" }
}

// The problem means what it would with every use of a definition written out.
pub data Problem {
  goal: Goal,
  objective: Expr,
  constraints: List<Constraint> = [],
  definitions: Definitions = Definitions.empty(),
}

Problem is Shown {
  fn text(self) -> Text {
    named = if @definitions.list.is_empty() { "" } else { ", definitions: {@definitions}" }
    "Problem \{ goal: {@goal}, objective: {@objective}, constraints: {@constraints}{named} }"
  }
}

pub fn Problem.minimize(
  objective: Expr,
  take constraints: List<Constraint> = [],
  take definitions: Definitions = Definitions.empty(),
) -> Problem {
  claim result.goal == :minimize and identical(result.definitions, old definitions)
  claim identical(result.objective, objective) and identical(result.constraints, old constraints)

  Problem { goal: :minimize, objective, constraints, definitions }
}

pub fn Problem.maximize(
  objective: Expr,
  take constraints: List<Constraint> = [],
  take definitions: Definitions = Definitions.empty(),
) -> Problem {
  claim result.goal == :maximize and identical(result.definitions, old definitions)
  claim identical(result.objective, objective) and identical(result.constraints, old constraints)

  Problem { goal: :maximize, objective, constraints, definitions }
}

// Returns the label that the formula would have written out. For a definition's own label, pass
// `Expr.variable(name)`.
pub fn Problem.curvature_of(self, formula: Expr) -> Curvature {
  claim any full: Expr {
    @definitions.writes_out(formula, full) and result == full.curvature()
  }

  @definitions.full_tree(formula).curvature()
}

// Returns the exact value that the formula would have written out. A value that's supplied for a
// defined name is ignored.
pub fn Problem.evaluate(self, formula: Expr, values: Map<Text, Fraction>) -> Fraction
    fails MissingValue {
  claim if succeeds { @definitions.is_value(formula, values, result) }
  claim if fails MissingValue { variable } {
    @definitions.needs(formula, variable) and not values.has(variable)
  }

  @definitions.evaluate(formula, values)
}

// Returns the exact value of every definition, in order.
pub fn Problem.definition_values(self, values: Map<Text, Fraction>) -> Map<Text, Fraction>
    fails MissingValue {
  claim if succeeds { @definitions.are_values(values, result) }
  claim if fails MissingValue { variable } {
    not values.has(variable)
      and any definition in @definitions.list { @definitions.needs(definition.formula, variable) }
  }

  @definitions.evaluate_all(values)
}

// Returns none if the path, which must then be from another problem, leads nowhere in this one.
pub fn Problem.node_at(self, path: NodePath) -> Expr? {
  claim identical(result, @follow(path.root, path.positions()))

  var node = try @tree(path.root)
  steps = path.steps()
  for depth, position in steps {
    invariant identical(some(node), @follow(path.root, steps[..depth]))

    proof dead_ends_stay_dead(self, path.root, steps, depth + 1)
    node = try node.arguments().get(position)
  }

  node
}

fn Problem.tree(self, root: Root) -> Expr? {
  match root {
    :objective => @objective
    :left(index) => (try @constraints.get(index)).left
    :right(index) => (try @constraints.get(index)).right
    :definition(index) => (try @definitions.list.get(index)).formula
  }
}

// A node of a problem, both as its author stated it and as a full tree (see naming.stet). Labels
// and constants come from the full tree, but a walk has to stop where the stated one does.
internal data Subtree {
  stated: Expr,
  full: Expr?,  // None if there are no definitions, since a second handle would slow a walk.
  path: NodePath,
}

internal fn Subtree.full_tree(self) -> read Expr {
  if @full is some(full) { full } else { @stated }
}

internal inline fn Problem.top(self, root: Root) -> Subtree {
  claim result.is_from(self) and identical(@follow(root, []), some(result.stated))
  claim result.path.root == root and result.path.positions().is_empty()
  claim if root is :definition(index) {
    @definitions.list.get(index) is some(definition)
      and identical(@definitions.full_of(definition.name), some(result.full_tree()))
  }

  stated = @tree(root) else panic("the root is one of this problem's")
  full: Expr? = if root is :definition(index) {
    @definitions.full_trees[@definitions.list[index].name]
  } else if @definitions.list.is_empty() {
    proof naming.is_its_own_full_tree(@definitions, stated)
    none
  } else {
    @definitions.full_tree(stated)
  }

  Subtree { stated, full, path: NodePath(root) }
}

internal inline fn Subtree.child(self, position: Size) -> Subtree {
  claim every problem: Problem {
    if @is_from(problem) { result.is_from(problem) }
  }

  Subtree {
    stated: @stated.arguments()[position],
    full: if @full is some(full) { some(full.arguments()[position]) } else { none },
    path: @path.child(position),
  }
}

internal spec fn Subtree.is_from(self, problem: Problem) -> Bool {
  opaque
  problem.has_at(@path, @stated) and problem.definitions.writes_out(@stated, @full_tree())
}

pub spec fn Problem.has_at(self, path: NodePath, node: Expr) -> Bool {
  opaque
  identical(@follow(path.root, path.positions()), some(node))
}

pub spec fn Problem.follow(self, root: Root, steps: [Size]) -> Expr? {
  if steps.last() is some(position) {
    return (try @follow(root, steps[..steps.size - 1])).arguments().get(position)
  }

  match root {
    :objective => @objective
    :left(index) => (try @constraints.get(index)).left
    :right(index) => (try @constraints.get(index)).right
    :definition(index) => (try @definitions.list.get(index)).formula
  }
}

proof fn dead_ends_stay_dead(problem: Problem, root: Root, steps: [Size], depth: Int) {
  require 0 <= depth <= steps.size
  claim if problem.follow(root, steps[..depth]) is none { problem.follow(root, steps) is none }
}

// One of a problem's trees: the objective, a side of the constraint that has this index, or the
// formula of the definition that has it.
pub type Root = objective | left(Size) | right(Size) | definition(Size)

// The way to a node from the top of its tree.
pub type NodePath { pub readonly root: Root, trail: Trail, depth: Int }
  claim @depth == @trail.positions().size

// A path shares all but its last step with its parent's, so a deep tree's paths take little room.
type Trail = top | below(Frozen<Trail>, Size)

pub spec fn NodePath.positions(self) -> [Size] { @trail.positions() }

spec fn Trail.positions(self) -> [Size] {
  match self {
    :top => []
    :below(parent, position) => parent.value.positions() + [position]
  }
}

pub fn NodePath.new(root: Root) -> NodePath { NodePath { root, trail: :top, depth: 0 } }

pub fn NodePath.child(self, position: Size) -> NodePath {
  claim result.root == @root and result.positions() == @positions() + [position]

  NodePath { root: @root, trail: :below(Frozen.of(@trail), position), depth: @depth + 1 }
}

// Returns which argument to take at each level, counting from 0.
pub fn NodePath.steps(self) -> List<Size> {
  claim result == @positions()

  var steps = List<Size>(), trail: read Trail = @trail
  while trail is :below(parent, position) {
    invariant trail.positions() + steps.reversed() == @positions()

    steps.push(position)
    trail = parent.value
  }

  steps.reverse()
  steps
}

NodePath is Shown {
  fn text(self) -> Text { @abridged(@depth) }
}

// Writes only the last few steps, and counts the others, as in "objective[98 steps][0][1]".
internal fn NodePath.abridged(self, max_steps: Int) -> Text {
  var text: Text = match @root {
    :objective => "objective"
    :left(index) => "constraints[{index}].left"
    :right(index) => "constraints[{index}].right"
    :definition(index) => "definitions[{index}]"
  }

  var shown = List<Size>(), trail: read Trail = @trail
  while shown.size < max_steps and trail is :below(parent, position) {
    shown.push(position)
    trail = parent.value
  }

  if shown.size < @depth {
    text.add("[{(@depth - shown.size).with_noun("step", "steps")}]")
  }

  for position in reverse shown { text.add("[{position}]") }
  text
}

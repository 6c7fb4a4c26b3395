// Expression trees, whose nodes are labeled with their curvature as they're built.
//
// A loop such as `total = total.plus(x)` makes a tree that's as deep as the loop is long, so
// nothing in this package walks a tree by recursion.
part proofs/expression

import ./direction { Direction, suits }
import ./fraction { Fraction }
import ./meaning { Assignment, has_variable, is_substituted, mentions }
import ./notation
import ./problem { Constraint }
import ./rational { Rational }

// Convex bends upward, as a maximum does, and concave bends downward, as a minimum does.
pub type Curvature = linear | convex | concave | unknown

pub type Operator =
  | constant(Fraction)
  | variable(Text)
  | sum
  | times(Fraction)
  | maximum
  | minimum
  | absolute

// An expression never changes, and its copies share their memory.
pub type Expr { node: Frozen<Node> }

type Node {
  operator: Operator,
  arguments: List<Expr>,
  curvature: Curvature,
  constant_value: Fraction?,
} where operator.accepts(arguments.size)
  claim (@constant_value is not none) == folds(@operator, @arguments)
  claim if @constant_value is some(number) { always_equals(@operator, @arguments, number) }
  claim if @constant_value is none {
    is_label(@curvature, @operator, @arguments)
  } else {
    @curvature == :linear
  }

spec fn is_label(curvature: Curvature, operator: Operator, arguments: [Expr]) -> Bool {
  every pushed: Direction {
    suits(curvature, pushed)
      == (direction.allows(operator, arguments.size, pushed) and every argument in arguments {
        suits(argument.curvature(), direction.inward(operator, pushed))
      })
  }
}

spec fn folds(operator: Operator, arguments: [Expr]) -> Bool {
  match operator {
    :variable(_) => false
    :times(factor) if factor.is_zero() => true
    else => every argument in arguments { argument.constant_value() is not none }
  }
}

spec fn always_equals(operator: Operator, arguments: [Expr], number: Fraction) -> Bool {
  every at: Assignment {
    at.apply(operator, at.values_of(arguments)) == number.value()
  }
}

table Operator.accepts(self, argument_count: Int) -> Bool {
  :constant(_) or :variable(_) | _ => argument_count == 0
  :times(_) or :absolute       | _ => argument_count == 1
  :maximum or :minimum         | _ => argument_count >= 1
  :sum                         | _ => true
}

// The maximum or the minimum of an empty list has no value.
pub data NoArguments {}

NoArguments is Shown {
  fn text(self) -> Text { "a maximum or a minimum needs at least one argument" }
}

pub data MissingValue { variable: Text }

MissingValue is Shown {
  fn text(self) -> Text { "the variable {@variable} has no value" }
}

// An Int or a Fraction.
//
// The claims are on each type's line. On a trait, a caller's own types would have to prove them.
pub trait Numeric { to_fraction(self) -> Fraction uses nothing }

pub Int is Numeric {
  fn to_fraction(self) -> Fraction {
    claim result.value() == rational.ratio(self, 1)

    Fraction(self)
  }
}

pub Fraction is Numeric {
  fn to_fraction(self) -> Fraction {
    claim result.value() == @value()

    self
  }
}

// An Expr, an Int or a Fraction.
pub trait Operand { to_expr(self) -> Expr uses nothing }

pub Expr is Operand {
  fn to_expr(self) -> Expr {
    claim identical(result, self)

    self
  }
}

pub Int is Operand {
  fn to_expr(self) -> Expr {
    claim every at: Assignment { at.value(result) == rational.ratio(self, 1) }

    Expr.constant(self)
  }
}

pub Fraction is Operand {
  fn to_expr(self) -> Expr {
    claim every at: Assignment { at.value(result) == @value() }

    Expr.constant(self)
  }
}

pub fn Expr.constant(number: any Numeric) -> Expr {
  claim if number.to_fraction() returns fraction {
    every at: Assignment { at.value(result) == fraction.value() }
  }

  build(:constant(number.to_fraction()), [])
}

// Two variables are the same if their names are. A variable may have either sign.
pub fn Expr.variable(name: Str) -> Expr {
  claim every at: Assignment { at.value(result) == at.of(name) }

  build(:variable(name), [])
}

pub fn Expr.sum(take parts: List<Expr>) -> Expr {
  claim every at: Assignment { at.value(result) == rational.total(at.values_of(old parts)) }

  build(:sum, parts)
}

pub fn Expr.maximum(take parts: List<Expr>) -> Expr fails NoArguments {
  claim fails == (old parts).is_empty()
  claim if succeeds {
    every at: Assignment {
      at.value(result) == rational.greatest(at.values_of(old parts))
    }
  }

  if parts.is_empty() { fail NoArguments {} }
  build(:maximum, parts)
}

pub fn Expr.minimum(take parts: List<Expr>) -> Expr fails NoArguments {
  claim fails == (old parts).is_empty()
  claim if succeeds {
    every at: Assignment { at.value(result) == rational.least(at.values_of(old parts)) }
  }

  if parts.is_empty() { fail NoArguments {} }
  build(:minimum, parts)
}

pub fn Expr.plus(self, other: any Operand) -> Expr {
  claim if other.to_expr() returns right {
    every at: Assignment { at.value(result) == at.value(self).plus(at.value(right)) }
  }

  proof is_its_own_total(self)
  build(:sum, [self, other.to_expr()])
}

// Builds the sum of this and -1 times the other.
pub fn Expr.minus(self, other: any Operand) -> Expr {
  claim if other.to_expr() returns right {
    every at: Assignment {
      at.value(result) == at.value(self).plus(at.value(right).negated())
    }
  }

  @plus(other.to_expr().times(-1))
}

pub fn Expr.times(self, factor: any Numeric) -> Expr {
  claim if factor.to_fraction() returns fraction {
    every at: Assignment { at.value(result) == fraction.value().times(at.value(self)) }
  }

  proof is_its_own_total(self)
  build(:times(factor.to_fraction()), [self])
}

pub fn Expr.max(self, other: any Operand) -> Expr {
  claim if other.to_expr() returns right {
    every at: Assignment {
      at.value(result) == rational.greatest([at.value(self), at.value(right)])
    }
  }

  build(:maximum, [self, other.to_expr()])
}

pub fn Expr.min(self, other: any Operand) -> Expr {
  claim if other.to_expr() returns right {
    every at: Assignment {
      at.value(result) == rational.least([at.value(self), at.value(right)])
    }
  }

  build(:minimum, [self, other.to_expr()])
}

pub fn Expr.abs(self) -> Expr {
  claim every at: Assignment {
    at.value(result) == rational.greatest([at.value(self), at.value(self).negated()])
  }

  proof is_its_own_total(self)
  build(:absolute, [self])
}

pub fn Expr.operator(self) -> read Operator { @node.operator }

pub fn Expr.arguments(self) -> [Expr] { @node.arguments }

pub fn Expr.curvature(self) -> Curvature { @node.curvature }

// Returns the value of an expression whose variables, if it has any, are all multiplied by 0.
pub fn Expr.constant_value(self) -> Fraction? { @node.constant_value }

// Returns how this node bends by itself, whatever its arguments do.
pub fn Expr.bend(self) -> Curvature {
  if @constant_value() is not none { return :linear }
  match @operator() {
    :absolute => :convex
    :maximum if @arguments().size > 1 => :convex
    :minimum if @arguments().size > 1 => :concave
    else => :linear
  }
}

pub fn Expr.at_most(self, limit: any Operand) -> Constraint {
  claim if limit.to_expr() returns right {
    every at: Assignment {
      at.meets(result) == at.value(self).is_at_most(at.value(right))
    }
  }

  Constraint { left: self, relation: :at_most, right: limit.to_expr() }
}

pub fn Expr.at_least(self, limit: any Operand) -> Constraint {
  claim if limit.to_expr() returns right {
    every at: Assignment {
      at.meets(result) == at.value(right).is_at_most(at.value(self))
    }
  }

  Constraint { left: self, relation: :at_least, right: limit.to_expr() }
}

pub fn Expr.equal_to(self, other: any Operand) -> Constraint {
  claim if other.to_expr() returns right {
    every at: Assignment { at.meets(result) == (at.value(self) == at.value(right)) }
  }

  Constraint { left: self, relation: :equal, right: other.to_expr() }
}

// Returns the expression's exact value when its variables have these values.
pub fn Expr.evaluate(self, values: Map<Text, Fraction>) -> Fraction fails MissingValue {
  claim if succeeds {
    every at: Assignment {
      if at.includes(values) { result.value() == at.value(self) }
    }
  }

  claim if succeeds {
    every name: Text {
      if mentions(self, name) { values.has(name) }
    }
  }

  claim if fails MissingValue { variable } { mentions(self, variable) and not values.has(variable) }

  // Read backward, each node comes just after its arguments, which come last to first.
  nodes = @nodes()
  var stack = List<Fraction>()
  for step, node in reverse nodes {
    invariant stack.size == waiting(self, nodes[..step]).size
    invariant every at: Assignment {
      if at.includes(values) { exact(stack) == at.values_of(waiting(self, nodes[..step])) }
    }

    invariant every done in nodes[step..] {
      if done.operator() is :variable(name) { values.has(name) }
    }

    proof step_back(self, nodes, step)
    arguments = stack.split_off(stack.size - node.arguments().size)
    prove every at: Assignment {
      if at.includes(values) {
        at.apply(node.operator(), exact(arguments)) == at.value(node)
      }
    } by {
      prove exact(arguments) == at.values_of(node.arguments().reversed())
      arguments_may_be_reversed(at, node)
    }

    stack.push(match node.operator() {
      :variable(name) => values.get(name) else fail MissingValue { variable: name }
      else => node.operator().apply(arguments) else panic("only a variable needs a value")
    })
  }

  stack[0]
}

// Returns every node, from left to right, with each one before its arguments.
pub fn Expr.nodes(self) -> List<Expr> {
  claim is_walk(self, result) and waiting(self, result).is_empty()
  claim every name: Text { has_variable(result, name) == mentions(self, name) }

  var nodes = List<Expr>(), pending: List<Expr> = [self]
  while pending.pop() is some(node) {
    invariant is_walk(self, nodes) and identical(waiting(self, nodes), pending)
    invariant every name: Text {
      mentions(self, name) == (has_variable(nodes, name) or any_mentions(pending, name))
    }

    spec rest = pending
    for position, argument in reverse node.arguments() {
      invariant identical(pending, rest + node.arguments()[position..].reversed())

      pending.push(argument)
    }

    proof one_more_visit(self, nodes, rest, node)
    prove every name: Text {
      mentions(self, name) == (has_variable(nodes + [node], name) or any_mentions(pending, name))
    } by {
      visit_keeps_names(nodes, rest, node, name)
    }

    nodes.push(node)
  }

  nodes
}

// Returns the name in each variable's node, from left to right. This repeats the walk of `nodes`,
// since listing a copy of every node would add up to a quarter to the work of rewriting a problem.
internal fn Expr.names(self) -> List<read Text> {
  claim every name: Text { result.any(own => own == name) == mentions(self, name) }

  // Many constraints have a leaf on one side, and this saves allocating a stack for it.
  if @arguments().is_empty() {
    return if @operator() is :variable(name) { [name] } else { [] }
  }

  var names = List<read Text>(), pending = List<read Expr>()
  pending.push(self)
  while pending.pop() is some(node) {
    invariant every name: Text {
      mentions(self, name)
        == (names.any(own => own == name) or any tree in pending { mentions(tree, name) })
    }

    if node.operator() is :variable(name) { names.push(name) }
    spec rest = pending
    for position, argument in reverse node.arguments() {
      invariant identical(pending, rest + node.arguments()[position..].reversed())

      pending.push(argument)
    }
  }

  names
}

// Puts each formula in place of its name. The formulas are shared, and aren't read.
internal fn Expr.substitute(self, formulas: Map<Text, Expr>) -> Expr {
  claim is_substituted(self, formulas, result)

  if formulas.is_empty() {
    proof nothing_to_substitute(self, formulas)
    return self
  }

  nodes = @nodes()
  var stack = List<Expr>()
  for step, node in reverse nodes {
    invariant are_substituted(waiting(self, nodes[..step]), formulas, stack)

    var arguments = stack.split_off(stack.size - node.arguments().size)
    arguments.reverse()
    full = match node.operator() {
      :variable(name) => formulas.get(name) else node
      else => build(node.operator(), arguments)
    }

    stack.push(full)
  }

  stack[0]
}

Expr is Shown {
  fn text(self) -> Text { notation.formula(self) }
}

fn build(take operator: Operator, take arguments: List<Expr>) -> Expr {
  require operator.accepts(arguments.size)
  claim identical(result.operator(), old operator) and identical(result.arguments(), old arguments)
  claim every at: Assignment {
    at.value(result) == at.apply(old operator, at.values_of(old arguments))
  }

  constant_value = fold_constants(operator, arguments)
  curvature = if constant_value is none { label(operator, arguments) } else { Curvature.linear }
  Expr { node: Frozen.of(Node { operator, arguments, curvature, constant_value }) }
}

fn fold_constants(operator: Operator, arguments: [Expr]) -> Fraction? {
  require operator.accepts(arguments.size)
  claim (result is not none) == folds(operator, arguments)
  claim if result is some(number) { always_equals(operator, arguments, number) }

  if operator is :times(factor) and factor.is_zero() {
    proof rational.identities(factor.value())
    prove every at: Assignment {
      at.apply(operator, at.values_of(arguments)) == factor.value()
    } by {
      rational.identities(rational.total(at.values_of(arguments)))
    }

    return factor
  }

  var values = List<Fraction>()
  for position, argument in arguments {
    invariant values.size == position
    invariant every i in 0..position { arguments[i].constant_value() == some(values[i]) }

    values.push(try argument.constant_value())
  }

  prove every at: Assignment { at.values_of(arguments) == exact(values) }
  operator.apply(values)
}

// Returns none for a variable, whose value isn't given by its arguments.
fn Operator.apply(self, values: [Fraction]) -> Fraction? {
  require @accepts(values.size)
  claim (result is none) == (self is :variable(_))
  claim if result is some(number) {
    every at: Assignment { at.apply(self, exact(values)) == number.value() }
  }

  proof if values.size == 1 { rational.total_of_one(values[0].value()) }

  match self {
    :variable(_) => none
    :constant(number) => number
    :times(factor) => factor.mul(values[0])
    :absolute => values[0].abs()
    :sum => total(values)
    :maximum => extreme(values, 1)
    :minimum => extreme(values, -1)
  }
}

spec fn exact(values: [Fraction]) -> [Rational] { values.map(value => value.value()) }

fn total(values: [Fraction]) -> Fraction {
  claim result.value() == rational.total(exact(values))

  var sum = Fraction(0)
  for position, value in values {
    invariant sum.value() == rational.total(exact(values)[..position])

    sum = sum.add(value)
  }

  sum
}

// Returns the greatest value if the sign is 1, and the least if it's -1.
fn extreme(values: [Fraction], sign: Int) -> Fraction {
  require values.size > 0
  claim if sign == 1 { result.value() == rational.greatest(exact(values)) }
  claim if sign == -1 { result.value() == rational.least(exact(values)) }

  var best = values[0]
  for position, value in values {
    invariant if sign == 1 {
      best.value() == rational.greatest(exact(values)[..max(position, 1)])
    }

    invariant if sign == -1 {
      best.value() == rational.least(exact(values)[..max(position, 1)])
    }

    proof rational.order_is_total(best.value(), value.value())
    if value.compare(best) == sign { best = value }
  }

  best
}

fn label(operator: Operator, arguments: [Expr]) -> Curvature {
  claim is_label(result, operator, arguments)

  var inner = Curvature.linear
  for position, argument in arguments {
    invariant every pushed: Direction {
      suits(inner, pushed)
        == every done in arguments[..position] { suits(done.curvature(), pushed) }
    }

    inner = join(inner, argument.curvature())
  }

  match operator {
    :constant(_) | :variable(_) | :sum => inner
    :times(factor) => if factor.sign() < 0 { mirror(inner) } else { inner }
    :maximum => if arguments.size == 1 { inner } else { join(inner, :convex) }
    :minimum => if arguments.size == 1 { inner } else { join(inner, :concave) }
    :absolute => if inner == :linear { :convex } else { :unknown }
  }
}

// The curvature of a sum.
table join(a: Curvature, b: Curvature) -> Curvature {
  :linear  | _        => b
  _        | :linear  => a
  :convex  | :convex  => :convex
  :concave | :concave => :concave
  _        | _        => :unknown
}

// The curvature of a negation.
table mirror(curvature: Curvature) -> Curvature {
  :linear  => :linear
  :convex  => :concave
  :concave => :convex
  :unknown => :unknown
}

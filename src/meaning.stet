// What expressions and rows mean, for use in claims. Nothing here relies on the labels or on the
// code's arithmetic.
import ./expression { Expr, Operator }
import ./linear { Helper, LinearProblem, Row, Term }
import ./naming { Definition, NameMistake }
import ./problem { Constraint, Goal, Problem, Relation }
import ./rational { Rational, greatest, least, total }
import ./fraction { Fraction }

// A value for every variable.
pub spec data Assignment { values: SpecMap<Text, Rational> }

pub spec fn Assignment.of(self, name: Text) -> Rational { @values.get(name) else rational.zero() }

pub spec fn Assignment.value(self, expression: Expr) -> Rational {
  @apply(expression.operator(), expression.arguments().map(argument => @value(argument)))
}

pub spec fn Assignment.values_of(self, expressions: [Expr]) -> [Rational] {
  expressions.map(expression => @value(expression))
}

// A product and an absolute value have one argument, which is therefore their total.
pub spec fn Assignment.apply(self, operator: Operator, arguments: [Rational]) -> Rational {
  match operator {
    :constant(number) => number.value()
    :variable(name) => @of(name)
    :sum => total(arguments)
    :times(factor) => factor.value().times(total(arguments))
    :maximum => greatest(arguments)
    :minimum => least(arguments)
    :absolute => greatest([total(arguments), total(arguments).negated()])
  }
}

// The variable is somewhere in the tree, even if it's multiplied by 0.
pub spec fn mentions(expression: Expr, name: Text) -> Bool {
  (expression.operator() is :variable(own) and own == name)
    or any argument in expression.arguments() { mentions(argument, name) }
}

pub spec fn has_variable(nodes: [Expr], name: Text) -> Bool {
  any node in nodes { node.operator() is :variable(own) and own == name }
}

pub spec fn defines(definitions: [Definition], name: Text) -> Bool {
  any definition in definitions { definition.name == name }
}

pub spec fn is_mistake(
  definitions: [Definition],
  index: Int,
  name: Text,
  mistake: NameMistake,
) -> Bool {
  own = definitions.get(index) else return false
  is_known = defines(definitions[..index], name)
  match mistake {
    :defined_twice => own.name == name and is_known
    :used_too_early => mentions(own.formula, name) and defines(definitions, name) and not is_known
  }
}

// None of the first few definitions is at fault.
pub spec fn are_well_named(definitions: [Definition], count: Int) -> Bool {
  every index in 0..count {
    every name: Text {
      not is_mistake(definitions, index, name, :defined_twice)
        and not is_mistake(definitions, index, name, :used_too_early)
    }
  }
}

// The full tree is the node with each of the formulas in place of its name.
pub spec fn is_substituted(node: Expr, formulas: Map<Text, Expr>, full: Expr) -> Bool {
  if node.operator() is :variable(name) and formulas.get(name) is some(formula) {
    return identical(full, formula)
  }

  identical(full.operator(), node.operator())
    and full.arguments().size == node.arguments().size
    and every i, argument in node.arguments() {
      is_substituted(argument, formulas, full.arguments()[i])
    }
}

// Each defined name has the value of its formula.
pub spec fn Assignment.obeys(self, definitions: [Definition]) -> Bool {
  every definition in definitions { @of(definition.name) == @value(definition.formula) }
}

// Gives each defined name in turn the value of its formula.
pub spec fn Assignment.define(self, definitions: [Definition]) -> Assignment {
  last = definitions.last() else return self
  earlier = @define(definitions[..definitions.size - 1])
  Assignment { values: earlier.values.with_entry(last.name, earlier.value(last.formula)) }
}

pub spec fn is_variable_of(problem: Problem, name: Text) -> Bool {
  is_mentioned = mentions(problem.objective, name)
    or (any constraint in problem.constraints {
      mentions(constraint.left, name) or mentions(constraint.right, name)
    })
    or any definition in problem.definitions.list { mentions(definition.formula, name) }
  is_mentioned and not defines(problem.definitions.list, name)
}

pub spec fn Assignment.includes(self, values: Map<Text, Fraction>) -> Bool {
  every name, number in values { @of(name) == number.value() }
}

// The variables have these values, and each defined name has its formula's, whatever the map says.
pub spec fn Assignment.follows(
  self,
  definitions: [Definition],
  values: Map<Text, Fraction>,
) -> Bool {
  @obeys(definitions)
    and every name, number in values { defines(definitions, name) or @of(name) == number.value() }
}

pub spec fn Assignment.meets(self, constraint: Constraint) -> Bool {
  compares(@value(constraint.left), constraint.relation, @value(constraint.right))
}

pub spec fn Assignment.meets_all(self, constraints: [Constraint]) -> Bool {
  every constraint in constraints { @meets(constraint) }
}

// A value for every column.
pub spec data Point { values: List<Rational> }

pub spec fn Point.of(self, column: Int) -> Rational { @values.get(column) else rational.zero() }

pub spec fn Point.weigh(self, term: Term) -> Rational {
  term.coefficient.value().times(@of(term.column))
}

pub spec fn Point.sum(self, terms: [Term]) -> Rational { total(terms.map(term => @weigh(term))) }

pub spec fn Point.meets(self, row: Row) -> Bool {
  compares(@sum(row.terms), row.relation, row.bound.value())
}

// How far the row's sum is above its bound.
pub spec fn Point.excess(self, row: Row) -> Rational {
  @sum(row.terms).plus(row.bound.value().negated())
}

pub spec fn Point.meets_all(self, rows: [Row]) -> Bool {
  every row in rows { @meets(row) }
}

pub spec fn compares(left: Rational, relation: Relation, right: Rational) -> Bool {
  match relation {
    :at_most => left.is_at_most(right)
    :at_least => right.is_at_most(left)
    :equal => left == right
  }
}

pub spec fn Point.objective(self, rewritten: LinearProblem) -> Rational {
  @sum(rewritten.objective).plus(rewritten.offset.value())
}

// The assignment is the point with its helpers dropped.
pub spec fn Point.agrees_with(self, at: Assignment, rewritten: LinearProblem) -> Bool {
  every column, name in rewritten.variables { @of(column) == at.of(name) }
}

// The point at which each helper equals the expression that it stands for.
pub spec fn Assignment.extend(self, rewritten: LinearProblem) -> Point {
  Point {
    values: rewritten.variables.map(name => @of(name))
      + rewritten.helpers.map(helper => @value(helper.expression)),
  }
}

pub spec fn is_no_worse(value: Rational, goal: Goal, other: Rational) -> Bool {
  if goal == :minimize { value.is_at_most(other) } else { other.is_at_most(value) }
}

// Together, the next two say that the problems have the same best value, or that both are
// unbounded, or that both have no solution.

pub spec fn adds_no_solutions(original: Problem, rewritten: LinearProblem) -> Bool {
  every point: Point {
    every at: Assignment {
      if at.obeys(original.definitions.list)
          and point.agrees_with(at, rewritten)
          and point.meets_all(rewritten.rows) {
        at.meets_all(original.constraints)
          and is_no_worse(at.value(original.objective), original.goal, point.objective(rewritten))
      }
    }
  }
}

pub spec fn loses_no_solutions(original: Problem, rewritten: LinearProblem) -> Bool {
  every at: Assignment {
    if at.obeys(original.definitions.list) and at.meets_all(original.constraints) {
      at.extend(rewritten).meets_all(rewritten.rows)
        and at.extend(rewritten).objective(rewritten) == at.value(original.objective)
    }
  }
}

pub spec fn helpers_lead_back(original: Problem, rewritten: LinearProblem) -> Bool {
  every helper in rewritten.helpers {
    original.has_at(helper.path, helper.expression)
      and helper.expression.operator() is :maximum | :minimum | :absolute
  }
}

pub spec fn rows_lead_back(original: Problem, rewritten: LinearProblem) -> Bool {
  every at: Assignment {
    every row in rewritten.rows {
      if at.obeys(original.definitions.list) {
        at.explains(row, at.extend(rewritten), original, rewritten.helpers)
      }
    }
  }
}

// The row compares just what its source names: a constraint's left side with its right, or a bend's
// argument with the bend. An absolute value's argument may be negated.
pub spec fn Assignment.explains(
  self,
  row: Row,
  point: Point,
  original: Problem,
  helpers: [Helper],
) -> Bool {
  opaque
  match row.source {
    :constraint(index) => {
      Constraint { left, relation, right } = original.constraints.get(index) else return false
      point.reads_as(row, @value(left), relation, @value(right))
    }
    :helper(index, position) => {
      bend = helpers.get(index)?.expression else return false
      argument = bend.arguments().get(position) else return false
      relation: Relation = if bend.operator() is :minimum { :at_least } else { :at_most }
      point.reads_as(row, @value(argument), relation, @value(bend))
        or (bend.operator() is :absolute
          and point.reads_as(row, @value(argument).negated(), relation, @value(bend)))
    }
  }
}

spec fn Point.reads_as(
  self,
  row: Row,
  left: Rational,
  relation: Relation,
  right: Rational,
) -> Bool {
  row.relation == relation and @excess(row) == left.plus(right.negated())
}

pub proof fn estimates_add(
  a: Rational,
  a_estimate: Rational,
  b: Rational,
  b_estimate: Rational,
  relation: Relation,
) {
  claim if compares(a, relation, a_estimate) and compares(b, relation, b_estimate) {
    compares(a.plus(b), relation, a_estimate.plus(b_estimate))
  }

  rational.adding_keeps_order(a, a_estimate, b)
  rational.adding_keeps_order(a_estimate, a, b)
  rational.adding_keeps_order(b, b_estimate, a_estimate)
  rational.adding_keeps_order(b_estimate, b, a_estimate)
  rational.plus_commutes(a_estimate, b)
}

// What expressions and rows mean, for use in claims. Nothing here relies on the labels or on the
// code's arithmetic.
import ./expression { Expr, Operator }
import ./linear { Row, Term }
import ./problem { Constraint, Relation }
import ./rational { Rational, greatest, least, total }

// A value for every variable.
pub spec data Assignment { values: SpecMap<Text, Rational> }

pub spec fn Assignment.of(self, name: Text) -> Rational { @values.get(name) else rational.zero() }

pub spec fn Assignment.value(self, expression: Expr) -> Rational {
  @apply(expression.operator(), expression.arguments().map(argument => @value(argument)))
}

pub spec fn Assignment.values_of(self, expressions: [Expr]) -> [Rational] {
  expressions.map(expression => @value(expression))
}

// A product and an absolute value have one argument, which is therefore their total.
pub spec fn Assignment.apply(self, operator: Operator, arguments: [Rational]) -> Rational {
  match operator {
    :constant(number) => number.value()
    :variable(name) => @of(name)
    :sum => total(arguments)
    :times(factor) => factor.value().times(total(arguments))
    :maximum => greatest(arguments)
    :minimum => least(arguments)
    :absolute => greatest([total(arguments), total(arguments).negated()])
  }
}

pub spec fn Assignment.meets(self, constraint: Constraint) -> Bool {
  compares(@value(constraint.left), constraint.relation, @value(constraint.right))
}

pub spec fn Assignment.meets_all(self, constraints: [Constraint]) -> Bool {
  every constraint in constraints { @meets(constraint) }
}

// A value for every column.
pub spec data Point { values: List<Rational> }

pub spec fn Point.of(self, column: Int) -> Rational { @values.get(column) else rational.zero() }

pub spec fn Point.weigh(self, term: Term) -> Rational {
  term.coefficient.value().times(@of(term.column))
}

pub spec fn Point.sum(self, terms: [Term]) -> Rational { total(terms.map(term => @weigh(term))) }

pub spec fn Point.meets(self, row: Row) -> Bool {
  compares(@sum(row.terms), row.relation, row.bound.value())
}

pub spec fn Point.meets_all(self, rows: [Row]) -> Bool {
  every row in rows { @meets(row) }
}

pub spec fn compares(left: Rational, relation: Relation, right: Rational) -> Bool {
  match relation {
    :at_most => left.is_at_most(right)
    :at_least => right.is_at_most(left)
    :equal => left == right
  }
}

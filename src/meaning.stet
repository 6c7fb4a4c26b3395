// What expressions mean, for use in claims. Nothing here relies on the labels or on the code's
// arithmetic.
import ./expression { Expr, Operator }
import ./rational { Rational, greatest, least, total }

// A value for every variable.
pub spec data Assignment { values: SpecMap<Text, Rational> }

pub spec fn Assignment.of(self, name: Text) -> Rational { @values.get(name) else rational.zero() }

pub spec fn Assignment.value(self, expression: Expr) -> Rational {
  @apply(expression.operator(), expression.arguments().map(argument => @value(argument)))
}

pub spec fn Assignment.values_of(self, expressions: [Expr]) -> [Rational] {
  expressions.map(expression => @value(expression))
}

// A product and an absolute value have one argument, which is therefore their total.
pub spec fn Assignment.apply(self, operator: Operator, arguments: [Rational]) -> Rational {
  match operator {
    :constant(number) => number.value()
    :variable(name) => @of(name)
    :sum => total(arguments)
    :times(factor) => factor.value().times(total(arguments))
    :maximum => greatest(arguments)
    :minimum => least(arguments)
    :absolute => greatest([total(arguments), total(arguments).negated()])
  }
}

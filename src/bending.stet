// What it means to bend upward or downward, and why each node bends as its label says. None of this
// is ever compiled.
import ./direction { Direction, relation_of, suits }
import ./expression { Expr }
import ./meaning { Assignment, compares }
import ./problem { Relation }
import ./rational { Rational, greatest, least, ratio, total }

// The weights of an average of two numbers.
pub spec data Weights { first: Rational, second: Rational }
  where first.numerator >= 0 and second.numerator >= 0 and first.plus(second) == ratio(1, 1)

pub spec fn Weights.average(self, a: Rational, b: Rational) -> Rational {
  opaque
  @first.times(a).plus(@second.times(b))
}

pub spec data Segment { start: Assignment, end: Assignment, weights: Weights, between: Assignment }

pub spec fn Segment.is_straight(self) -> Bool {
  every name: Text {
    @between.of(name) == @weights.average(@start.of(name), @end.of(name))
  }
}

// The value that the node would have between the two ends if it didn't bend.
pub spec fn Segment.chord(self, node: Expr) -> Rational {
  @weights.average(@start.value(node), @end.value(node))
}

pub proof fn bends_as_labeled(node: Expr, segment: Segment, pushed: Direction) {
  require segment.is_straight()
  claim if suits(node.curvature(), pushed) {
    compares(segment.between.value(node), relation_of(pushed), segment.chord(node))
  }

  if node.constant_value() is some(number) {
    average_of_equals(segment.weights, number.value())
  } else if suits(node.curvature(), pushed) {
    inner = direction.inward(node.operator(), pushed)
    prove every argument in node.arguments() {
      compares(segment.between.value(argument), relation_of(inner), segment.chord(argument))
    } by {
      bends_as_labeled(argument, segment, inner)
    }

    operator_keeps_side(node, segment, pushed)
  }
}

proof fn operator_keeps_side(node: Expr, segment: Segment, pushed: Direction) {
  spec inner = relation_of(direction.inward(node.operator(), pushed))

  require segment.is_straight(), direction.allows(node.operator(), node.arguments().size, pushed)
  require every argument in node.arguments() {
    compares(segment.between.value(argument), inner, segment.chord(argument))
  }

  claim compares(segment.between.value(node), relation_of(pushed), segment.chord(node))

  weights = segment.weights
  starts = segment.start.values_of(node.arguments())
  ends = segment.end.values_of(node.arguments())
  values = segment.between.values_of(node.arguments())
  prove weights.compares_each(values, inner, starts, ends)
  total_keeps_side(weights, values, inner, starts, ends)
  match node.operator() {
    :constant(number) => average_of_equals(weights, number.value())
    :variable(_) | :sum => {}
    :times(factor) => {
      chord = weights.average(total(starts), total(ends))
      average_of_multiples(weights, factor.value(), total(starts), total(ends))
      rational.scaling_and_order(factor.value(), total(values), chord)
      rational.scaling_and_order(factor.value(), chord, total(values))
    }
    :maximum => if values.size > 1 { greatest_stays_below(weights, values, starts, ends) }
    :minimum => if values.size > 1 { least_stays_above(weights, values, starts, ends) }
    :absolute => {
      average_of_multiples(weights, ratio(-1, 1), total(starts), total(ends))
      greatest_stays_below(weights, both_signs(values), both_signs(starts), both_signs(ends))
    }
  }
}

spec fn both_signs(numbers: [Rational]) -> [Rational] { [total(numbers), total(numbers).negated()] }

spec fn Weights.compares_each(
  self,
  values: [Rational],
  relation: Relation,
  starts: [Rational],
  ends: [Rational],
) -> Bool {
  starts.size == values.size
    and ends.size == values.size
    and every i, value in values { compares(value, relation, @average(starts[i], ends[i])) }
}

proof fn total_keeps_side(
  weights: Weights,
  values: [Rational],
  relation: Relation,
  starts: [Rational],
  ends: [Rational],
) {
  require weights.compares_each(values, relation, starts, ends)
  claim compares(total(values), relation, weights.average(total(starts), total(ends)))

  if values.is_empty() {
    average_of_equals(weights, rational.zero())
  } else {
    last = values.size - 1
    total_keeps_side(weights, values[..last], relation, starts[..last], ends[..last])
    average_of_sums(weights, total(starts[..last]), total(ends[..last]), starts[last], ends[last])
    meaning.estimates_add(
      total(values[..last]),
      weights.average(total(starts[..last]), total(ends[..last])),
      values[last],
      weights.average(starts[last], ends[last]),
      relation,
    )
  }
}

proof fn greatest_stays_below(
  weights: Weights,
  values: [Rational],
  starts: [Rational],
  ends: [Rational],
) {
  spec chord = weights.average(greatest(starts), greatest(ends))

  require values.size > 0, weights.compares_each(values, :at_most, starts, ends)

  claim greatest(values).is_at_most(chord)

  rational.extremes_are_bounds(starts)
  rational.extremes_are_bounds(ends)
  prove every i, value in values { value.is_at_most(chord) } by {
    average_keeps_order(weights, starts[i], ends[i], greatest(starts), greatest(ends))
    rational.order_is_transitive(value, weights.average(starts[i], ends[i]), chord)
  }

  rational.greatest_is_least_upper_bound(values, chord)
}

proof fn least_stays_above(
  weights: Weights,
  values: [Rational],
  starts: [Rational],
  ends: [Rational],
) {
  spec chord = weights.average(least(starts), least(ends))

  require values.size > 0, weights.compares_each(values, :at_least, starts, ends)

  claim chord.is_at_most(least(values))

  rational.extremes_are_bounds(starts)
  rational.extremes_are_bounds(ends)
  prove every i, value in values { chord.is_at_most(value) } by {
    average_keeps_order(weights, least(starts), least(ends), starts[i], ends[i])
  }

  rational.least_is_greatest_lower_bound(values, chord)
}

proof fn average_of_equals(weights: Weights, a: Rational) {
  claim weights.average(a, a) == a

  rational.times_distributes(a, weights.first, weights.second)
  rational.times_commutes(a, ratio(1, 1))
  rational.identities(a)
}

proof fn average_of_sums(weights: Weights, a: Rational, b: Rational, c: Rational, d: Rational) {
  claim weights.average(a.plus(c), b.plus(d)) == weights.average(a, b).plus(weights.average(c, d))

  Weights { first, second } = weights
  rational.times_distributes(first, a, c)
  rational.times_distributes(second, b, d)
  rational.plus_associates(first.times(a.plus(c)), second.times(b), second.times(d))
  rational.swap_last_two(first.times(a), first.times(c), second.times(b))
  rational.plus_associates(weights.average(a, b), first.times(c), second.times(d))
}

proof fn average_of_multiples(weights: Weights, factor: Rational, a: Rational, b: Rational) {
  claim weights.average(factor.times(a), factor.times(b)) == factor.times(weights.average(a, b))

  factors_swap(weights.first, factor, a)
  rational.times_distributes(factor, weights.first.times(a), weights.second.times(b))
}

proof fn factors_swap(x: Rational, y: Rational, z: Rational) {
  claim x.times(y.times(z)) == y.times(x.times(z))

  rational.times_associates(x, y, z)
  rational.times_associates(y, x, z)
}

proof fn average_keeps_order(weights: Weights, a: Rational, b: Rational, c: Rational, d: Rational) {
  require a.is_at_most(c), b.is_at_most(d)
  claim weights.average(a, b).is_at_most(weights.average(c, d))

  Weights { first, second } = weights
  rational.scaling_and_order(first, a, c)
  rational.scaling_and_order(second, b, d)
  meaning.estimates_add(first.times(a), first.times(c), second.times(b), second.times(d), :at_most)
}

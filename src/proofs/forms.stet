// Lemmas about a form's arithmetic.
part of forms

pub proof fn no_uses_add_nothing(form: Form) {
  require form.uses.is_empty()
  claim every point: Point {
    every shared: SlotValues { form.value(point, shared) == form.own_value(point) }
  } by {
    rational.identities(form.own_value(point))
  }
}

pub proof fn sum_of_two_lists(point: Point, first: [Term], second: [Term]) {
  claim point.sum(first + second) == point.sum(first).plus(point.sum(second))

  rational.total_of_two_lists(
    first.map(term => point.weigh(term)),
    second.map(term => point.weigh(term)),
  )
}

proof fn scaling_scales_sum(point: Point, terms: [Term], factor: Rational, scaled: [Term]) {
  require scaled.size == terms.size
  require every i, term in terms {
    scaled[i].column == term.column
      and scaled[i].coefficient.value() == factor.times(term.coefficient.value())
  }

  claim point.sum(scaled) == factor.times(point.sum(terms))

  rational.identities(factor)
  if terms.last() is some(term) {
    last = terms.size - 1
    scaling_scales_sum(point, terms[..last], factor, scaled[..last])
    linear.one_more_term(point, terms[..last], term)
    linear.one_more_term(point, scaled[..last], scaled[last])
    rational.times_associates(factor, term.coefficient.value(), point.of(term.column))
    rational.times_distributes(factor, point.sum(terms[..last]), point.weigh(term))
  }
}

proof fn sum_gains_term(terms: [Term], term: Term) {
  claim every point: Point {
    point.sum(terms + [term]) == point.sum(terms).plus(point.weigh(term))
  } by {
    linear.one_more_term(point, terms, term)
  }
}

proof fn any_part_may_grow(a: Rational, b: Rational, c: Rational, more: Rational) {
  spec grown = a.plus(b).plus(c).plus(more)

  claim a.plus(more).plus(b).plus(c) == grown
  claim a.plus(b.plus(more)).plus(c) == grown
  claim a.plus(b).plus(c.plus(more)) == grown

  rational.plus_associates(a.plus(b), c, more)
  rational.swap_last_two(a.plus(b), c, more)
}

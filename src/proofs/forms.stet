// Lemmas about shared forms.
part of forms

spec fn values_of(forms: [Form], point: Point) -> [Rational] {
  claim result.size == forms.size

  last = forms.last() else return []
  earlier = values_of(forms[..forms.size - 1], point)
  earlier + [last.value(point, Point { values: earlier })]
}

spec fn are_equivalent(forms: [Form], as_added: [Form]) -> Bool {
  forms.size == as_added.size and every slot, form in forms {
    columns_exist(form.uses, slot) and every point: Point {
      form.value(point, Point { values: values_of(as_added, point) })
        == values_of(as_added, point)[slot]
    }
  }
}

// The value of a form whose uses are kept apart from it.
spec fn Form.with_uses(self, uses: [Term], point: Point, shared: Point) -> Rational {
  @own_value(point).plus(shared.sum(uses))
}

proof fn one_more_form(forms: [Form], as_added: [Form], tidied: Form, added: Form) {
  require are_equivalent(forms, as_added), columns_exist(tidied.uses, forms.size)
  require every point: Point {
    every shared: Point { tidied.value(point, shared) == added.value(point, shared) }
  }

  claim are_equivalent(forms + [tidied], as_added + [added])

  all = as_added + [added]
  prove every slot, form in forms + [tidied] {
    every point: Point {
      form.value(point, Point { values: values_of(all, point) }) == values_of(all, point)[slot]
    }
  } by {
    later_values_are_ignored(
      Point { values: values_of(as_added, point) },
      Point { values: values_of(all, point) },
      form.uses,
    )
  }
}

proof fn no_uses_add_nothing(form: Form) {
  require form.uses.is_empty()
  claim every point: Point {
    every shared: Point { form.value(point, shared) == form.own_value(point) }
  } by {
    rational.identities(form.own_value(point))
  }
}

proof fn zero_adds_nothing(terms: [Term], term: Term) {
  claim every point: Point {
    if term.coefficient.value().numerator == 0 {
      point.sum(terms).plus(point.weigh(term)) == point.sum(terms)
    }
  } by {
    linear.one_more_term(point, terms, term)
  }
}

proof fn later_values_are_ignored(short: Point, long: Point, terms: [Term]) {
  require short.values.is_prefix_of(long.values), columns_exist(terms, short.values.size)
  claim long.sum(terms) == short.sum(terms)

  prove terms.map(term => long.weigh(term)) == terms.map(term => short.weigh(term))
}

proof fn sum_of_two_lists(point: Point, first: [Term], second: [Term]) {
  claim point.sum(first + second) == point.sum(first).plus(point.sum(second))

  rational.total_of_two_lists(
    first.map(term => point.weigh(term)),
    second.map(term => point.weigh(term)),
  )
}

proof fn scaling_scales_sum(point: Point, terms: [Term], factor: Rational, scaled: [Term]) {
  require scaled.size == terms.size
  require every i, term in terms {
    scaled[i].column == term.column
      and scaled[i].coefficient.value() == factor.times(term.coefficient.value())
  }

  claim point.sum(scaled) == factor.times(point.sum(terms))

  rational.identities(factor)
  if terms.last() is some(term) {
    last = terms.size - 1
    scaling_scales_sum(point, terms[..last], factor, scaled[..last])
    linear.one_more_term(point, terms[..last], term)
    linear.one_more_term(point, scaled[..last], scaled[last])
    rational.times_associates(factor, term.coefficient.value(), point.of(term.column))
    rational.times_distributes(factor, point.sum(terms[..last]), point.weigh(term))
  }
}

proof fn multiple_joins_sum(
  a: Rational,
  b: Rational,
  c: Rational,
  factor: Rational,
  x: Rational,
  y: Rational,
  z: Rational,
) {
  claim a.plus(factor.times(x)).plus(b.plus(factor.times(y))).plus(c.plus(factor.times(z)))
    == a.plus(b).plus(c.plus(factor.times(x.plus(y).plus(z))))

  rational.times_distributes(factor, x, y)
  rational.times_distributes(factor, x.plus(y), z)
  middle_two_swap(a, factor.times(x), b, factor.times(y))
  middle_two_swap(a.plus(b), factor.times(x.plus(y)), c, factor.times(z))
  rational.plus_associates(a.plus(b), c, factor.times(x.plus(y).plus(z)))
}

proof fn middle_two_swap(a: Rational, b: Rational, c: Rational, d: Rational) {
  claim a.plus(b).plus(c.plus(d)) == a.plus(c).plus(b.plus(d))

  rational.plus_associates(a.plus(b), c, d)
  rational.swap_last_two(a, b, c)
}

proof fn sum_gains_term(terms: [Term], term: Term) {
  claim every point: Point {
    point.sum(terms + [term]) == point.sum(terms).plus(point.weigh(term))
  } by {
    linear.one_more_term(point, terms, term)
  }
}

proof fn any_part_may_grow(a: Rational, b: Rational, c: Rational, more: Rational) {
  spec grown = a.plus(b).plus(c).plus(more)

  claim a.plus(more).plus(b).plus(c) == grown
  claim a.plus(b.plus(more)).plus(c) == grown
  claim a.plus(b).plus(c.plus(more)) == grown

  rational.plus_associates(a.plus(b), c, more)
  rational.swap_last_two(a.plus(b), c, more)
}

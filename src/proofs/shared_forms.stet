// Lemmas about shared forms.
part of shared_forms

spec fn values_of(forms: [Form], point: Point) -> [Rational] {
  claim result.size == forms.size

  last = forms.last() else return []
  earlier = values_of(forms[..forms.size - 1], point)
  earlier + [last.value(point, SlotValues { values: earlier })]
}

spec fn are_equivalent(slots: [List<Version>], originals: [Form]) -> Bool {
  slots.size == originals.size and every slot, versions in slots {
    every version in versions { stands_for(version.form, slot, originals) }
  }
}

spec fn stands_for(form: Form, slot: Int, originals: [Form]) -> Bool {
  0 <= slot < originals.size and slots_exist(form.uses, slot) and every point: Point {
    form.value(point, SlotValues { values: values_of(originals, point) })
      == values_of(originals, point)[slot]
  }
}

// The value of a form, along with more uses that are kept apart from it.
spec fn with_uses(form: Form, uses: UseQueue, point: Point, shared: SlotValues) -> Rational {
  form.value(point, shared).plus(uses.value(shared))
}

proof fn one_more_form(slots: [List<Version>], originals: [Form], base: Version, added: Form) {
  require are_equivalent(slots, originals), slots_exist(base.form.uses, slots.size)
  require every point: Point {
    every shared: SlotValues { base.form.value(point, shared) == added.value(point, shared) }
  }

  claim stands_for(base.form, slots.size, originals + [added])
  claim every slot, versions in slots {
    every version in versions { stands_for(version.form, slot, originals + [added]) }
  } by {
    later_forms_are_ignored(version.form, originals, added)
  }

  later_forms_are_ignored(base.form, originals, added)
}

proof fn later_forms_are_ignored(form: Form, originals: [Form], added: Form) {
  require slots_exist(form.uses, originals.size)
  claim every point: Point {
    form.value(point, SlotValues { values: values_of(originals + [added], point) })
      == form.value(point, SlotValues { values: values_of(originals, point) })
  } by {
    later_values_are_ignored(
      SlotValues { values: values_of(originals, point) },
      SlotValues { values: values_of(originals + [added], point) },
      form.uses,
    )
  }
}

proof fn later_values_are_ignored(short: SlotValues, long: SlotValues, uses: [FormUse]) {
  require short.values.is_prefix_of(long.values), slots_exist(uses, short.values.size)
  claim long.sum(uses) == short.sum(uses)

  prove uses.map(use => long.weigh(use)) == uses.map(use => short.weigh(use))
}

proof fn multiple_joins_sum(
  a: Rational,
  b: Rational,
  held: Rational,
  c: Rational,
  factor: Rational,
  x: Rational,
  y: Rational,
  z: Rational,
) {
  claim a
      .plus(factor.times(x))
      .plus(b.plus(factor.times(y)))
      .plus(held)
      .plus(c.plus(factor.times(z)))
    == a.plus(b).plus(held).plus(c.plus(factor.times(x.plus(y).plus(z))))

  rational.times_distributes(factor, x, y)
  rational.times_distributes(factor, x.plus(y), z)
  middle_two_swap(a, factor.times(x), b, factor.times(y))
  rational.swap_last_two(a.plus(b), factor.times(x.plus(y)), held)
  middle_two_swap(a.plus(b).plus(held), factor.times(x.plus(y)), c, factor.times(z))
  rational.plus_associates(a.plus(b).plus(held), c, factor.times(x.plus(y).plus(z)))
}

proof fn middle_two_swap(a: Rational, b: Rational, c: Rational, d: Rational) {
  claim a.plus(b).plus(c.plus(d)) == a.plus(c).plus(b.plus(d))

  rational.plus_associates(a.plus(b), c, d)
  rational.swap_last_two(a, b, c)
}

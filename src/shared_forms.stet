// The forms that many rows share, and the expanding of their uses.
part proofs/shared_forms

import ./form_uses { FormUse, SlotValues, UseQueue, collect_uses, slots_exist }
import ./forms { Form, no_uses_add_nothing, scale, sum_of_two_lists }
import ./fraction { Fraction }
import ./linear { Term, collect_terms, columns_exist }
import ./meaning { Point }
import ./rational { Rational }

// A form can only use those in earlier slots. Each slot has equal versions of its form. The first
// is its base, which only has its like terms added up. Any others are shortcuts, each of which has
// more of its uses expanded. It can't change a result which of them shortcuts.stet makes or reads.
pub type SharedForms {
  pub readonly versions: List<List<Version>>,
  originals: ProofOnly<List<Form>>,  // What `add` was given, which fixes each slot's value.
}
  claim are_equivalent(@versions, @originals)

pub data Version { form: Form, size: Size }

pub spec fn SharedForms.count(self) -> Int { @versions.size }

pub spec fn SharedForms.values(self, point: Point) -> SlotValues {
  SlotValues { values: values_of(@originals, point) }
}

pub spec fn SharedForms.are_within(self, column_count: Int) -> Bool {
  every versions in @versions {
    every version in versions { columns_exist(version.form.terms, column_count) }
  }
}

// The expanded form has the same value, and brings in only the shared forms' columns and earlier
// slots.
pub spec fn SharedForms.expands(self, form: Form, expanded: Form) -> Bool {
  (every point: Point {
    expanded.value(point, @values(point)) == form.value(point, @values(point))
  })
    and (every count: Int {
      if @are_within(count) and columns_exist(form.terms, count) {
        columns_exist(expanded.terms, count)
      }
    })
    and every count: Int {
      if slots_exist(form.uses, count) { slots_exist(expanded.uses, count) }
    }
}

// The flat form has the same value with no uses, and brings in only the shared forms' columns.
pub spec fn SharedForms.flattens(self, form: Form, flat: Form) -> Bool {
  flat.uses.is_empty()
    and (every point: Point { flat.own_value(point) == form.value(point, @values(point)) })
    and every count: Int {
      if @are_within(count) and columns_exist(form.terms, count) {
        columns_exist(flat.terms, count)
      }
    }
}

// The form may be one of the slot's versions.
pub spec fn SharedForms.can_keep(self, slot: Int, form: Form) -> Bool {
  stands_for(form, slot, @originals) and every count: Int {
    if @are_within(count) { columns_exist(form.terms, count) }
  }
}

pub spec fn SharedForms.is_like(self, earlier: SharedForms) -> Bool {
  @count() == earlier.count() and identical(@originals, earlier.originals) and every count: Int {
    if earlier.are_within(count) { @are_within(count) }
  }
}

// The form has been added in a new last slot.
pub spec fn SharedForms.has_gained(self, earlier: SharedForms, form: Form) -> Bool {
  @count() == earlier.count() + 1
    and (every point: Point {
      @values(point).values
        == earlier.values(point).values + [form.value(point, earlier.values(point))]
    })
    and every count: Int {
      if earlier.are_within(count) and columns_exist(form.terms, count) { @are_within(count) }
    }
}

pub fn SharedForms.new() -> SharedForms {
  claim result.count() == 0

  SharedForms { versions: [], originals: proof_only([]) }
}

// Returns the form's slot.
pub fn SharedForms.add(edit self, form: Form) -> Size {
  proved require slots_exist(form.uses, @count())
  claim result == (old self).count() and @has_gained(old self, form)

  tidied = Form {
    terms: collect_terms(form.terms),
    constant: form.constant,
    uses: collect_uses(form.uses),
  }

  base = Version { form: tidied, size: tidied.size() }
  proof one_more_form(@versions, @originals, base, form)
  @versions.push([base])
  @originals = proof_only(@originals + [form])
  @versions.size - 1
}

pub fn SharedForms.base(self, slot: Size) -> read Version { @versions[slot][0] }

pub fn SharedForms.add_shortcut(edit self, slot: Size, take shortcut: Version) {
  proved require @can_keep(slot, shortcut.form)
  claim @is_like(old self)

  @versions[slot].push(shortcut)
}

pub fn SharedForms.drop_shortcuts(edit self, slot: Size) {
  claim @is_like(old self)

  @versions[slot].truncate(1)
}

// Replaces each use of a wanted slot with a version of its form, until no such use is left. The
// caller chooses the version by its position, or fails to stop the work.
//
// It goes from the last slot to the first, so that it reads each form once, when all its multiples
// have been added up.
pub fn SharedForms.expand<E>(
  self,
  take form: Form,
  is_wanted: pure fn(Size) -> Bool,
  choose_version: fn(FormUse, [Version]) -> Size fails E,
) -> Form fails E {
  proved require slots_exist(form.uses, @count())
  claim if succeeds { @expands(old form, result) }
  claim if succeeds {
    every use in result.uses { not is_wanted(use.slot) }
  }

  spec whole = form
  Form { terms, constant, uses } = take form
  var sum = Form { terms, constant }, pending = UseQueue(uses)
  proof no_uses_add_nothing(sum)
  while not pending.is_empty() {
    invariant every use in sum.uses { not is_wanted(use.slot) }
    invariant every point: Point {
      with_uses(sum, pending, point, @values(point)) == whole.value(point, @values(point))
    }

    invariant every count: Int {
      if @are_within(count) and columns_exist(whole.terms, count) {
        columns_exist(sum.terms, count)
      }
    }

    invariant every count: Int {
      if slots_exist(whole.uses, count) {
        slots_exist(sum.uses, count) and pending.is_within(count)
      }
    }

    use = pending.pop_last_slot()
    proof form_uses.use_may_move(pending, use)

    // A use that cancels out, as in the difference of two running totals, needn't be followed.
    if use.factor.is_zero() { continue }
    if is_wanted(use.slot) {
      versions = @versions[use.slot]
      add_multiple(edit sum, edit pending, versions[choose_version(use, versions)].form, use.factor)
    } else {
      sum.add_use(use)
    }
  }

  prove every point: Point {
    sum.value(point, @values(point)) == whole.value(point, @values(point))
  } by {
    rational.identities(sum.value(point, @values(point)))
  }

  sum.terms = collect_terms(sum.terms)
  sum
}

// Adds the multiple's terms and constant to the sum, and leaves its uses pending.
fn add_multiple(edit sum: Form, edit pending: UseQueue, form: Form, factor: Fraction) {
  claim sum.uses == old sum.uses
  claim every point: Point {
    every shared: SlotValues {
      with_uses(sum, pending, point, shared) == (old sum).value(point, shared)
        .plus((old pending).value(shared).plus(factor.value().times(form.value(point, shared))))
    }
  } by {
    multiple_joins_sum(
      point.sum(old sum.terms),
      (old sum.constant).value(),
      shared.sum(sum.uses),
      (old pending).value(shared),
      factor.value(),
      point.sum(form.terms),
      form.constant.value(),
      shared.sum(form.uses),
    )
  }

  claim every count: Int {
    if columns_exist(old sum.terms, count) and columns_exist(form.terms, count) {
      columns_exist(sum.terms, count)
    }
  }

  claim every count: Int {
    if (old pending).is_within(count) and slots_exist(form.uses, count) { pending.is_within(count) }
  }

  terms = scale(form.terms, factor)
  prove every point: Point {
    point.sum(sum.terms + terms) == point.sum(sum.terms).plus(point.sum(terms))
  } by {
    sum_of_two_lists(point, sum.terms, terms)
  }

  sum.terms.append(terms)
  sum.constant = sum.constant.add(factor.mul(form.constant))
  pending.push_all(form.uses, factor)
}

// Weighted sums of columns, and of other such sums that many rows share.
part proofs/forms

import ./fraction { Fraction }
import ./linear { Term, collect_terms, columns_exist }
import ./meaning { Point }
import ./rational { Rational }

// A sum of terms, a constant and multiples of shared forms. A column may be in it more than once.
// In a use, the `column` is the slot of a shared form.
pub data Form { terms: List<Term> = [], constant: Fraction = Fraction(0), uses: List<Term> = [] }

pub spec fn Form.own_value(self, point: Point) -> Rational {
  point.sum(@terms).plus(@constant.value())
}

// The second point has the value of each shared form.
pub spec fn Form.value(self, point: Point, shared: Point) -> Rational {
  opaque
  @own_value(point).plus(shared.sum(@uses))
}

pub fn Form.add_constant(edit self, number: Fraction) {
  claim every point: Point {
    every shared: Point {
      @value(point, shared) == (old self).value(point, shared).plus(number.value())
    }
  } by {
    any_part_may_grow(
      point.sum(old @terms),
      (old @constant).value(),
      shared.sum(old @uses),
      number.value(),
    )
  }

  @constant = @constant.add(number)
}

pub fn Form.add_term(edit self, term: Term) {
  claim every point: Point {
    @own_value(point) == (old self).own_value(point).plus(point.weigh(term))
  } by {
    rational.swap_last_two(point.sum(old @terms), point.weigh(term), @constant.value())
  }

  claim every point: Point {
    every shared: Point {
      @value(point, shared) == (old self).value(point, shared).plus(point.weigh(term))
    }
  } by {
    any_part_may_grow(
      point.sum(old @terms),
      (old @constant).value(),
      shared.sum(old @uses),
      point.weigh(term),
    )
  }

  proof sum_gains_term(@terms, term)
  @terms.push(term)
}

pub fn Form.add_use(edit self, use: Term) {
  claim every point: Point {
    every shared: Point {
      @value(point, shared) == (old self).value(point, shared).plus(shared.weigh(use))
    }
  } by {
    any_part_may_grow(
      point.sum(old @terms),
      (old @constant).value(),
      shared.sum(old @uses),
      shared.weigh(use),
    )
  }

  proof sum_gains_term(@uses, use)
  @uses.push(use)
}

// A form can only use those in earlier slots. It may be replaced by an equal one that's flat.
pub type SharedForms { forms: List<Form>, wasted_reads: List<Int>, as_added: ProofOnly<List<Form>> }
  claim are_equivalent(@forms, @as_added)

pub spec fn SharedForms.count(self) -> Int { @forms.size }

pub spec fn SharedForms.values(self, point: Point) -> Point {
  Point { values: values_of(@as_added, point) }
}

pub spec fn SharedForms.are_within(self, column_count: Int) -> Bool {
  every form in @forms { columns_exist(form.terms, column_count) }
}

// The flat form has the same value with no uses, and brings in only the shared forms' columns.
pub spec fn SharedForms.flattens(self, form: Form, flat: Form) -> Bool {
  flat.uses.is_empty()
    and (every point: Point { flat.own_value(point) == form.value(point, @values(point)) })
    and every count: Int {
      if @are_within(count) and columns_exist(form.terms, count) {
        columns_exist(flat.terms, count)
      }
    }
}

pub spec fn SharedForms.is_like(self, earlier: SharedForms) -> Bool {
  @count() == earlier.count() and identical(@as_added, earlier.as_added) and every count: Int {
    if earlier.are_within(count) { @are_within(count) }
  }
}

pub fn SharedForms.new() -> SharedForms {
  claim result.count() == 0

  SharedForms { forms: [], wasted_reads: [], as_added: proof_only([]) }
}

// Returns the form's slot.
pub fn SharedForms.add(edit self, form: Form) -> Size {
  proved require columns_exist(form.uses, @count())
  claim result == (old self).count() and @count() == result + 1
  claim every point: Point {
    @values(point).values
      == (old self).values(point).values + [form.value(point, (old self).values(point))]
  }

  claim every count: Int {
    if (old self).are_within(count) and columns_exist(form.terms, count) { @are_within(count) }
  }

  tidied = Form {
    terms: collect_terms(form.terms),
    constant: form.constant,
    uses: collect_terms(form.uses),
  }

  proof one_more_form(@forms, @as_added, tidied, form)
  @forms.push(tidied)
  @wasted_reads.push(0)
  @as_added = proof_only(@as_added + [form])
  @forms.size - 1
}

// These only affect speed. Flattening is wasteful if it reads more than `max_work_per_term` terms
// and uses for each term that it returns.
const max_work_per_term = 8
const terms_per_wasted_read = 16

// Returns an equal form that has no uses.
//
// Keeping every shared form flat would take quadratic room for a running total that gains a column
// in each period. Keeping none flat would take quadratic time for one that stays short, and has a
// row in each period. So a form is made flat once enough work has been wasted on it to pay for
// that.
pub fn SharedForms.flatten(edit self, take form: Form) -> Form {
  proved require columns_exist(form.uses, @count())
  claim (old self).flattens(old form, result) and @is_like(old self)

  if form.uses.is_empty() {
    proof no_uses_add_nothing(form)
    return form
  }

  (flat, slots_read) = @expand(form)
  work = slots_read.sum(slot => @forms[slot].terms.size + @forms[slot].uses.size)
  if work > max_work_per_term * (flat.terms.size + 1) {
    for slot in reverse slots_read { @note_wasted_read(slot) }
  }

  flat
}

fn SharedForms.note_wasted_read(edit self, slot: Size) {
  claim @is_like(old self)

  max_terms = terms_per_wasted_read * @wasted_reads[slot]
  @wasted_reads[slot] += 1
  uses = @forms[slot].uses
  if not uses.is_empty() and uses.all(use => @forms[use.column].is_flat_within(max_terms)) {
    (flat, _) = @expand(@forms[slot])
    proof no_uses_add_nothing(flat)
    @forms[slot] = flat
  }
}

fn Form.is_flat_within(self, max_terms: Int) -> Bool {
  @uses.is_empty() and @terms.size <= max_terms
}

// Returns the flat form, and the slots that were read for it. It goes from the last slot to the
// first, so that it reads each form once, when all its multiples have been added up.
fn SharedForms.expand(self, take form: Form) -> (Form, List<Size>) {
  proved require columns_exist(form.uses, @count())
  claim @flattens(old form, result.0)

  spec whole = form
  Form { terms, constant, uses } = take form
  var flat = Form { terms, constant }, pending = Heap.of(uses, is_later), slots_read = List<Size>()
  prove every point: Point {
    flat.with_uses(pending.items(), point, @values(point)) == whole.value(point, @values(point))
  } by {
    linear.order_is_ignored(@values(point), pending.items(), whole.uses)
  }

  while not pending.is_empty() {
    invariant flat.uses.is_empty() and columns_exist(pending.items(), @count())
    invariant every point: Point {
      flat.with_uses(pending.items(), point, @values(point)) == whole.value(point, @values(point))
    }

    invariant every count: Int {
      if @are_within(count) and columns_exist(whole.terms, count) {
        columns_exist(flat.terms, count)
      }
    }

    use = pop_last_slot(edit pending)
    proof zero_adds_nothing(pending.items(), use)

    // A use that cancels out, as in the difference of two running totals, needn't be followed.
    if use.coefficient.is_zero() { continue }
    add_multiple(edit flat, edit pending, @forms[use.column], use.coefficient)
    slots_read.push(use.column)
  }

  prove every point: Point { flat.own_value(point) == whole.value(point, @values(point)) } by {
    prove flat.with_uses(pending.items(), point, @values(point))
      == whole.value(point, @values(point))
    rational.identities(flat.own_value(point))
  }

  flat.terms = collect_terms(flat.terms)
  (flat, slots_read)
}

// Adds the multiple's terms and constant to the flat form, and leaves its uses pending.
fn add_multiple(edit flat: Form, edit pending: Heap<Term>, form: Form, factor: Fraction) {
  claim flat.uses == old flat.uses
  claim every point: Point {
    every shared: Point {
      flat.with_uses(pending.items(), point, shared) == (old flat).own_value(point).plus(
        shared.sum((old pending).items()).plus(factor.value().times(form.value(point, shared)))
      )
    }
  } by {
    multiple_joins_sum(
      point.sum(old flat.terms),
      (old flat.constant).value(),
      shared.sum((old pending).items()),
      factor.value(),
      point.sum(form.terms),
      form.constant.value(),
      shared.sum(form.uses),
    )
  }

  claim every count: Int {
    if columns_exist(old flat.terms, count) and columns_exist(form.terms, count) {
      columns_exist(flat.terms, count)
    }
  }

  claim every count: Int {
    if columns_exist((old pending).items(), count) and columns_exist(form.uses, count) {
      columns_exist(pending.items(), count)
    }
  }

  terms = scale(form.terms, factor)
  prove every point: Point {
    point.sum(flat.terms + terms) == point.sum(flat.terms).plus(point.sum(terms))
  } by {
    sum_of_two_lists(point, flat.terms, terms)
  }

  flat.terms.append(terms)
  flat.constant = flat.constant.add(factor.mul(form.constant))
  push_all(edit pending, scale(form.uses, factor))
}

fn is_later(a: Term, b: Term) -> Bool { a.column > b.column }

// Removes all the uses of the last slot, and returns their total.
fn pop_last_slot(edit pending: Heap<Term>) -> Term {
  claim every shared: Point {
    shared.sum((old pending).items()) == shared.sum(pending.items()).plus(shared.weigh(result))
  }

  claim every count: Int {
    if columns_exist((old pending).items(), count) {
      columns_exist(pending.items(), count) and result.column < count
    }
  }

  var total = pop(edit pending)
  while pending.peek()?.column == total.column {
    spec before = total
    next = pop(edit pending)
    total.coefficient = next.coefficient.add(total.coefficient)
    prove every shared: Point {
      shared.sum((old pending).items()) == shared.sum(pending.items()).plus(shared.weigh(total))
    } by {
      linear.like_terms_add_up(shared, pending.items(), next, before, total)
      linear.one_more_term(shared, pending.items(), next)
      linear.one_more_term(shared, pending.items(), total)
    }
  }

  total
}

fn pop(edit pending: Heap<Term>) -> Term {
  claim identical((old pending).items().first(), some(result))
  claim every shared: Point {
    shared.sum((old pending).items()) == shared.sum(pending.items()).plus(shared.weigh(result))
  }

  claim every count: Int {
    if columns_exist((old pending).items(), count) { columns_exist(pending.items(), count) }
  }

  use = pending.pop(is_later) else panic("the caller saw a use")
  prove every shared: Point {
    shared.sum((old pending).items()) == shared.sum(pending.items()).plus(shared.weigh(use))
  } by {
    linear.order_is_ignored(shared, pending.items() + [use], (old pending).items())
    linear.one_more_term(shared, pending.items(), use)
  }

  use
}

fn push_all(edit pending: Heap<Term>, uses: [Term]) {
  claim every shared: Point {
    shared.sum(pending.items()) == shared.sum((old pending).items()).plus(shared.sum(uses))
  }

  claim every count: Int {
    if columns_exist((old pending).items(), count) and columns_exist(uses, count) {
      columns_exist(pending.items(), count)
    }
  }

  for position, use in uses {
    invariant is_permutation(pending.items(), (old pending).items() + uses[..position])

    pending.push(use, is_later)
  }

  prove every shared: Point {
    shared.sum(pending.items()) == shared.sum((old pending).items()).plus(shared.sum(uses))
  } by {
    linear.order_is_ignored(shared, pending.items(), (old pending).items() + uses)
    sum_of_two_lists(shared, (old pending).items(), uses)
  }
}

fn scale(terms: [Term], factor: Fraction) -> List<Term> {
  claim every point: Point { point.sum(result) == factor.value().times(point.sum(terms)) } by {
    scaling_scales_sum(point, terms, factor.value(), result)
  }

  claim every count: Int {
    if columns_exist(terms, count) { columns_exist(result, count) }
  }

  terms.map(term => Term { column: term.column, coefficient: factor.mul(term.coefficient) })
}

// The forms that many rows share, and the expanding of their uses.
part proofs/shared_forms

import ./form_uses { FormUse, SlotValues, UseQueue, collect_uses, slots_exist }
import ./forms { Form, no_uses_add_nothing, scale, sum_of_two_lists }
import ./fraction { Fraction }
import ./linear { Term, collect_terms, columns_exist }
import ./meaning { Point }
import ./ranks { Ranks }
import ./rational { Rational }

// A form can only use those in earlier slots. Each slot has equal versions of its form: the one
// that was added, and then any shortcuts, each of which has more of its uses written out.
//
// Writing every form out would take quadratic room for a running total that gains a column in each
// period, and would keep the start of a total from canceling whole in a difference. Writing none
// out would take quadratic time for a total that stays short, and has a row in each period. So a
// form gets shortcuts once rows have wasted enough work on it to pay for them.
pub type SharedForms {
  versions: List<List<Version>>,
  ranks: Ranks,
  histories: List<History>,
  total_waste: Size,
  shortcut_size: Int,  // The largest shortcut to take at first, going by the last few rows.
  as_added: ProofOnly<List<Form>>,
}
  claim are_equivalent(@versions, @as_added)

data Version { form: Form, size: Size }

// Decides when a form's shortcuts are made.
data History {
  wasted_work: Size = 0,
  is_known_short: Bool,  // It has no uses, or came to few terms when it was written out.
}

pub spec fn SharedForms.count(self) -> Int { @versions.size }

pub spec fn SharedForms.values(self, point: Point) -> SlotValues {
  SlotValues { values: values_of(@as_added, point) }
}

pub spec fn SharedForms.are_within(self, column_count: Int) -> Bool {
  every versions in @versions {
    every version in versions { columns_exist(version.form.terms, column_count) }
  }
}

// The flat form has the same value with no uses, and brings in only the shared forms' columns.
pub spec fn SharedForms.flattens(self, form: Form, flat: Form) -> Bool {
  flat.uses.is_empty()
    and (every point: Point { flat.own_value(point) == form.value(point, @values(point)) })
    and every count: Int {
      if @are_within(count) and columns_exist(form.terms, count) {
        columns_exist(flat.terms, count)
      }
    }
}

pub spec fn SharedForms.is_like(self, earlier: SharedForms) -> Bool {
  @count() == earlier.count() and identical(@as_added, earlier.as_added) and every count: Int {
    if earlier.are_within(count) { @are_within(count) }
  }
}

pub fn SharedForms.new() -> SharedForms {
  claim result.count() == 0

  SharedForms {
    versions: [],
    ranks: Ranks(),
    histories: [],
    total_waste: 0,
    shortcut_size: 0,
    as_added: proof_only([]),
  }
}

// Returns the form's slot.
pub fn SharedForms.add(edit self, form: Form) -> Size {
  proved require slots_exist(form.uses, @count())
  claim result == (old self).count() and @count() == result + 1
  claim every point: Point {
    @values(point).values
      == (old self).values(point).values + [form.value(point, (old self).values(point))]
  }

  claim every count: Int {
    if (old self).are_within(count) and columns_exist(form.terms, count) { @are_within(count) }
  }

  tidied = Form {
    terms: collect_terms(form.terms),
    constant: form.constant,
    uses: collect_uses(form.uses),
  }

  version = Version { form: tidied, size: tidied.size() }
  proof one_more_form(@versions, @as_added, version, form)
  @ranks.add(version.size, version.form.uses)
  @histories.push(History { is_known_short: version.form.uses.is_empty() })
  @versions.push([version])
  @as_added = proof_only(@as_added + [form])
  @versions.size - 1
}

// These only affect time and memory.
const max_work_per_term = 8  // More work than this for each term of a result is wasteful.
const effort_per_waste = 4   // The work to spend on shortcuts, for each unit that was wasted.
const small_shortcut = 16    // A row may take a shortcut of this plus twice its own size.
const spare_room = 256       // A form of any rank may keep one that's this much larger again.

// Returns an equal form that has no uses.
pub fn SharedForms.flatten(edit self, take form: Form) -> Form {
  proved require slots_exist(form.uses, @count())
  claim (old self).flattens(old form, result) and @is_like(old self)

  if form.uses.is_empty() {
    proof no_uses_add_nothing(form)
    return form
  }

  Reading { expanded, visits, work, shortcut_size } = @expand(form, none, Int.max_value())
  flat = take expanded else panic("there was no limit on the work")
  proof no_uses_add_nothing(flat)
  size = flat.size()
  room = small_shortcut + 2 * size
  @shortcut_size = max(room, shortcut_size * 7 / 8)
  if work > max_work_per_term * size { @note_waste(visits, work, room) }
  flat
}

// A form's shortcuts are made afresh each time that the work wasted on it doubles. `room` is the
// largest shortcut that the wasteful row could call for.
fn SharedForms.note_waste(edit self, visits: [Visit], work: Size, room: Int) {
  claim @is_like(old self)

  // Earlier forms go first, so that later ones can build on their shortcuts.
  for visit in reverse visits {
    // A small form gets an even share, since it may be where large ones cancel.
    share = max(visit.work, work / visits.size)
    if add_and_see_if_doubled(edit @histories[visit.slot].wasted_work, share) {
      @make_shortcuts(visit.slot, room, @histories[visit.slot].wasted_work)
    }
  }

  if add_and_see_if_doubled(edit @total_waste, work) { @sweep(room) }
}

fn add_and_see_if_doubled(edit total: Size, more: Size) -> Bool {
  before = total
  total += more
  before > 0 and total.bit_width() > before.bit_width()
}

// In a web of forms that look far back, a form is only quick to write out just after those that it
// uses, and rows may have stopped reading some of them. So this goes through every form in order.
fn SharedForms.sweep(edit self, room: Int) {
  claim @is_like(old self)

  for slot in 0..@versions.size {
    history = @histories[slot]
    if not history.is_known_short
        and @versions[slot][0].form.uses.all(use => @histories[use.slot].is_known_short) {
      @make_shortcuts(slot, room, history.wasted_work + @total_waste / @versions.size)
    }
  }
}

// Writes out the form's uses step by step, while the waste pays for it, and keeps some of the
// stages.
fn SharedForms.make_shortcuts(edit self, slot: Size, room: Int, waste: Int) {
  claim @is_like(old self)

  @versions[slot].truncate(1)
  own_rank = @ranks.of(slot)
  var stage = @versions[slot][0], work_left = effort_per_waste * waste
  var last_size = stage.size, work_since = 0
  while @next_step(stage.form, room) is some(step) {
    invariant @is_like(old self) and @can_keep(slot, stage.form)

    work_left -= stage.size
    Reading { expanded, work, .. } = @expand(stage.form, step, work_left)
    form = take expanded else return
    size = form.size()
    stage = Version { form, size }
    work_left -= work
    work_since += work
    is_at_start = @is_at_start(stage.form, room)
    is_short = size <= room + spare_room
    if is_at_start and is_short { @histories[slot].is_known_short = true }

    // A form that goes far past its own rank would bypass the forms that many rows have in common,
    // and each row would then have to find for itself what cancels behind them.
    is_good_stop = step.rank <= own_rank + 1 or is_at_start or 2 * size <= last_size
    saves_work = 2 * size <= last_size + work_since

    // Only the few forms of a high rank may keep many terms that cancel out of the row.
    has_room = is_short or size.bit_width() / 2 <= own_rank
    if is_good_stop and saves_work and has_room {
      @versions[slot].push(stage)
      last_size = size
      work_since = 0
    }
  }
}

// Says which forms to write out: the one in this slot, and any others up to this rank and size.
data Step { slot: Size, rank: Int, size: Int }

// The lowest rank goes first. Wide forms go last, and one at a time, so that there's a stage at
// which a wide opening balance is still a single use. Returns none if the form is flat.
fn SharedForms.next_step(self, form: Form, room: Int) -> Step? {
  slots = form.uses.map(use => use.slot)

  // Each step goes through all the uses, so it isn't worth taking one for a smaller form.
  size = max(room, slots.size)
  next = try slots.min_by(slot => (@size_as_added(slot) > size, @ranks.of(slot)))
  Step { slot: next, rank: @ranks.of(next), size }
}

fn SharedForms.is_in_step(self, slot: Size, step: Step) -> Bool {
  slot == step.slot or (@ranks.of(slot) <= step.rank and @size_as_added(slot) <= step.size)
}

// The form has no uses left, or just one of a wide form, such as an opening balance.
fn SharedForms.is_at_start(self, form: Form, room: Int) -> Bool {
  form.uses.size <= 1 and form.uses.all(use => @size_as_added(use.slot) > room)
}

fn SharedForms.size_as_added(self, slot: Size) -> Size { @versions[slot][0].size }

data Reading {
  expanded: Form?,  // This is none if it took too much work.
  visits: List<Visit>,
  work: Int,
  shortcut_size: Int,
}

data Visit { slot: Size, work: Int }

// Writes out a form's uses, or just those in the step. A large shortcut may be full of terms that
// would have canceled as one use, so it's only taken once going without has cost several times its
// size.
fn SharedForms.expand(self, form: Form, step: Step?, max_work: Int) -> Reading {
  proved require slots_exist(form.uses, @count())
  claim if result.expanded is some(expanded) { @expands(form, step, expanded) }

  var shortcut_size = @shortcut_size
  loop {
    reading = @read(form, step, max_work, shortcut_size)
    if reading.expanded is not none or reading.work > max_work { return reading }
    shortcut_size = reading.work
  }
}

// Makes one try at `expand`, with shortcuts up to this size. It goes from the last slot to the
// first, so that it reads each form once, when all its multiples have been added up.
fn SharedForms.read(
  self,
  take form: Form,
  step: Step?,
  max_work: Int,
  shortcut_size: Int,
) -> Reading {
  proved require slots_exist(form.uses, @count())
  claim if result.expanded is some(expanded) { @expands(old form, step, expanded) }

  spec whole = form
  Form { terms, constant, uses } = take form
  var sum = Form { terms, constant }, pending = UseQueue(uses), visits = List<Visit>()
  var work = 0, patience = max_work
  proof no_uses_add_nothing(sum)
  while not pending.is_empty() {
    invariant sum.uses.is_empty() or step is not none
    invariant every point: Point {
      with_uses(sum, pending, point, @values(point)) == whole.value(point, @values(point))
    }

    invariant every count: Int {
      if @are_within(count) and columns_exist(whole.terms, count) {
        columns_exist(sum.terms, count)
      }
    }

    invariant every count: Int {
      if slots_exist(whole.uses, count) {
        slots_exist(sum.uses, count) and pending.is_within(count)
      }
    }

    use = pending.pop_last_slot()
    proof form_uses.use_may_move(pending, use)

    // A use that cancels out, as in the difference of two running totals, needn't be followed.
    if use.factor.is_zero() { continue }
    if step is some(only) and not @is_in_step(use.slot, only) {
      sum.add_use(use)
      continue
    }

    versions = @versions[use.slot]
    max_size = max(shortcut_size, @size_as_added(use.slot))
    chosen = versions.find_last_where(version => version.size <= max_size)
      else panic("the first version fits")
    for larger in versions[chosen + 1..] {
      patience = min(patience, max_work_per_term * larger.size)
    }

    visit = Visit { slot: use.slot, work: versions[chosen].size * use.factor.bulk() }
    work += visit.work
    if work > patience {
      return Reading { expanded: none, visits, work, shortcut_size }
    }

    add_multiple(edit sum, edit pending, versions[chosen].form, use.factor)
    visits.push(visit)
  }

  prove every point: Point {
    sum.value(point, @values(point)) == whole.value(point, @values(point))
  } by {
    prove with_uses(sum, pending, point, @values(point)) == whole.value(point, @values(point))
    rational.identities(sum.value(point, @values(point)))
  }

  sum.terms = collect_terms(sum.terms)
  Reading { expanded: sum, visits, work, shortcut_size }
}

// Adds the multiple's terms and constant to the sum, and leaves its uses pending.
fn add_multiple(edit sum: Form, edit pending: UseQueue, form: Form, factor: Fraction) {
  claim sum.uses == old sum.uses
  claim every point: Point {
    every shared: SlotValues {
      with_uses(sum, pending, point, shared) == (old sum).value(point, shared)
        .plus((old pending).value(shared).plus(factor.value().times(form.value(point, shared))))
    }
  } by {
    multiple_joins_sum(
      point.sum(old sum.terms),
      (old sum.constant).value(),
      shared.sum(sum.uses),
      (old pending).value(shared),
      factor.value(),
      point.sum(form.terms),
      form.constant.value(),
      shared.sum(form.uses),
    )
  }

  claim every count: Int {
    if columns_exist(old sum.terms, count) and columns_exist(form.terms, count) {
      columns_exist(sum.terms, count)
    }
  }

  claim every count: Int {
    if (old pending).is_within(count) and slots_exist(form.uses, count) { pending.is_within(count) }
  }

  terms = scale(form.terms, factor)
  prove every point: Point {
    point.sum(sum.terms + terms) == point.sum(sum.terms).plus(point.sum(terms))
  } by {
    sum_of_two_lists(point, sum.terms, terms)
  }

  sum.terms.append(terms)
  sum.constant = sum.constant.add(factor.mul(form.constant))
  pending.push_all(form.uses, factor)
}

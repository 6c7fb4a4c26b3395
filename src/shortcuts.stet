// Flattens forms, and chooses which shortcuts to make and to read along the way. Those choices only
// affect time and memory.
//
// Keeping every shared form flat would take quadratic memory for a running total that gains a
// column in each period, and would keep the start of a total from canceling whole in a difference.
// Having no shortcuts would take quadratic time for a total that stays short, and has a row in each
// period. So a form gets shortcuts once rows have wasted enough work on it to pay for them.
import ./form_uses { FormUse, slots_exist }
import ./forms { Form, no_uses_add_nothing }
import ./ranks { Ranks, rank_for_size }
import ./shared_forms { SharedForms, Version }

pub type Flattener {
  pub readonly shared: SharedForms,
  ranks: Ranks,
  histories: List<History> = [],
  total_waste: Size = 0,
  first_read_limit: Int = 0,  // The limit for a first attempt, going by the last few rows.
}

// Decides when a form's shortcuts are made.
data History {
  wasted_work: Size = 0,
  is_known_short: Bool,  // It has no uses, or came to few terms when it was expanded.
}

pub fn Flattener.new() -> Flattener {
  claim result.shared.count() == 0

  Flattener { shared: SharedForms(), ranks: Ranks() }
}

// Lets later forms use this one, and returns its slot.
pub fn Flattener.share(edit self, form: Form) -> Size {
  proved require slots_exist(form.uses, @shared.count())
  claim result == (old @shared).count() and @shared.has_gained(old @shared, form)

  slot = @shared.add(form)
  base = @shared.base(slot)
  @ranks.add(base.size, base.form.uses)
  @histories.push(History { is_known_short: base.form.uses.is_empty() })
  slot
}

const max_work_per_term = 8   // More work than this for each term of a result is wasteful.
const effort_per_waste = 4    // The work to spend on shortcuts, for each unit that was wasted.
const min_allowance = 16      // Even an empty row calls for shortcuts of this size.
const max_short_excess = 256  // A shortcut counts as short until it's this far over the allowance.

// A row's allowance is the size of the largest shortcut that it calls for. A form whose base is
// larger than that is wide.
fn allowance_for(row_size: Size) -> Int { min_allowance + 2 * row_size }

// Rows that come together tend to need the same shortcuts, so the next one starts near the limit
// that this one ended at, and needn't repeat its failed attempts. The limit fades by an eighth with
// each row, or one row that needed large shortcuts would have all the later ones read them.
fn faded(read_limit: Int) -> Int { read_limit * 7 / 8 }

// Returns an equal form that has no uses.
pub fn Flattener.flatten(edit self, take form: Form) -> Form {
  proved require slots_exist(form.uses, @shared.count())
  claim (old @shared).flattens(old form, result) and @shared.is_like(old @shared)

  if form.uses.is_empty() {
    proof no_uses_add_nothing(form)
    return form
  }

  (flat, attempt) = @expand(form, none, Int.max_value()) else panic("the work had no limit")
  proof no_uses_add_nothing(flat)
  size = flat.size()
  allowance = allowance_for(size)
  @first_read_limit = max(allowance, faded(attempt.read_limit))
  if attempt.work > max_work_per_term * size {
    @note_waste(attempt.visits, attempt.work, allowance)
  }

  flat
}

// A form's shortcuts are made afresh each time that the work wasted on it doubles. They're made for
// the wasteful row's allowance.
fn Flattener.note_waste(edit self, visits: [Visit], work: Size, allowance: Int) {
  claim @shared.is_like(old @shared)

  // Earlier forms go first, so that later ones can build on their shortcuts.
  for visit in reverse visits {
    // A small form gets an even share, since it may be where large ones cancel.
    share = max(visit.work, work / visits.size)
    if add_and_see_if_doubled(edit @histories[visit.slot].wasted_work, share) {
      @make_shortcuts(visit.slot, allowance, @histories[visit.slot].wasted_work)
    }
  }

  if add_and_see_if_doubled(edit @total_waste, work) { @sweep(allowance) }
}

fn add_and_see_if_doubled(edit total: Size, more: Size) -> Bool {
  before = total
  total += more
  before > 0 and total.bit_width() > before.bit_width()
}

// In a web of forms that look far back, a form is only quick to expand just after those that it
// uses, and rows may have stopped reading some of them. So this goes through every form in order.
fn Flattener.sweep(edit self, allowance: Int) {
  claim @shared.is_like(old @shared)

  for slot in 0..@shared.versions.size {
    history = @histories[slot]
    if not history.is_known_short
        and @shared.base(slot).form.uses.all(use => @histories[use.slot].is_known_short) {
      @make_shortcuts(slot, allowance, history.wasted_work + @total_waste / @shared.versions.size)
    }
  }
}

// Expands the form's uses step by step, while the waste pays for it, and keeps some of the
// stages.
fn Flattener.make_shortcuts(edit self, slot: Size, allowance: Int, waste: Int) {
  claim @shared.is_like(old @shared)

  @shared.drop_shortcuts(slot)
  own_rank = @ranks.of(slot)
  var stage: Version = @shared.base(slot), work_left = effort_per_waste * waste
  var last_size = stage.size, work_since = 0
  while @next_step(stage.form, allowance) is some(step) {
    invariant @shared.is_like(old @shared) and @shared.can_keep(slot, stage.form)

    work_left -= stage.size
    (form, attempt) = @expand(stage.form, step, work_left) else return
    size = form.size()
    stage = Version { form, size }
    work_left -= attempt.work
    work_since += attempt.work
    is_at_start = @is_at_start(stage.form, allowance)
    is_short = size <= allowance + max_short_excess
    if is_at_start and is_short { @histories[slot].is_known_short = true }

    // A form that goes far past its own rank would bypass the forms that many rows have in common,
    // and each row would then have to find for itself what cancels behind them.
    is_good_stop = step.max_rank <= own_rank + 1 or is_at_start or 2 * size <= last_size
    saves_work = 2 * size <= last_size + work_since

    // Only the few forms of a high rank may keep many terms that cancel out of the row.
    is_affordable = is_short or rank_for_size(size) <= own_rank
    if is_good_stop and saves_work and is_affordable {
      @shared.add_shortcut(slot, stage)
      last_size = size
      work_since = 0
    }
  }
}

// Says which forms to expand: the one in this slot, and any others up to this rank and size.
data Step { slot: Size, max_rank: Int, max_base_size: Int }

// The lowest rank goes first. Wide forms go last, and one at a time, so that there's a stage at
// which a wide opening balance is still a single use. Returns none if the form is flat.
fn Flattener.next_step(self, form: Form, allowance: Int) -> Step? {
  slots = form.uses.map(use => use.slot)

  // Each step goes through all the uses, so it isn't worth taking one for a smaller form.
  max_base_size = max(allowance, slots.size)
  next = try slots.min_by(slot => (@shared.base(slot).size > max_base_size, @ranks.of(slot)))
  Step { slot: next, max_rank: @ranks.of(next), max_base_size }
}

fn Flattener.is_in_step(self, slot: Size, step: Step) -> Bool {
  slot == step.slot
    or (@ranks.of(slot) <= step.max_rank and @shared.base(slot).size <= step.max_base_size)
}

// The form has no uses left, or just one of a wide form, such as an opening balance.
fn Flattener.is_at_start(self, form: Form, allowance: Int) -> Bool {
  form.uses.size <= 1 and form.uses.all(use => @shared.base(use.slot).size > allowance)
}

// Expands a form's uses, or just those in the step. Returns none if that takes too much work.
//
// A large shortcut may be full of terms that would have canceled as one use, so it's only read once
// going without has cost several times its size.
fn Flattener.expand(self, form: Form, step: Step?, max_work: Int) -> (Form, Attempt)? {
  proved require slots_exist(form.uses, @shared.count())
  claim if result is some((expanded, _)) {
    @shared.expands(form, expanded) and (expanded.uses.is_empty() or step is not none)
  }

  var read_limit = @first_read_limit
  loop {
    var attempt = Attempt { read_limit, max_work }
    expanded = @shared.expand(
      form,
      slot => step is not some(only) or @is_in_step(slot, only),
      (use, versions) => attempt.choose_version(use, versions),
    ) catch setback {
      match setback {
        :too_much_work => return none
        :needs_larger_shortcuts => read_limit = attempt.work
      }

      continue
    }

    return (expanded, attempt)
  }
}

// One try at expanding a form, and the work that it has done.
data Attempt {
  read_limit: Int,  // The size of the largest shortcut that it reads.
  max_work: Int,
  retry_after: Int = Int.max_value(),  // The work that would justify a larger limit.
  work: Int = 0,
  visits: List<Visit> = [],
}

data Visit { slot: Size, work: Int }

type Setback = too_much_work | needs_larger_shortcuts

// Chooses the last version that's small enough, and counts the work of reading it.
fn Attempt.choose_version(edit self, use: FormUse, versions: [Version]) -> Size fails Setback {
  max_size = max(@read_limit, versions[0].size)
  chosen = versions.find_last_where(version => version.size <= max_size) else panic("the base fits")
  for larger in versions[chosen + 1..] {
    @retry_after = min(@retry_after, max_work_per_term * larger.size)
  }

  visit = Visit { slot: use.slot, work: versions[chosen].size * use.factor.bulk() }
  @work += visit.work
  if @work > @max_work { fail :too_much_work }
  if @work > @retry_after { fail :needs_larger_shortcuts }
  @visits.push(visit)
  chosen
}

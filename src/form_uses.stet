// Uses of shared forms, and a queue that adds up the uses of each one.
part proofs/form_uses

import ./fraction { Fraction }
import ./rational { Rational }

// A multiple of the shared form in this slot.
pub data FormUse { slot: Size, factor: Fraction }

// A value for every shared form.
pub spec data SlotValues { values: List<Rational> }

pub spec fn SlotValues.of(self, slot: Int) -> Rational { @values.get(slot) else rational.zero() }

pub spec fn SlotValues.weigh(self, use: FormUse) -> Rational {
  use.factor.value().times(@of(use.slot))
}

pub spec fn SlotValues.sum(self, uses: [FormUse]) -> Rational {
  rational.total(uses.map(use => @weigh(use)))
}

pub spec fn slots_exist(uses: [FormUse], slot_count: Int) -> Bool {
  every use in uses { use.slot < slot_count }
}

// Sorts the uses by slot, adds up each slot's, and leaves out those that come to 0.
pub fn collect_uses(uses: [FormUse]) -> List<FormUse> {
  claim every shared: SlotValues { shared.sum(result) == shared.sum(uses) }
  claim every count: Int {
    if slots_exist(uses, count) { slots_exist(result, count) }
  }

  var sorted = copy uses
  sorted.sort_by_int(use => use.slot)
  proof order_is_ignored(sorted, uses)
  var collected = List<FormUse>()
  for position, use in sorted {
    invariant every shared: SlotValues { shared.sum(collected) == shared.sum(sorted[..position]) }

    proof one_more_use(sorted[..position], use)
    push_or_merge(edit collected, use)
  }

  collected
}

fn push_or_merge(edit uses: List<FormUse>, use: FormUse) {
  claim every shared: SlotValues {
    shared.sum(uses) == shared.sum(old uses).plus(shared.weigh(use))
  }

  claim every count: Int {
    if slots_exist(old uses, count) and use.slot < count { slots_exist(uses, count) }
  }

  var total = use
  if uses.last()?.slot == use.slot and uses.pop() is some(last) {
    total.factor = last.factor.add(use.factor)
    prove old uses == uses + [last]
    proof one_more_use(uses, last)
    proof like_uses_add_up(uses, last, use, total)
  }

  proof one_more_use(uses, total)
  proof zero_adds_nothing(uses, total)
  if not total.factor.is_zero() { uses.push(total) }
}

pub type UseQueue { heap: Heap<FormUse> }

pub spec fn UseQueue.value(self, shared: SlotValues) -> Rational { shared.sum(@heap.items()) }

pub spec fn UseQueue.is_within(self, slot_count: Int) -> Bool {
  slots_exist(@heap.items(), slot_count)
}

pub fn UseQueue.new(take uses: List<FormUse>) -> UseQueue {
  claim every shared: SlotValues { result.value(shared) == shared.sum(old uses) }
  claim every count: Int {
    if slots_exist(old uses, count) { result.is_within(count) }
  }

  heap = Heap.of(uses, is_later)
  proof order_is_ignored(heap.items(), old uses)
  UseQueue { heap }
}

fn is_later(a: FormUse, b: FormUse) -> Bool { a.slot > b.slot }

pub fn UseQueue.is_empty(self) -> Bool { @heap.is_empty() }

// Adds each of the uses, times the factor.
pub fn UseQueue.push_all(edit self, uses: [FormUse], factor: Fraction) {
  claim every shared: SlotValues {
    @value(shared) == (old self).value(shared).plus(factor.value().times(shared.sum(uses)))
  }

  claim every count: Int {
    if (old self).is_within(count) and slots_exist(uses, count) { @is_within(count) }
  }

  proof empty_sum_adds_nothing()
  for position, use in uses {
    // The queue has gained the factor times the uses so far.
    invariant every shared: SlotValues {
      @value(shared)
        == (old self).value(shared).plus(factor.value().times(shared.sum(uses[..position])))
    }

    scaled = FormUse { slot: use.slot, factor: factor.mul(use.factor) }
    proof one_more_multiple(old self, factor.value(), uses, position, scaled)
    @push(scaled)
  }
}

// Removes all the uses of the last slot, and returns their total.
pub fn UseQueue.pop_last_slot(edit self) -> FormUse {
  claim every shared: SlotValues {
    (old self).value(shared) == @value(shared).plus(shared.weigh(result))
  }

  claim every count: Int {
    if (old self).is_within(count) { @is_within(count) and result.slot < count }
  }

  var total = @pop()
  while @heap.peek()?.slot == total.slot {
    spec before = total
    next = @pop()
    total.factor = next.factor.add(total.factor)
    proof like_uses_add_up(@heap.items(), next, before, total)
  }

  total
}

fn UseQueue.push(edit self, take use: FormUse) {
  claim every shared: SlotValues {
    @value(shared) == (old self).value(shared).plus(shared.weigh(old use))
  }

  claim every count: Int {
    if (old self).is_within(count) and old use.slot < count { @is_within(count) }
  }

  proof one_more_use(@heap.items(), use)
  @heap.push(use, is_later)
  proof order_is_ignored(@heap.items(), (old @heap).items() + [old use])
}

fn UseQueue.pop(edit self) -> FormUse {
  claim identical((old @heap).items().first(), some(result))
  claim every shared: SlotValues {
    (old self).value(shared) == @value(shared).plus(shared.weigh(result))
  }

  claim every count: Int {
    if (old self).is_within(count) { @is_within(count) }
  }

  use = @heap.pop(is_later) else panic("the caller saw a use")
  proof order_is_ignored(@heap.items() + [use], (old @heap).items())
  proof one_more_use(@heap.items(), use)
  use
}

pub fn use_of(slot: Size, factor: Int) -> FormUse { FormUse { slot, factor: Fraction(factor) } }

test "each slot's uses are added up, in order, and those that cancel are left out" {
  uses = [use_of(2, 1), use_of(0, 5), use_of(1, 3), use_of(0, 1), use_of(2, 4), use_of(1, -3)]
  expect collect_uses(uses) == [use_of(0, 6), use_of(2, 5)]
}

test "a queue gives the total of the last slot first" {
  var queue = UseQueue([use_of(1, 1), use_of(3, 2)])
  queue.push_all([use_of(3, 1), use_of(1, 4)], Fraction(-2))
  expect queue.pop_last_slot() == use_of(3, 0)
  expect queue.pop_last_slot() == use_of(1, -7)
  expect queue.is_empty()
}

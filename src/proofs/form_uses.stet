// Lemmas about sums of uses.
part of form_uses

proof fn empty_sum_adds_nothing() {
  spec zero = rational.zero()

  claim every x: Rational {
    x.plus(zero) == x and zero.plus(x) == x and x.times(zero) == zero
  } by {
    rational.identities(x)
  }
}

pub proof fn one_more_use(uses: [FormUse], use: FormUse) {
  claim every shared: SlotValues {
    shared.sum(uses + [use]) == shared.sum(uses).plus(shared.weigh(use))
  }
}

// A use that has left the queue may join another sum, or be dropped if its factor is 0.
pub proof fn use_may_move(queue: UseQueue, use: FormUse) {
  claim every shared: SlotValues {
    every sum: Rational {
      sum.plus(shared.weigh(use)).plus(queue.value(shared))
        == sum.plus(queue.value(shared).plus(shared.weigh(use)))
    }
  } by {
    rational.plus_associates(sum, queue.value(shared), shared.weigh(use))
    rational.swap_last_two(sum, queue.value(shared), shared.weigh(use))
  }

  claim every shared: SlotValues {
    if use.factor.value().numerator == 0 {
      queue.value(shared).plus(shared.weigh(use)) == queue.value(shared)
    }
  }

  zero_adds_nothing(queue.heap.items(), use)
}

proof fn order_is_ignored(first: [FormUse], second: [FormUse]) {
  require is_permutation(first, second)
  claim every shared: SlotValues { shared.sum(first) == shared.sum(second) } by {
    rational.total_ignores_order(
      first.map(use => shared.weigh(use)),
      second.map(use => shared.weigh(use)),
    )
  }
}

proof fn like_uses_add_up(others: [FormUse], first: FormUse, second: FormUse, merged: FormUse) {
  require first.slot == second.slot and second.slot == merged.slot
  require merged.factor.value() == first.factor.value().plus(second.factor.value())
  claim every shared: SlotValues {
    shared.sum(others).plus(shared.weigh(merged))
      == shared.sum(others).plus(shared.weigh(first)).plus(shared.weigh(second))
  } by {
    rational.plus_associates(shared.sum(others), shared.weigh(first), shared.weigh(second))
    rational.times_distributes(shared.of(merged.slot), first.factor.value(), second.factor.value())
  }
}

proof fn zero_adds_nothing(uses: [FormUse], use: FormUse) {
  claim every shared: SlotValues {
    if use.factor.value().numerator == 0 {
      shared.sum(uses).plus(shared.weigh(use)) == shared.sum(uses)
    }
  } by {
    rational.identities(use.factor.value())
    rational.identities(shared.of(use.slot))
    rational.identities(shared.sum(uses))
  }
}

proof fn one_more_multiple(
  queue: UseQueue,
  factor: Rational,
  uses: [FormUse],
  position: Size,
  scaled: FormUse,
) {
  require position < uses.size, scaled.slot == uses[position].slot
  require scaled.factor.value() == factor.times(uses[position].factor.value())
  claim every shared: SlotValues {
    queue.value(shared).plus(factor.times(shared.sum(uses[..position]))).plus(shared.weigh(scaled))
      == queue.value(shared).plus(factor.times(shared.sum(uses[..position + 1])))
  } by {
    use = uses[position]
    done = shared.sum(uses[..position])
    one_more_use(uses[..position], use)
    rational.times_associates(factor, use.factor.value(), shared.of(use.slot))
    rational.times_distributes(factor, done, shared.weigh(use))
    rational.plus_associates(queue.value(shared), factor.times(done), shared.weigh(scaled))
  }
}

import ./form_uses { use_of }

fn uses_of(slots: [Size]) -> List<FormUse> { slots.map(slot => use_of(slot, 1)) }

// Each form uses those that are this many slots back.
fn chain(length: Size, lags: [Size]) -> Ranks {
  var ranks = Ranks()
  for slot in 0..length {
    ranks.add(4, uses_of(lags.filter_map(lag => Size.of(slot - lag))))
  }

  ranks
}

test "along a chain, each higher rank has a quarter as many forms as the one below" {
  ranks = chain(257, [1])
  all = List.filled_by(256, slot => ranks.of(slot))
  expect [1, 2, 3, 4].map(rank => all.count(own => own == rank)) == [128, 96, 24, 6]
}

test "a chain that looks back several periods can't slip past a high rank" {
  ranks = chain(100, [1, 7])
  for slot in 57..64 { expect ranks.of(slot) == 4 }
  expect ranks.of(56) < 4 and ranks.of(64) < 4
}

test "a form that uses the whole of a chain leaves most of its ranks alone" {
  before = chain(1500, [1])
  var after = copy before
  after.add(1501, uses_of(List.filled_by(1500, slot => Size(slot))))
  changes = List.filled_by(1500, slot => after.of(slot) - before.of(slot))
  expect changes.count(change => change > 0) < 150
}

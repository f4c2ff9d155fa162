import ./samples { Sketch }

test "it agrees with a list of all the walks" (sketch: Sketch) {
  endings = Endings.of(sketch.graph(), samples.limit)
  for state in 0..samples.state_count {
    costs = samples.walk_costs(sketch.graph(), state)
    for bytes in 0..=samples.limit.bytes {
      for characters in 0..=samples.limit.characters {
        budget = Amount { bytes, characters }
        expect endings.can_spend(state, budget) == costs.has(budget)
      }
    }
  }
}

const huge = 1_000_000_000_000

test "the search ends even if the limit is far away" (sketch: Sketch) {
  endings = Endings.of(sketch.graph(), Amount { bytes: huge, characters: huge })
  expect samples.walk_costs(sketch.graph(), 0).all(cost => endings.can_spend(0, cost))
}

test "a loop only counts if the walk pays to reach it" {
  sketch = Sketch { edges: [(0, 1, 0), (0, 4, 1), (1, 2, 1)] }
  endings = Endings.of(sketch.graph(), Amount { bytes: 2 * huge, characters: huge })
  extra = each(0..6)
  expect endings.can_spend(0, Amount { bytes: huge + extra, characters: huge })
    == (extra == 0 or extra >= 3)
}

test "a walk has to go on until it may end" {
  sketch = Sketch { edges: [(0, 2, 0), (0, 3, 1)], unfinished: [0, none, none] }
  endings = Endings.of(sketch.graph(), Amount { bytes: 3 * huge, characters: huge })
  expect not endings.can_spend(0, Amount {})
  expect not endings.can_spend(0, Amount { bytes: 2 * huge, characters: huge })
  expect endings.can_spend(0, Amount { bytes: 2 * huge + 1, characters: huge })
}

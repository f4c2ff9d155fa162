import ./samples { Sketch, walk_costs }

test "it agrees with a list of all the pairs of walks" (head: Sketch, tail: Sketch) {
  limit = Amount { bytes: 16, characters: 7, lead: 9 }
  var head_graph = head.graph()
  for edit state in head_graph.states {
    for edit edge in state.edges { edge.cost.lead = edge.cost.bytes }
  }

  var totals = Set<Amount>()
  tail_costs = walk_costs(tail.graph(), 1)
  for head_cost in walk_costs(head.graph(), 0) {
    for tail_cost in tail_costs {
      _ = totals.add(Amount { ..head_cost.plus(tail_cost), lead: head_cost.bytes })
    }
  }

  joint = Joint.of(Endings.of(head_graph, limit), Endings.of(tail.graph(), limit))
  for code in 0..17 * 8 * 10 {
    budget = Amount { bytes: code % 17, characters: code / 17 % 8, lead: code / (17 * 8) }
    expect joint.can_spend(0, 1, budget) == totals.has(budget)
  }
}

test "a side that can never end spends nothing" {
  (free, stuck) = (Sketch { edges: [] }, Sketch { edges: [], unfinished: [0, none, none] })
  (head, tail) = each((free, stuck), (stuck, free))
  joint = Joint.of(Endings.of(head.graph(), Amount {}), Endings.of(tail.graph(), Amount {}))
  expect not joint.can_spend(0, 0, Amount {})
}

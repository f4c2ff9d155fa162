import random
import ./graph { Graph }
import ./samples { Sketch, walk_costs }

// All of a head's bytes come before the boundary.
fn as_head(sketch: Sketch) -> Graph {
  var graph = sketch.graph()
  for edit state in graph.states {
    for edit edge in state.edges { edge.cost.lead = edge.cost.bytes }
  }

  graph
}

test "it agrees with a list of all the pairs of walks" (head: Sketch, tail: Sketch) {
  limit = Amount { bytes: 16, characters: 7, lead: 9 }
  var totals = Set<Amount>()
  tail_costs = walk_costs(tail.graph(), 1)
  for head_cost in walk_costs(head.graph(), 0) {
    for tail_cost in tail_costs {
      _ = totals.add(Amount { ..head_cost.plus(tail_cost), lead: head_cost.bytes })
    }
  }

  joint = Joint.of(Endings.of(as_head(head), limit), Endings.of(tail.graph(), limit))
  var memo = Memo.new()
  for code in 0..17 * 8 * 10 {
    budget = Amount { bytes: code % 17, characters: code / 17 % 8, lead: code / (17 * 8) }
    expect joint.can_spend(0, 1, budget, edit memo) == totals.has(budget)
  }
}

test "a memo changes no answer, even as it fills up" (head: Sketch, tail: Sketch, seed: Int) {
  limit = Amount { bytes: 16, characters: 7, lead: 9 }
  joint = Joint.of(Endings.of(as_head(head), limit), Endings.of(tail.graph(), limit))
  var rng = random.new(seed), kept = Memo { size: most_answers - 200 }
  for _ in 0..400 {
    budget = Amount { bytes: rng.below(17), characters: rng.below(8), lead: rng.below(10) }
    (from, then) = (rng.below(samples.state_count), rng.below(samples.state_count))
    var fresh = Memo.new()
    expect joint.can_spend(from, then, budget, edit kept)
      == joint.can_spend(from, then, budget, edit fresh)
  }

  expect kept.size < most_answers
}

test "a side that can never end spends nothing" {
  (free, stuck) = (Sketch { edges: [] }, Sketch { edges: [], unfinished: [0, none, none] })
  (head, tail) = each((free, stuck), (stuck, free))
  joint = Joint.of(Endings.of(head.graph(), Amount {}), Endings.of(tail.graph(), Amount {}))
  var memo = Memo.new()
  expect not joint.can_spend(0, 0, Amount {}, edit memo)
}

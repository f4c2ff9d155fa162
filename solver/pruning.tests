import ./samples { Sketch, walk_costs }

test "every state can spend what it could before" (sketch: Sketch) {
  pruned = prune(sketch.graph())
  for state in 0..samples.state_count {
    expect walk_costs(pruned.graph, pruned.stand_ins[state]) == walk_costs(sketch.graph(), state)
  }
}

test "letters that may not be doubled come down to one loop" {
  sketch = Sketch {
    edges: [(0, 1, 1), (0, 1, 2), (1, 1, 0), (1, 1, 2), (2, 1, 0), (2, 1, 1), (3, 1, 2)],
  }

  expect prune(sketch.graph()).graph.states.map(state => state.edges.size) == [1]
}

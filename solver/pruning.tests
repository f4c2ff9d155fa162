import ./samples { Sketch, walk_costs }

test "every state can spend what it could before" (sketch: Sketch) {
  for state in 0..samples.state_count {
    expect walk_costs(pruned(sketch.graph()), state) == walk_costs(sketch.graph(), state)
  }
}

test "letters that may not be doubled come down to one loop" {
  graph = pruned(
    Sketch {
      edges: [(0, 1, 1), (0, 1, 2), (1, 1, 0), (1, 1, 2), (2, 1, 0), (2, 1, 1), (3, 1, 2)],
      can_end: [true; 4],
    }.graph()
  )
  expect graph.states.all(state => state.edges.map(edge => edge.to) == [0])
}

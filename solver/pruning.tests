import ./samples { Sketch, walk_costs }

test "every state can spend what it could before" (sketch: Sketch) {
  pruned = prune(sketch.graph())
  for state in 0..samples.state_count {
    expect walk_costs(pruned.graph, pruned.stand_ins[state]) == walk_costs(sketch.graph(), state)
  }
}

test "letters that may not be doubled come down to one loop" {
  sketch = Sketch {
    edges: [(0, 1, 1), (0, 1, 2), (1, 1, 0), (1, 1, 2), (2, 1, 0), (2, 1, 1), (3, 1, 2)],
  }

  expect prune(sketch.graph()).graph.states.map(state => state.edges.size) == [1]
}

// The plain way, which compares every edge and strikes out one pair at a time.
fn plain_covering(graph: Graph) -> List<List<Bool>> {
  var covers = graph.states.map(a => graph.states.map(b => a.may_end or not b.may_end))
  for _ in 0..covers.size * covers.size {
    for a, ours in graph.states {
      for b, theirs in graph.states {
        is_answered = theirs.edges.all(
          edge => ours.edges.any(answer => answer.cost == edge.cost and covers[answer.to][edge.to])
        )

        if not is_answered { covers[a][b] = false }
      }
    }
  }

  covers
}

// A draw shares what it learns among states that cover each other, so seeds depend on this.
test "a state covers every one that it can" (sketch: Sketch) {
  graph = sketch.graph()
  expect covering(graph, graph.states.map(state => exits_of(state))) == plain_covering(graph)
}

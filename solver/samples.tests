// Small generated graphs, and a plain way to list what their walks cost.
import ./amount { Amount }
import ./graph { Edge, Graph, State }

pub const state_count = 4
pub const limit = Amount { bytes: 24, characters: 10 }

pub type StateIndex = Int where 0 <= it < state_count
pub type Width = Int where 1 <= it <= 4

// A walk may not end at an unfinished state.
pub data Sketch {
  edges: List<(StateIndex, Width, StateIndex)>,
  unfinished: [StateIndex?; 3] = [none; 3],
}

pub fn Sketch.graph(self) -> Graph {
  var states = List.filled(state_count, State { edges: [] })
  for (start, bytes, to) in @edges {
    states[start].edges.push(Edge { cost: Amount { bytes, characters: 1 }, to })
  }

  for state in @unfinished {
    if state is some(at) { states[at].may_end = false }
  }

  Graph { states }
}

// The cost of every walk from `start` to an end, up to the limit.
pub fn walk_costs(graph: Graph, start: Int) -> Set<Amount> {
  var costs = Set<Amount>(), seen = Set<(Int, Amount)>()
  var waiting: List<(Int, Amount)> = [(start, Amount {})]
  while waiting.pop() is some((state, cost)) {
    if not cost.fits_in(limit) or not seen.add((state, cost)) { continue }
    if graph.states[state].may_end { _ = costs.add(cost) }
    for edge in graph.states[state].edges { waiting.push((edge.to, cost.plus(edge.cost))) }
  }

  costs
}

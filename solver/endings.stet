// Works out, for each state of a graph, every budget that a walk from there can spend exactly.
//
// There are far too many to list, so they are kept in families. A family is the cost of one short
// walk, plus any sum of the loops that pass through its states. The search goes backward from the
// ends, one edge at a time, and drops each walk whose family lies inside one that's already known.
// It would be right without any loops, but it's they that let it stop after a few edges.
import ./amount { Amount }
import ./graph { Edge, Graph }
import ./pool { Pool, SumsId }
import ./pruning { Pruned, prune }
import ./sums { Sums }

// The families of one state that share a set of loops, by the costs of their short walks.
pub data Families { loops: SumsId, costs: List<Amount> }

pub type Endings {
  pub readonly loop_costs: List<Amount>,
  // States with the same stand-in can spend the same budgets.
  pub readonly stand_ins: List<Int>,
  pool: Pool,
  families: List<List<Families>>,
}

// The result only knows of the budgets that fit in `limit`.
pub fn Endings.of(whole: Graph, limit: Amount) -> Endings {
  Pruned { graph, stand_ins } = prune(whole)
  var search = FamilySearch.new(graph, limit)
  while not search.run() {}

  // Those with the most loops hold the most budgets, so they're asked first.
  families = search.families.map(
    found => found
      .map((loops, costs) => Families { loops, costs })
      .sorted_by(each => -search.pool.get(each.loops).parts.size)
  )
  loop_costs = search.loop_costs.flat_map(costs => costs.keys())
  Endings { loop_costs, stand_ins, pool: take search.pool, families }
}

pub fn Endings.can_spend(self, state: Int, budget: Amount) -> Bool {
  @families_of(state).any(each => @sums(each.loops).completes_any(each.costs, budget))
}

pub fn Endings.families_of(self, state: Int) -> [Families] { @families[@stand_ins[state]] }

pub fn Endings.sums(self, loops: SumsId) -> read Sums { @pool.get(loops) }

type FamilySearch {
  limit: Amount,
  pool: Pool,
  may_end: List<Bool>,
  backward_edges: List<List<Edge>>,
  loop_costs: List<Set<Amount>>,
  families: List<Map<SumsId, List<Amount>>> = [],
}

// A walk from `state` to an end. Its trail is the same walk with every loop cut out, listed from
// the end, and serves to find new loops.
data Walk { state: Int, cost: Amount, loops: SumsId, trail: List<Stop> }
data Stop { state: Int, cost_to_end: Amount }

fn FamilySearch.new(graph: Graph, limit: Amount) -> FamilySearch {
  var backward_edges = List.filled(graph.states.size, List<Edge>())
  var loop_costs = List.filled(graph.states.size, Set<Amount>())
  for at, state in graph.states {
    for edge in state.edges {
      if edge.to == at {
        _ = loop_costs[at].add(edge.cost)
      } else {
        backward_edges[edge.to].push(Edge { cost: edge.cost, to: at })
      }
    }
  }

  may_end = graph.states.map(state => state.may_end)
  FamilySearch { limit, pool: Pool.new(limit), may_end, backward_edges, loop_costs }
}

// Returns false if it found new loops. It then has to run again, so that the shortest walks get
// them too.
fn FamilySearch.run(edit self) -> Bool {
  loops_at = @loop_costs.map(costs => @pool.sums_of(costs.keys()))
  loop_count = @loop_count()
  @families = List.filled(loops_at.size, Map<SumsId, List<Amount>>())

  var walks = List<Walk>()
  for state in 0..loops_at.size {
    if not @may_end[state] { continue }
    end = Stop { state, cost_to_end: Amount {} }
    _ = @add_family(state, Amount {}, loops_at[state])
    walks.push(Walk { state, cost: Amount {}, loops: loops_at[state], trail: [end] })
  }

  while not walks.is_empty() {
    walks = @lengthen(walks, loops_at)
    if @loop_count() > loop_count { return false }
  }

  true
}

fn FamilySearch.loop_count(self) -> Int { @loop_costs.sum(costs => costs.size) }

// Puts one more edge before each walk in every way, and returns the walks that start new families.
fn FamilySearch.lengthen(edit self, walks: [Walk], loops_at: [SumsId]) -> List<Walk> {
  var longer = List<Walk>()
  for walk in walks {
    for edge in copy @backward_edges[walk.state] {
      cost = walk.cost.plus(edge.cost)
      if not cost.fits_in(@limit) { continue }
      loops = @pool.combined(walk.loops, loops_at[edge.to])
      if @add_family(edge.to, cost, loops) {
        longer.push(Walk { state: edge.to, cost, loops, trail: @follow(walk.trail, edge, loops) })
      }
    }
  }

  longer
}

// Returns false, and adds nothing, if a known family already includes this one.
fn FamilySearch.add_family(edit self, state: Int, cost: Amount, loops: SumsId) -> Bool {
  for known_loops, known_costs in @families[state] {
    if not @pool.includes(known_loops, loops) { continue }
    if @pool.get(known_loops).completes_any(known_costs, cost) { return false }
  }

  @families[state].get_or_insert(loops, []).push(cost)
  true
}

// Adds an edge to a trail. If that closes a loop, the loop is cut out, and is recorded unless
// `known_loops` can already make its cost.
fn FamilySearch.follow(edit self, trail: [Stop], edge: Edge, known_loops: SumsId) -> List<Stop> {
  next = Stop { state: edge.to, cost_to_end: trail[trail.size - 1].cost_to_end.plus(edge.cost) }
  at = trail.find_where(stop => stop.state == edge.to) else return trail + [next]
  cost = next.cost_to_end.minus(trail[at].cost_to_end)
  if not @pool.get(known_loops).has(cost) {
    for stop in trail[at..] { _ = @loop_costs[stop.state].add(cost) }
  }

  trail[..=at]
}

// Drops the states and edges of a graph that no budget needs.
//
// Most rules on neighbors change nothing about which sizes can be reached, since some other
// character of the same size is free of them. An edge can go if another has the same cost and leads
// to a state that covers its own. That usually leaves just one state that matters.
import ./amount { Amount }
import ./graph { Edge, Graph, State }

// The states that one state's edges lead to, for each cost.
type Exits = Map<Amount, List<Int>>

// For each of the original states, `stand_ins` has the one in `graph` that can spend the same
// budgets.
pub data Pruned { graph: Graph, stand_ins: List<Int> }

pub fn prune(graph: Graph) -> Pruned {
  exits = graph.states.map(state => exits_of(state))
  covers = covering(graph, exits)
  var kept = List<Int>(), stand_ins = List<Int>()
  for state in 0..exits.size {
    equal = kept.find_where(other => covers[other][state] and covers[state][other])
    stand_ins.push(equal else kept.size)
    if equal is none { kept.push(state) }
  }

  var states = List<State>()
  for state in kept {
    var edges = List<Edge>()
    for cost, choices in exits[state] {
      for to in best_of(choices, covers) { edges.push(Edge { cost, to: stand_ins[to] }) }
    }

    states.push(State { edges, may_end: graph.states[state].may_end })
  }

  Pruned { graph: Graph { states }, stand_ins }
}

fn exits_of(state: State) -> Exits {
  var exits = Exits()
  for edge in state.edges { exits.get_or_insert(edge.cost, []).push(edge.to) }
  exits
}

// In the result, [a][b] says that a covers b: it may end if b may, and it can answer each of b's
// edges with one of the same cost to a state that covers that edge's. This is the simulation
// preorder.
fn covering(graph: Graph, exits: [Exits]) -> List<List<Bool>> {
  var covers = graph.states.map(a => graph.states.map(b => a.may_end or not b.may_end))
  loop {
    next = narrowed(covers, exits)
    if next == covers { return covers }
    covers = next
  }
}

// Drops each pair in which a can't answer b. `covers` is transitive, so it's enough to compare
// their best exits, and most states have the same ones as many others.
fn narrowed(covers: [List<Bool>], exits: [Exits]) -> List<List<Bool>> {
  var groups = Map<List<(Amount, List<Int>)>, Int>(), group_of = List<Int>()
  for own in exits {
    best = own.map((cost, choices) => (cost, best_of(choices, covers)))
    group_of.push(groups.get_or_insert(best, groups.size))
  }

  bests = groups.keys().map(best => Map.of_pairs(best))
  answers = bests.map(ours => bests.map(theirs => can_answer(ours, theirs, covers)))
  List.filled_by(exits.size, a => {
    List.filled_by(exits.size, b => covers[a][b] and answers[group_of[a]][group_of[b]])
  })
}

fn can_answer(ours: Exits, theirs: Exits, covers: [List<Bool>]) -> Bool {
  theirs.all((cost, choices) => {
    answers = ours.get(cost) else return false
    choices.all(choice => answers.any(answer => covers[answer][choice]))
  })
}

// The fewest states that cover all the choices.
fn best_of(choices: [Int], covers: [List<Bool>]) -> List<Int> {
  var best = List<Int>()
  for choice in choices {
    if best.any(state => covers[state][choice]) { continue }
    best.retain(state => not covers[choice][state])
    best.push(choice)
  }

  best
}

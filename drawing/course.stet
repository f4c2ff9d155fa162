// The steps that a text may take toward its target, one kind of character at a time.
import /alphabet/kind { Kind }
import /solver/amount { Amount }
import /solver/graph { Edge, Graph, State }
import ./target { Target }

internal data Course { kinds: List<Kind>, target: Target }

// Where a draw has got to. `previous` is the kind of the last character, and `budget` is what's
// left to spend.
internal data Position { previous: Int?, budget: Amount }

internal fn Course.start(self) -> Position { Position { previous: none, budget: @target.budget() } }

// Returns none if the kind can't come next.
internal fn Course.step(self, position: Position, kind: Int) -> Position? {
  if not @can_touch(position.previous, kind) { return none }
  Position { previous: kind, budget: position.budget.minus(@cost(kind)) }
}

// None stands for the edge of the text, which anything may touch.
internal fn Course.can_touch(self, left: Int?, right: Int) -> Bool {
  previous = left else return true
  @kinds[previous].roles.can_precede(@kinds[right].roles)
}

fn Course.cost(self, kind: Int) -> Amount { @target.cost(@kinds[kind].size) }

// Has an edge for each step that can be taken. Its states are numbered by `state_at`.
internal fn Course.graph(self) -> Graph {
  var states: List<State> = [@state_after(none)]
  for kind in 0..@kinds.size { states.push(@state_after(kind)) }
  Graph { states }
}

internal fn Course.state_at(self, position: Position) -> Int { state_number(position.previous) }

fn state_number(previous: Int?) -> Int {
  if previous is some(kind) { kind + 1 } else { 0 }
}

fn Course.state_after(self, previous: Int?) -> State {
  var edges = List<Edge>()
  for kind in 0..@kinds.size {
    if @can_touch(previous, kind) {
      edges.push(Edge { cost: @cost(kind), to: state_number(kind) })
    }
  }

  State { edges, can_end: true }
}

// The steps that a text may take toward its target, one kind of character at a time.
import /alphabet/kind { Kind }
import /solver/amount { Amount }
import /solver/graph { Edge, Graph, State }
import ./target { Target }

internal data Course { kinds: List<Kind>, target: Target }

// Where a draw has got to. `previous` is the kind of the last character, and `budget` is what's
// left to spend.
internal data Position { previous: Int?, budget: Amount }

internal fn Course.start(self) -> Position { Position { previous: none, budget: @target.budget() } }

// Returns none if the kind can't come next.
internal fn Course.step(self, position: Position, kind: Int) -> Position? {
  if not @can_touch(position.previous, kind) { return none }
  size = @kinds[kind].size
  to_boundary = position.budget.lead
  if 0 < to_boundary <= size.bytes and not @can_straddle(kind, to_boundary) { return none }
  cost = @target.cost(size, min(size.bytes, to_boundary))
  Position { previous: kind, budget: position.budget.minus(cost) }
}

// None stands for the start of the text, which anything may touch.
internal fn Course.can_touch(self, left: Int?, right: Int) -> Bool {
  previous = left else return true
  @kinds[previous].roles.can_precede(@kinds[right].roles)
}

// Whether the boundary may fall after `lead` bytes of this kind.
fn Course.can_straddle(self, kind: Int, lead: Int) -> Bool {
  straddle = @target.straddle else return false
  lead < @kinds[kind].size.bytes and (straddle is :character(_) or not @kinds[kind].seams.has(lead))
}

// Has an edge for each step that can be taken. There's a state for the start and for each previous
// kind, and with a straddle, a second set of them for the text before the boundary.
internal fn Course.graph(self) -> Graph {
  var previous_kinds: List<Int?> = [none]
  for kind in 0..@kinds.size { previous_kinds.push(kind) }

  var states = previous_kinds.map(previous => @state_past_boundary(previous))
  if @target.straddle is not none {
    states.append(previous_kinds.map(previous => @state_before_boundary(previous)))
  }

  Graph { states }
}

internal fn Course.state_at(self, position: Position) -> Int {
  @state_number(position.previous, is_before_boundary: position.budget.lead > 0)
}

fn Course.state_number(self, previous: Int?, is_before_boundary: Bool = false) -> Int {
  first = if is_before_boundary { @kinds.size + 1 } else { 0 }
  if previous is some(kind) { first + 1 + kind } else { first }
}

fn Course.state_past_boundary(self, previous: Int?) -> State {
  var edges = List<Edge>()
  for at, kind in @kinds {
    if not @can_touch(previous, at) { continue }
    edges.push(Edge { cost: @target.cost(kind.size, 0), to: @state_number(at) })
  }

  State { edges, can_end: true }
}

fn Course.state_before_boundary(self, previous: Int?) -> State {
  var edges = List<Edge>()
  for at, kind in @kinds {
    if not @can_touch(previous, at) { continue }
    still_before = @state_number(at, is_before_boundary: true)
    edges.push(Edge { cost: @target.cost(kind.size, kind.size.bytes), to: still_before })
    for lead in 1..kind.size.bytes {
      if not @can_straddle(at, lead) { continue }
      edges.push(Edge { cost: @target.cost(kind.size, lead), to: @state_number(at) })
    }
  }

  State { edges, can_end: false }
}

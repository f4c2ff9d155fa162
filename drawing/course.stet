// The steps that a text may take toward its target, one kind of character at a time.
//
// A text with a straddle is drawn outward from its pivot, which is the character that lies across
// the boundary. The head is drawn backward from there, and then the tail forward. Any other text is
// all tail.
import /alphabet/kind { Kind }
import /solver/amount { Amount }
import /solver/graph { Edge, Graph, State }
import ./target { Straddle, Target }

internal data Course { kinds: List<Kind>, target: Target }

internal type Side = head | tail

// Where a draw has got to. `pivot` and `latest` are kinds, and `budget` is what's left to spend.
internal data Position { side: Side, pivot: Int?, latest: Int?, budget: Amount }

// Every way to begin a draw. With a straddle, there's one for each pivot and each place inside it
// where the boundary may fall.
internal fn Course.openings(self) -> List<Position> {
  whole = @target.budget()
  straddle = @target.straddle
    else return [Position { side: :tail, pivot: none, latest: none, budget: whole }]

  var openings = List<Position>()
  for pivot, kind in @kinds {
    for lead in 1..kind.size.bytes {
      if straddle is :code_point(_) and kind.seams.has(lead) { continue }
      budget = whole.minus(@target.cost(kind.size, lead))
      openings.push(Position { side: :head, pivot, latest: pivot, budget })
    }
  }

  openings
}

internal fn Position.has_finished_side(self) -> Bool {
  match @side {
    :head => @budget.lead == 0
    :tail => @budget.is_zero()
  }
}

internal fn Position.is_overspent(self) -> Bool { not Amount {}.fits_in(@budget) }

internal fn Course.can_add(self, side: Side, latest: Int?, kind: Int) -> Bool {
  neighbor = latest else return true
  match side {
    :head => @kinds[kind].can_precede(@kinds[neighbor])
    :tail => @kinds[neighbor].can_precede(@kinds[kind])
  }
}

internal fn Course.step(self, position: Position, kind: Int) -> Position {
  Position { ..position, latest: kind, budget: position.budget.minus(@cost(position.side, kind)) }
}

fn Course.cost(self, side: Side, kind: Int) -> Amount {
  size = @kinds[kind].size
  @target.cost(size, if side is :head { size.bytes } else { 0 })
}

// Has an edge for each step that can be taken. Its states are numbered by `state_after`.
internal fn Course.graph(self, side: Side) -> Graph {
  Graph { states: @latest_by_state().map(latest => @state(side, latest)) }
}

internal fn Course.latest_by_state(self) -> List<Int?> {
  List.filled_by(@kinds.size + 1, state => if state == 0 { none } else { some(state - 1) })
}

internal fn state_after(latest: Int?) -> Int {
  if latest is some(kind) { kind + 1 } else { 0 }
}

fn Course.state(self, side: Side, latest: Int?) -> State {
  var edges = List<Edge>()
  for kind in 0..@kinds.size {
    if not @can_add(side, latest, kind) { continue }
    edges.push(Edge { cost: @cost(side, kind), to: state_after(kind) })
  }

  State { edges }
}

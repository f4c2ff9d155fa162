// The steps that the drawn part of a text may take toward its target, one kind of character at a
// time.
//
// A text with a straddle is drawn outward from its pivot, which is the character that lies across
// the boundary. The head is drawn backward from there, and then the tail forward. Any other text is
// all tail.
import ../alphabet/frame { Frame }
import ../alphabet/row { Row }
import ../solver/amount { Amount }
import ../solver/graph { Edge, Graph, State }
import ./promise { has_counts, has_straddle }
import ./target { Target }

// `target` is for the drawn part alone, so it has no prefix or suffix. A plan may make a course for
// each text, so they share its frame.
internal data Course { frame: Frozen<Frame>, target: Target }

internal type Side = head | tail

// Where a draw has got to. `pivot` and `latest` are kinds, and `budget` is what's left to spend.
internal data Position { side: Side, pivot: Int?, latest: Int?, budget: Amount }

// Every way to begin a draw. With a straddle, there's one for each pivot and each place inside it
// where the boundary may fall.
internal fn Course.openings(self) -> List<Position> {
  claim every opening in result { @is_opening(opening) }

  whole = @target.budget()
  straddle = @target.straddle
    else return [Position { side: :tail, pivot: none, latest: none, budget: whole }]

  var openings = List<Position>()
  for pivot, kind in @frame.kinds {
    for lead in 1..kind.size.bytes {
      if straddle is :code_point(_) and kind.seams.has(lead) { continue }
      budget = whole.minus(@target.cost(kind.size, lead))
      openings.push(Position { side: :head, pivot, latest: pivot, budget })
    }
  }

  openings
}

internal fn Course.weight_of(self, opening: Position) -> F64 {
  opening.pivot.map(pivot => @frame.kinds[pivot].weight) else 1.0
}

internal fn Position.has_finished_side(self) -> Bool {
  match @side {
    :head => @budget.lead == 0
    :tail => @budget.is_zero()
  }
}

// How far it is to the end of this side, in whichever measure is largest.
internal fn Position.left_to_go(self) -> Int {
  match @side {
    :head => @budget.lead
    :tail => max(@budget.bytes, max(@budget.code_units, @budget.characters))
  }
}

internal fn Position.is_overspent(self) -> Bool { not Amount {}.fits_in(@budget) }

internal fn Course.can_add(self, side: Side, latest: Int?, kind: Int) -> Bool {
  claim result
    == if latest is some(neighbor) {
      @may_add(side, neighbor, kind)
    } else {
      @may_stop(:head, kind)
    }

  @addable(side, latest)[kind]
}

// Whether each kind may be drawn next. A head begins at its pivot, so it always has a latest kind.
internal fn Course.addable(self, side: Side, latest: Int?) -> [Bool] {
  neighbor = latest else return @frame.may_be_first
  match side {
    :head => @frame.may_precede[neighbor]
    :tail => @frame.may_follow[neighbor]
  }
}

// Whether a side may stop here. The head is drawn backward, so it stops at the first character.
internal fn Course.can_end(self, side: Side, latest: Int?) -> Bool {
  kind = latest else return side is :head or @frame.may_be_empty
  match side {
    :head => @frame.may_be_first[kind]
    :tail => @frame.may_be_last[kind]
  }
}

internal fn Course.step(self, position: Position, kind: Int) -> Position {
  require @can_add(position.side, position.latest, kind)

  Position { ..position, latest: kind, budget: position.budget.minus(@cost(position.side, kind)) }
}

fn Course.cost(self, side: Side, kind: Int) -> Amount {
  size = @frame.kinds[kind].size
  @target.cost(size, if side is :head { size.bytes } else { 0 })
}

// Has an edge for each step that can be taken. Its states are numbered by `state_after`.
internal fn Course.graph(self, side: Side) -> Graph {
  Graph { states: @latest_by_state().map(latest => @state(side, latest)) }
}

internal fn Course.latest_by_state(self) -> List<Int?> {
  List.filled_by(@frame.kinds.size + 1, state => if state == 0 { none } else { some(state - 1) })
}

internal fn state_after(latest: Int?) -> Int {
  if latest is some(kind) { kind + 1 } else { 0 }
}

fn Course.state(self, side: Side, latest: Int?) -> State {
  // No head comes to this state. With every edge, it's usually pruned as another's equal.
  is_unused = side is :head and latest is none
  var edges = List<Edge>()
  for kind in 0..@frame.kinds.size {
    if not (is_unused or @can_add(side, latest, kind)) { continue }
    edges.push(Edge { cost: @cost(side, kind), to: state_after(kind) })
  }

  State { edges, may_end: @can_end(side, latest) }
}

internal spec fn Course.is_met_by(self, drawn: Row) -> Bool {
  drawn.fits_between(@frame.prefix, @frame.suffix, @frame.alphabet)
    and has_counts(drawn, @target)
    and has_straddle(drawn, @target)
}

// The claims about a draw are written in these terms.

internal spec fn Course.bytes_in(self, kinds: [Int]) -> Int {
  kinds.sum(kind => if 0 <= kind < @frame.kinds.size { @frame.kinds[kind].size.bytes } else { 0 })
}

internal spec fn Course.code_units_in(self, kinds: [Int]) -> Int {
  kinds.sum(kind => if 0 <= kind < @frame.kinds.size {
    @frame.kinds[kind].size.code_units
  } else {
    0
  })
}

// In each measure that has a target, the kinds cost the difference between the two budgets.
internal spec fn Course.spends(self, kinds: [Int], before: Amount, after: Amount) -> Bool {
  (@target.bytes is none or @bytes_in(kinds) == before.bytes - after.bytes)
    and (@target.code_units is none
      or @code_units_in(kinds) == before.code_units - after.code_units)
    and (@target.characters is none or kinds.size == before.characters - after.characters)
}

// The kind at `at` lies across the boundary, as the straddle asks.
internal spec fn Course.straddles(self, kinds: [Int], at: Int) -> Bool {
  straddle = @target.straddle else return false
  0 <= at < kinds.size and @may_cut(kinds[at], straddle.boundary() - @bytes_in(kinds[..at]))
}

// The boundary may fall `lead` bytes into a character of this kind.
spec fn Course.may_cut(self, kind: Int, lead: Int) -> Bool {
  0 <= kind < @frame.kinds.size
    and 0 < lead < @frame.kinds[kind].size.bytes
    and (if @target.straddle is some(:code_point(_)) { not @frame.kinds[kind].seams.has(lead) })
}

internal spec fn Course.is_opening(self, position: Position) -> Bool {
  pivot = position.pivot
    else return @target.straddle is none
      and position.side is :tail
      and position.latest is none
      and position.budget == @target.budget()
  position.side is :head
    and position.latest == pivot
    and @spends([pivot], @target.budget(), position.budget)
    and @may_cut(pivot, @target.budget().lead - position.budget.lead)
}

internal spec fn Course.may_touch(self, left: Int, right: Int) -> Bool {
  0 <= left < @frame.kinds.size
    and 0 <= right < @frame.kinds.size
    and @frame.may_follow[left][right]
}

internal spec fn Course.may_add(self, side: Side, latest: Int, kind: Int) -> Bool {
  if side is :head { @may_touch(kind, latest) } else { @may_touch(latest, kind) }
}

// Drawing the kinds from `start` makes no forbidden neighbors touch, and begins as the frame
// allows.
internal spec fn Course.may_draw(self, start: Position, kinds: [Int]) -> Bool {
  (if start.latest is some(latest) and kinds.size > 0 { @may_add(start.side, latest, kinds[0]) })
    and (if start.latest is none and start.side is :tail and kinds.size > 0 {
      @may_stop(:head, kinds[0])
    })
    and every at in 1..kinds.size { @may_add(start.side, kinds[at - 1], kinds[at]) }
}

// The side may end with this kind.
internal spec fn Course.may_stop(self, side: Side, kind: Int) -> Bool {
  0 <= kind < @frame.kinds.size
    and (if side is :head { @frame.may_be_first[kind] } else { @frame.may_be_last[kind] })
}

// The side may end once the kinds have been drawn from `start`.
internal spec fn Course.may_finish(self, start: Position, kinds: [Int]) -> Bool {
  if kinds.size > 0 { return @may_stop(start.side, kinds[kinds.size - 1]) }
  if start.latest is some(latest) {
    @may_stop(start.side, latest)
  } else {
    start.side is :head or @frame.may_be_empty
  }
}

internal spec fn Course.leads(self, start: Position, kinds: [Int], end: Position) -> Bool {
  end.side == start.side
    and end.latest == (if kinds.size == 0 { start.latest } else { some(kinds[kinds.size - 1]) })
    and @spends(kinds, start.budget, end.budget)
    and (if start.side is :head { @bytes_in(kinds) == start.budget.lead - end.budget.lead })
    and @may_draw(start, kinds)
}

internal spec fn Course.has(self, kind: Int, character: [u8]) -> Bool {
  0 <= kind < @frame.kinds.size and @frame.kinds[kind].includes(character)
}

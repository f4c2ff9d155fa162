// Knows from which positions a draw can still finish on its target.
import ../solver/amount { Amount }
import ../solver/endings { Endings }
import ../solver/joint { Joint, Memo }
import ./course { Course, Position, Side, state_after }
import ./target { Target }

internal type Reach = tail_only(Endings) | both_sides(Joint)

// Returns none if no text can meet the target.
internal fn Reach.of(course: Course) -> Reach? {
  budget = course.target.budget()
  tails = Endings.of(course.graph(:tail), budget)
  if not tails.can_spend(state_after(none), Amount { ..budget, lead: 0 }) { return none }
  if course.target.straddle is none { return :tail_only(tails) }

  reach = Reach.both_sides(Joint.of(Endings.of(course.graph(:head), budget), tails))
  var memo = Memo.new()
  if course.openings().any(opening => reach.can_finish(opening, edit memo)) { reach } else { none }
}

// For a course with no straddle, whose target may be too large. It knows of every smaller one too.
internal fn Reach.up_to(course: Course) -> Reach {
  :tail_only(Endings.of(course.graph(:tail), course.target.budget()))
}

// The target has no straddle.
internal fn Reach.can_meet(self, target: Target) -> Bool {
  :tail_only(tails) = self else panic("there's no straddle")
  tails.can_spend(state_after(none), target.budget())
}

internal fn Reach.can_finish(self, position: Position, edit memo: Memo) -> Bool {
  state = state_after(position.latest)
  match self {
    :tail_only(tails) => tails.can_spend(state, position.budget)
    :both_sides(joint) if position.side is :tail => joint.tails.can_spend(state, position.budget)
    :both_sides(joint) =>
      joint.can_spend(state, state_after(position.pivot), position.budget, edit memo)
  }
}

// Two states have the same stand-in only if this side can spend the same budgets from both.
internal fn Reach.stand_in(self, side: Side, latest: Int?) -> Int {
  state = state_after(latest)
  match self {
    :tail_only(tails) => tails.stand_ins[state]
    :both_sides(joint) if side is :tail => joint.tails.stand_ins[state]
    :both_sides(joint) => joint.heads.stand_ins[state]
  }
}

// Knows from which positions a draw can still finish on its target.
import /solver/endings { Endings }
import /solver/joint { Joint }
import ./course { Course, Position, state_after }

internal type Reach = tail_only(Endings) | both_sides(Joint)

internal fn Reach.of(course: Course) -> Reach {
  budget = course.target.budget()
  tails = Endings.of(course.graph(:tail), budget)
  if course.target.straddle is none { return :tail_only(tails) }
  :both_sides(Joint.of(Endings.of(course.graph(:head), budget), tails))
}

internal fn Reach.can_finish(self, position: Position) -> Bool {
  state = state_after(position.latest)
  match self {
    :tail_only(tails) => tails.can_spend(state, position.budget)
    :both_sides(joint) if position.side is :tail => joint.tails.can_spend(state, position.budget)
    :both_sides(joint) => joint.can_spend(state, state_after(position.pivot), position.budget)
  }
}

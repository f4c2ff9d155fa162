// The weights by which one side of a text guesses its next kind, without asking the solver.
import random { Rng }
import ./course { Course, Side, state_after }

// Both have a row for each state, and a column for each kind.
internal type Odds { is_allowed: List<List<Bool>>, weights: List<List<F64>> }

internal fn Odds.new(course: Course, side: Side) -> Odds {
  count = course.kinds.size
  is_allowed = course.latest_by_state()
    .map(latest => List.filled_by(count, kind => course.can_add(side, latest, kind)))
  weights = is_allowed.map(row => List.filled_by(count, kind => if row[kind] {
    course.kinds[kind].weight
  } else {
    0.0
  }))

  Odds { is_allowed, weights }
}

// Returns none if every kind that may come next has been ruled out.
internal fn Odds.guess(self, latest: Int?, edit rng: Rng) -> Int? {
  rng.weighted(@weights[state_after(latest)])
}

// Stops guessing a step that led to a dead end, here and wherever the same kinds may come next.
// Little is lost. If the step could be taken later and lead back to this state, then that loop
// could have been taken now.
internal fn Odds.rule_out(edit self, latest: Int?, kind: Int) {
  for state in 0..@weights.size {
    if @is_allowed[state] == @is_allowed[state_after(latest)] { @weights[state][kind] = 0.0 }
  }
}

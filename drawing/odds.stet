// The weights by which one side of a text guesses its next kind, and what it has learned from the
// steps that failed, by leading to a dead end.
//
// If a step fails between two states that can spend the same budgets, it fails for good. Whatever
// might come before it later could have come after it now. Any other step may yet succeed, as with
// a character that can only come last. So once it has failed, it's checked whenever it's guessed.
import random { Rng }
import ./course { Course, Position, Side, state_after }
import ./reach { Reach }
import ./wheel { Wheel }

// Checking all through a long text would take minutes. So a step that has failed `patience` times
// is set aside until the last stretch, which has every step that leaves at most this much to go.
const patience = 16
const last_stretch = 64

internal type Odds { course: read Course, reach: read Reach, rows: List<Row>, largest_bytes: Int }

// What may follow one state. Each list has an entry for each kind. The late weights are those of
// the last stretch.
data Row { stand_in: Int, early_weights: List<F64>, late_weights: List<F64>, failures: List<Int> }

internal fn Odds.new(course: Course, reach: Reach, side: Side) -> Odds {
  count = course.frame.kinds.size
  rows = course.latest_by_state().map(latest => {
    weights = List.filled_by(count, kind => if course.can_add(side, latest, kind) {
      course.frame.kinds[kind].weight
    } else {
      0.0
    })

    Row {
      stand_in: reach.stand_in(side, latest),
      early_weights: weights,
      late_weights: weights,
      failures: List.filled(count, 0),
    }
  })

  largest_bytes = course.frame.kinds.map(kind => kind.size.bytes).max() else 0
  Odds { course, reach, rows, largest_bytes }
}

// Returns none if every kind that may come next fails or has been set aside, or if it finds that
// `position` is already a dead end.
internal fn Odds.guess(edit self, position: Position, edit rng: Rng) -> Int? {
  row = @rows[state_after(position.latest)]
  is_late = position.left_to_go() <= last_stretch + @largest_bytes
  var wheel = Wheel.of(if is_late { row.late_weights } else { row.early_weights })
  var failed = List<Int>()
  guess = wheel.pick(edit rng, kind => {
    is_taken = row.failures[kind] == 0 or @reach.can_finish(@course.step(position, kind))
    if not is_taken { failed.push(kind) }
    is_taken
  })

  // Nothing is set aside in the last stretch, so there's no need to count.
  if is_late or failed.is_empty() { return guess }

  // Every step fails from a dead end, so that mustn't count against one.
  if not @reach.can_finish(position) { return none }
  for kind in failed { @note_failure(position.latest, kind) }
  guess
}

// What's learned in one state holds in every other that can spend the same budgets.
internal fn Odds.note_failure(edit self, latest: Int?, kind: Int) {
  stand_in = @rows[state_after(latest)].stand_in
  is_for_good = @rows[state_after(kind)].stand_in == stand_in
  for edit row in @rows {
    if row.stand_in != stand_in { continue }
    row.failures[kind] += 1
    if is_for_good or row.failures[kind] >= patience { row.early_weights[kind] = 0.0 }
    if is_for_good { row.late_weights[kind] = 0.0 }
  }
}

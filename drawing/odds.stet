// The weights by which one side of a text guesses its next kind, and what it has learned from the
// steps that failed, by leading to a dead end.
//
// If a step fails between two states that can spend the same budgets, it fails for good. Whatever
// might come before it later could have come after it now. Any other step may yet succeed, as with
// a character that can only come last. So once it has failed, it's checked whenever it's guessed.
//
// A seed depends on every step here, apart from what the kept wheel is told.
import random { Rng }
import ../solver/joint { Memo }
import ./course { Course, Position, Side }
import ./kept_wheel { KeptWheel, Spot }
import ./reach { Reach }

// Checking all through a long text would take minutes. So a step that has failed `most_failures`
// times is set aside until the last stretch, which has every step that leaves at most
// `last_stretch` to go.
const most_failures = 16
const last_stretch = 64

// States with the same stand-in share their lessons, and have the `fresh` ones until a step fails.
internal type Odds {
  course: read Course,
  reach: read Reach,
  side: Side,
  fresh: Lessons,
  learned: Map<Int, Lessons> = Map(),
  largest_bytes: Int,
  wheel: KeptWheel = KeptWheel.new(),
}

// What has been learned in one state. Each list has an entry for each kind, and the late weights
// are those of the last stretch.
data Lessons { early_weights: List<F64>, late_weights: List<F64>, failures: List<Int> }

internal fn Odds.new(course: Course, reach: Reach, side: Side) -> Odds {
  weights = course.frame.kinds.map(kind => kind.weight)
  failures = List.filled(weights.size, 0)
  fresh = Lessons { early_weights: weights, late_weights: weights, failures }
  largest_bytes = course.frame.kinds.map(kind => kind.size.bytes).max() else 0
  Odds { course, reach, side, fresh, largest_bytes }
}

// Returns none if every kind that may come next fails or has been set aside, or if it finds that
// `position` is already a dead end.
internal fn Odds.guess(edit self, position: Position, edit memo: Memo, edit rng: Rng) -> Int? {
  var failed = List<Int>()
  guess = @pick(position, edit failed, edit memo, edit rng)

  // Nothing is set aside in the last stretch, so there's no need to count.
  if failed.is_empty() or @is_late(position) { return guess }

  // Every step fails from a dead end, so that mustn't count against one.
  if not @reach.can_finish(position, edit memo) { return none }
  for kind in failed { @note_failure(position.latest, kind) }
  guess
}

// Picks by weight, and learns nothing. A kind that has failed before is checked. If it fails again,
// it's added to `failed`, and another random number picks among the rest.
fn Odds.pick(
  edit self,
  position: Position,
  edit failed: List<Int>,
  edit memo: Memo,
  edit rng: Rng,
) -> Int? {
  spot = Spot { latest: position.latest, is_late: @is_late(position) }
  lessons = @learned.get(@reach.stand_in(@side, position.latest)) else @fresh
  @wheel.pick(
    spot,
    (edit wheel) => wheel.load(lessons.weights(spot.is_late), @course.addable(@side, spot.latest)),
    edit rng,
    kind => {
      is_taken =
        lessons.failures[kind] == 0 or @reach.can_finish(@course.step(position, kind), edit memo)
      if not is_taken { failed.push(kind) }
      is_taken
    },
  )
}

fn Odds.is_late(self, position: Position) -> Bool {
  position.left_to_go() <= last_stretch + @largest_bytes
}

// What's learned in one state holds in every other that can spend the same budgets.
internal fn Odds.note_failure(edit self, latest: Int?, kind: Int) {
  stand_in = @reach.stand_in(@side, latest)
  is_for_good = @reach.stand_in(@side, kind) == stand_in
  @learned.get_or_insert_by(stand_in, () => @fresh).add_failure(kind, is_for_good)

  if is_for_good { @wheel.remove(latest, kind) } else { @wheel.forget() }
}

fn Lessons.weights(self, is_late: Bool) -> [F64] {
  if is_late { @late_weights } else { @early_weights }
}

fn Lessons.add_failure(edit self, kind: Int, is_for_good: Bool) {
  @failures[kind] += 1
  if is_for_good or @failures[kind] >= most_failures { @early_weights[kind] = 0.0 }
  if is_for_good { @late_weights[kind] = 0.0 }
}

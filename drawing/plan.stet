// Works out which mixtures can finish on a target, and draws among them.
import random { Rng }
import /alphabet/alphabet { Alphabet, kinds_of }
import /solver/endings { Endings }
import /solver/joint { Joint }
import ./course { Course, Position, state_after }
import ./shuffling { shuffle }
import ./target { Target }

pub type Refusal = impossible | no_size

pub Refusal is Shown {
  fn text(self) -> Text {
    match self {
      :impossible => "no mixture of these characters can meet the target"
      :no_size => "a target needs a count of bytes, code units or characters"
    }
  }
}

// A plan only exists for a target that can be met, so drawing from one can't fail.
pub type Plan { course: Course, reach: Reach }

type Reach = tail_only(Endings) | both_sides(Joint)

pub fn Plan.new(alphabet: Alphabet, target: Target) -> Plan fails Refusal {
  if not target.has_size() { fail :no_size }
  course = Course { kinds: kinds_of(alphabet), target }
  reach = Reach.of(course)
  if not course.openings().any(opening => reach.can_finish(opening)) { fail :impossible }
  Plan { course, reach }
}

pub fn Plan.draw(self, edit rng: Rng) -> Text {
  var text = ""
  for kind in @draw_kinds(edit rng) { @course.kinds[kind].write(edit text, edit rng) }
  text
}

fn Plan.draw_kinds(self, edit rng: Rng) -> List<Int> {
  var position = @draw_opening(edit rng)
  pivot = position.pivot else return @draw_side(edit position, edit rng)
  head = @draw_side(edit position, edit rng)
  position = Position { ..position, side: :tail, latest: pivot }
  head.reversed() + [pivot] + @draw_side(edit position, edit rng)
}

fn Plan.draw_opening(self, edit rng: Rng) -> Position {
  openings = @course.openings()
  weights =
    openings.map(opening => opening.pivot.map(pivot => @course.kinds[pivot].weight) else 1.0)
  openings[pick(weights, edit rng, at => @reach.can_finish(openings[at]))]
}

fn Plan.draw_side(self, edit position: Position, edit rng: Rng) -> List<Int> {
  start = position
  var kinds = List<Int>()
  while not position.has_finished_side() {
    kind = @next_kind(position, edit rng)
    position = @course.step(position, kind)
    kinds.push(kind)
  }

  shuffle(@course, start, edit kinds, edit rng)
  kinds
}

// Picks by weight among the kinds after which the text can still finish on target.
fn Plan.next_kind(self, position: Position, edit rng: Rng) -> Int {
  pick(@course.kinds.map(kind => kind.weight), edit rng, kind => {
    @course.can_add(position.side, position.latest, kind)
      and @reach.can_finish(@course.step(position, kind))
  })
}

// Picks by weight among the choices that `can_finish`, and tests as few of them as it can.
fn pick(take weights: List<F64>, edit rng: Rng, can_finish: fn(Int) -> Bool) -> Int {
  loop {
    choice = rng.weighted(weights) else panic("a draw always has a way to finish")
    if can_finish(choice) { return choice }
    weights[choice] = 0.0
  }
}

fn Reach.of(course: Course) -> Reach {
  budget = course.target.budget()
  tails = Endings.of(course.graph(:tail), budget)
  if course.target.straddle is none { return :tail_only(tails) }
  :both_sides(Joint.of(Endings.of(course.graph(:head), budget), tails))
}

fn Reach.can_finish(self, position: Position) -> Bool {
  state = state_after(position.latest)
  match self {
    :tail_only(tails) => tails.can_spend(state, position.budget)
    :both_sides(joint) if position.side is :tail => joint.tails.can_spend(state, position.budget)
    :both_sides(joint) => joint.can_spend(state, state_after(position.pivot), position.budget)
  }
}

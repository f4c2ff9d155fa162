// Works out which mixtures can finish on a target, and draws among them.
import random { Rng }
import /alphabet/alphabet { Alphabet, kinds_of }
import /solver/endings { Endings }
import ./course { Course, Position }
import ./target { Target }

pub type Refusal = impossible | no_size

pub Refusal is Shown {
  fn text(self) -> Text {
    match self {
      :impossible => "no mixture of these characters can meet the target"
      :no_size => "a target needs a count of bytes, code units or characters"
    }
  }
}

// A plan only exists for a target that can be met, so drawing from one can't fail.
pub type Plan { course: Course, endings: Endings }

pub fn Plan.new(alphabet: Alphabet, target: Target) -> Plan fails Refusal {
  if not target.has_size() { fail :no_size }

  // Nothing lies across the start of a text, and a budget would take this boundary as passed.
  if target.straddle?.boundary() == 0 { fail :impossible }

  course = Course { kinds: kinds_of(alphabet), target }
  endings = Endings.of(course.graph(), target.budget())
  plan = Plan { course, endings }
  if not plan.can_finish(plan.course.start()) { fail :impossible }
  plan
}

pub fn Plan.draw(self, edit rng: Rng) -> Text {
  var text = ""
  for kind in @draw_kinds(edit rng) { @course.kinds[kind].write(edit text, edit rng) }
  text
}

fn Plan.draw_kinds(self, edit rng: Rng) -> List<Int> {
  var kinds = List<Int>(), position = @course.start()
  while not position.budget.is_zero() { kinds.push(@careful_step(edit position, edit rng)) }
  kinds
}

// Picks by weight among the kinds after which the text can still finish on target.
fn Plan.careful_step(self, edit position: Position, edit rng: Rng) -> Int {
  var weights = @course.kinds.map(kind => kind.weight)
  loop {
    kind = rng.weighted(weights) else panic("a draw always has a way to finish")
    if @course.step(position, kind) is some(next) and @can_finish(next) {
      position = next
      return kind
    }

    weights[kind] = 0.0
  }
}

fn Plan.can_finish(self, position: Position) -> Bool {
  @endings.can_spend(@course.state_at(position), position.budget)
}

// Draws a list of different texts from a plan.
import random { Rng }
import ./plan { Plan }
import ./tree { Tree }

pub data TooFewTexts { available: Size }

pub TooFewTexts is Shown {
  fn text(self) -> Text {
    "the target has only {@available.with_noun("text", "different texts")}"
  }
}

pub fn draw(plan: Plan, count: Size, edit rng: Rng) -> List<Text> fails TooFewTexts {
  rng_at_start = rng
  var texts = Set<Text>(), repeats = 0
  while texts.size < count {
    if texts.add(plan.draw(edit rng)) { continue }
    repeats += 1

    // Counting can be slow with a large alphabet, and a list with no repeat doesn't need it.
    if repeats > 1 { continue }
    available = count_up_to(plan, count)
    if available < count {
      rng = rng_at_start
      fail TooFewTexts { available }
    }
  }

  texts.keys()
}

// How many texts meet the plan's target, or `limit` if there are more.
fn count_up_to(plan: Plan, limit: Size) -> Size {
  var total: Size = 0
  for way in plan.ways() {
    total += Tree.of(plan.filler(way)).count_up_to(limit - total)
    if total == limit { break }
  }

  total
}

// Draws many texts for one target, from a fixed seed.
import exacttext { Alphabet, Plan, Target, TooFewTexts, draw_distinct }
import random

pub fn draws(alphabet: Alphabet, target: Target, count: Size) -> List<Text> {
  plan = Plan.new(alphabet, target)
  var rng = random.new(1)
  List.filled_by(count, _ => plan.draw(edit rng))
}

// The different texts that 300 draws give, in order.
pub fn texts(alphabet: Alphabet, target: Target) -> List<Text> {
  Set.of(draws(alphabet, target, 300)).keys().sorted()
}

pub fn list(alphabet: Alphabet, target: Target, count: Size, seed: Int = 1) -> List<Text> {
  var rng = random.new(seed)
  texts = draw_distinct(alphabet, target, count, edit rng)
  expect texts.size == count and Set.of(texts).size == count
  texts
}

// How many texts a refusal says there are, or none if the list isn't refused for having too few.
pub fn available_for(alphabet: Alphabet, target: Target, count: Size) -> Size? {
  var rng = random.new(1), untouched = random.new(1)
  _ = draw_distinct(alphabet, target, count, edit rng) catch TooFewTexts(refusal) {
    expect rng.next() == untouched.next()
    return refusal.available
  }

  none
}

// Draws many texts from one plan, always from the same seed.
import exacttext { Alphabet, Plan, Target }
import random

pub fn draws(alphabet: Alphabet, target: Target, count: Size) -> List<Text> {
  plan = Plan.new(alphabet, target)
  var rng = random.new(1)
  List.filled_by(count, _ => plan.draw(edit rng))
}

// The different texts that 300 draws give, in order.
pub fn texts(alphabet: Alphabet, target: Target) -> List<Text> {
  Set.of(draws(alphabet, target, 300)).keys().sorted()
}

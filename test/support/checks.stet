// Fails a script with the name of the case that went wrong.
import exacttext { Alphabet, Target, TooFewTexts, draw_distinct }
import random

data Missed { name: Text }

pub fn check(name: Str, is_right: Bool) {
  if not is_right { fail Missed { name } }
}

// Draws a list, which has to have `count` different texts.
pub fn list(name: Str, count: Size, target: Target, alphabet: Alphabet) -> List<Text> {
  var rng = random.new(1)
  texts = draw_distinct(alphabet, target, count, edit rng)
  check(name, texts.size == count and Set.of(texts).size == count)
  texts
}

// A list of one more text than is `available` has to be refused, and leave the generator alone.
pub fn one_too_many(name: Str, available: Size, target: Target, alphabet: Alphabet) {
  var rng = random.new(1), untouched = random.new(1)
  _ = draw_distinct(alphabet, target, available + 1, edit rng) catch TooFewTexts(refusal) {
    check(name, refusal.available == available and rng.next() == untouched.next())
    return
  }

  fail Missed { name }
}

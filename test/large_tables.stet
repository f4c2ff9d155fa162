// An alphabet may list thousands of characters one by one. A list that's mostly repeats is finished
// from a tree of them, and still has to be quick.
import exacttext { Alphabet, Target, TooFewTexts, draw_distinct }
import random
import ./support/samples
import ./support/timed

fn ideographs() -> Alphabet { Alphabet.new(samples.letters_and_ideographs()) }

fn ideographs_in(text: Str) -> Int { text.char_list().count(char => char >= '\u{4e00}') }

fn short_texts() {
  texts = timed.list("short texts", 10s, 100_000, Target { characters: 3 }, ideographs)
  timed.check("short texts", texts.all(text => text.char_count() == 3))
  timed.check("every three letters", texts.count(text => ideographs_in(text) == 0) == 17_576)
  timed.check("weights", 2400 <= texts.count(text => ideographs_in(text) >= 2) <= 3000)
}

fn every_character() {
  target = Target { characters: 1 }
  texts = timed.list("every character", 10s, 20_026, target, ideographs)
  timed.check("every character", texts.all(text => {
    text.char_list() is [only] and (only is 'a'..='z' or 0x4e00 <= Int(only) < 0x4e00 + 20_000)
  }))

  var rng = random.new(1), untouched = random.new(1)
  _ = draw_distinct(
    ideographs(),
    target,
    20_027,
    edit rng,
  ) catch TooFewTexts { available: 20_026 } {
    timed.check("the generator", rng.next() == untouched.next())
    return
  }

  timed.check("one too many", false)
}

fn main() {
  short_texts()
  every_character()
}

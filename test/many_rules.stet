// Rules, and the guard on spelling, can sort an alphabet into hundreds of kinds. A long list still
// has to be quick.
import exacttext { Alphabet, Plan, Target }
import random
import ./support/samples
import ./support/timed

fn words() {
  sources = samples.letters_and_words(1000)
  texts = timed.list("words", 10s, 100_000, Target { bytes: 64 }, () => Alphabet.new(sources))
  timed.check("words", texts.all(text => text.size == 64 and text.bytes.all(b => b is 'a'..='z')))

  var rng = random.new(1)
  _ = timed.run("single words", 10s, () => {
    plan = Plan.new(Alphabet.new(sources), Target { characters: 1 })
    List.filled_by(100_000, _ => plan.draw(edit rng))
  })
}

fn has_no_double(text: Str) -> Bool {
  chars = text.char_list()
  for at in 1..chars.size {
    if chars[at - 1] == chars[at] { return false }
  }

  true
}

fn never_doubled(may_merge: Bool) {
  texts = timed.list("never doubled", 10s, 100_000, Target { characters: 20 }, () => {
    samples.never_doubled(samples.four_scripts, may_merge)
  })

  timed.check("never doubled", texts.all(text => text.char_count() == 20 and has_no_double(text)))
}

fn main() {
  never_doubled(may_merge: true)
  never_doubled(may_merge: false)
  words()
}

// Rules, and the guard on spelling, can sort an alphabet into hundreds of kinds. A long list still
// has to be quick.
import exacttext { Alphabet, Characters, Plan, Rule, Target }
import random { Rng }
import ./support/checks { check }
import ./support/samples
import ./support/supplied { Sources, clusters }
import ./support/timed

fn words() {
  sources = samples.letters_and_words(1000)
  texts = timed.list("words", 10s, 100_000, Target { bytes: 64 }, () => Alphabet.new(sources))
  check("words", texts.all(text => text.size == 64 and text.bytes.all(b => b is 'a'..='z')))

  var rng = random.new(1)
  _ = timed.run("single words", 10s, () => {
    plan = Plan.new(Alphabet.new(sources), Target { characters: 1 })
    List.filled_by(100_000, _ => plan.draw(edit rng))
  })
}

fn has_no_double(text: Str) -> Bool {
  chars = text.char_list()
  for at in 1..chars.size {
    if chars[at - 1] == chars[at] { return false }
  }

  true
}

fn never_doubled(may_merge: Bool) {
  texts = timed.list("never doubled", 10s, 100_000, Target { characters: 20 }, () => {
    samples.never_doubled(samples.four_scripts, may_merge)
  })

  check("never doubled", texts.all(text => text.char_count() == 20 and has_no_double(text)))
}

// The ways in which an alphabet comes to have many kinds.
type Cause = random_words | words_with_stems | doubles | forbidden_pairs

fn some_alphabet(cause: Cause, edit rng: Rng) -> Alphabet {
  sources: Sources = [(:range('a', 'z'), 1), (:range('а', 'я'), 1)]
  match cause {
    :random_words => Alphabet.new(sources + samples.letters_and_words(Size(rng.between(500, 5000))))
    :words_with_stems => Alphabet.new(sources + some_words_with_stems(edit rng))
    :doubles => {
      last = samples.char(0x4e00 + rng.between(300, 1000))
      samples.never_doubled([('a', 'z'), ('а', 'я'), ('\u{4e00}', last)])
    }
    :forbidden_pairs => {
      named = List.filled_by(300, at => Characters.cluster("{samples.char(0x4e00 + at)}"))
      forbidden = List.filled_by(Size(rng.between(5000, 20_000)), _ => {
        Rule.never_before(named[rng.below(named.size)], named[rng.below(named.size)])
      })

      Alphabet.new(sources + named.map(each => (each, Size(1))), forbidden)
    }
  }
}

// As in a real language, many of the words begin with another.
fn some_words_with_stems(edit rng: Rng) -> Sources {
  var words = List<Text>()
  for _ in 0..rng.between(1500, 2500) {
    stem = if rng.chance(0.4) { rng.choice(words) else "" } else { "" }
    ending = List.filled_by(Size(rng.between(2, 5)), _ => "{samples.char(97 + rng.below(26))}")
    words.push(stem + ending.join(""))
  }

  clusters(words)
}

// Whatever the cause, the kinds are paid for once, and not for each text. A tighter target leads a
// draw into more dead ends, so it has a shorter list.
fn any_cause() {
  lists: List<(Size, Target)> = [
    (20_000, Target { characters: 20 }),
    (2000, Target { bytes: 64, straddle: :character(31) }),
    (2000, Target { characters: 12, straddle: :code_point(28), suffix: "あいうえ" }),
    (50, Target { bytes: 50, characters: 20 }),
  ]

  var rng = random.new(1)
  for cause in Cause.all {
    for at, (count, target) in lists {
      _ = timed.list("{cause} {at}", 10s, count, target, () => some_alphabet(cause, edit rng))
    }
  }
}

fn main() {
  never_doubled(may_merge: true)
  never_doubled(may_merge: false)
  words()
  any_cause()
}

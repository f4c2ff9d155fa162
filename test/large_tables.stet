// An alphabet may list thousands of characters one by one. A list that's mostly repeats is finished
// from a tree of them, and still has to be quick.
import exacttext { Alphabet, Characters, Target }
import random { Rng }
import ./support/checks { check }
import ./support/samples
import ./support/supplied { Sources }
import ./support/timed

fn ideographs() -> Alphabet { Alphabet.new(samples.letters_and_ideographs()) }

fn ideographs_in(text: Str) -> Int { text.char_list().count(char => char >= '\u{4e00}') }

fn short_texts() {
  texts = timed.list("short texts", 10s, 100_000, Target { characters: 3 }, ideographs)
  check("short texts", texts.all(text => text.char_count() == 3))
  check("every three letters", texts.count(text => ideographs_in(text) == 0) == 17_576)
  check("weights", 2400 <= texts.count(text => ideographs_in(text) >= 2) <= 3000)
}

fn every_character() {
  target = Target { characters: 1 }
  texts = timed.list("every character", 10s, 20_026, target, ideographs)
  check("every character", texts.all(text => {
    text.char_list() is [only] and (only is 'a'..='z' or 0x4e00 <= Int(only) < 0x4e00 + 20_000)
  }))

  checks.one_too_many("one too many", 20_026, target, ideographs())
}

// What the entries of a table have in common, which decides where its tree is wide.
type Shape = single | same_start | same_end | pair

// Its entries are scattered, and have the weights of a table of frequencies.
fn some_table(shape: Shape, edit rng: Rng) -> Sources {
  var sources: Sources = [(:range('a', 'z'), 5_000_000)]
  for rank in 1..=rng.between(10_000, 30_000) {
    (one, other) =
      (samples.char(0x2_0000 + rng.below(40_000)), samples.char(0x4e00 + rng.below(5000)))
    entry = match shape {
      :single => "{one}"
      :same_start => "中{one}"
      :same_end => "{one}\u{fe00}"
      :pair => "{other}{one}"
    }

    sources.push((Characters.cluster(entry), Size(1 + 10_000 / rank)))
  }

  sources
}

// However wide the tree is, a text only pays for its own path.
fn any_table() {
  targets = [
    Target { characters: 2 },
    Target { characters: 3 },
    Target { characters: 2, straddle: :character(2) },
    Target { characters: 4, straddle: :code_point(6), suffix: "あい" },
  ]

  var rng = random.new(1)
  for shape in Shape.all {
    for at, target in targets {
      _ = timed.list(
        "{shape} {at}",
        10s,
        50_000,
        target,
        () => Alphabet.new(some_table(shape, edit rng)),
      )
    }
  }
}

fn main() {
  short_texts()
  every_character()
  any_table()
}

// A text that has to be mostly large clusters meets many dead ends before its boundary, and the
// solver is asked about each. A list of them still has to be quick.
import exacttext { Alphabet, Characters, Target }
import random { Rng }
import ./support/checks { check }
import ./support/samples
import ./support/supplied { Sources, clusters, weighted }
import ./support/timed

fn check_sizes(name: Str, texts: [Text], target: Target) {
  some(:code_point(cut)) = target.straddle else panic("these targets cut a code point")
  check(name, texts.all(text => {
    target.bytes == text.size
      and target.code_units == text.utf16_size()
      and text.bytes[..cut].utf8() is none
  }))
}

const menu = "❤️ 1️⃣ ☝🏽 👍🏽 🇯🇵 👩‍💻 🐈‍⬛ 👩‍⚕️ 👩🏽‍💻 🏳️‍🌈 👨‍👩‍👧 👨‍👩‍👧‍👦 👩‍❤️‍👨 क्षि . ..."

// Each has code points that merge with some neighbors: flags, Arabic, Devanagari, Thai and jamo.
const blocks: List<Characters> = [
  :range('\u{1f1e6}', '\u{1f1ff}'),
  :range('\u{600}', '\u{6ff}'),
  :range('\u{900}', '\u{97f}'),
  :range('\u{e01}', '\u{e3a}'),
  :range('\u{1100}', '\u{11ff}'),
]

// The target has the sizes of a text that's drawn with the larger clusters made far likelier.
fn some_crowded_list(name: Str, edit rng: Rng) {
  texts = rng.sample(menu.words().map(word => "{word}"), Size(rng.between(5, 9)))
  ranges: Sources = rng.sample(blocks, 2).map(block => (block, Size(1)))
  lopsided = ranges + weighted(texts.map(text => (text, Size(text.size.pow(2)))))
  characters = Size(rng.between(10, 60))
  known = exacttext.draw(Alphabet.new(lopsided), Target { characters }, edit rng)

  var cut = Size(known.size * rng.between(50, 95) / 100)
  while known.is_boundary(cut) { cut -= 1 }
  (bytes, code_units) = (known.size, known.utf16_size())
  target = Target { bytes, code_units, characters, straddle: :code_point(cut) }

  even = ranges + clusters(texts)
  check_sizes(name, timed.list(name, 5s, 5000, target, () => Alphabet.new(even)), target)
}

fn main() {
  target = samples.crowded_target()
  texts =
    timed.list("flags", 5s, 1000, target, () => Alphabet.new(samples.flags_arabic_and_emoji()))
  check_sizes("flags", texts, target)

  var rng = random.new(1)
  for round in 0..12 { some_crowded_list("round {round}", edit rng) }
}

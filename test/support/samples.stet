// Large or awkward alphabets, which several scripts draw from.
import exacttext { Alphabet, Characters, Rule, Target }
import random
import ./supplied { Sources }

pub fn char(code: Int) -> Char { Char.of(u32(code)) else panic("it isn't a surrogate") }

// Emoji clusters of many sizes, with spaces between them.
pub const emoji = "❤️ 1️⃣ ☝🏽 👍🏽 🇯🇵 👩‍💻 🐈‍⬛ 👩‍⚕️ 👩🏽‍💻 👩🏽‍⚕️ 🏳️‍🌈 ⛹️‍♀️ 👨‍👩‍👧 👨‍👩‍👧‍👦 👩‍❤️‍👨 👩🏽‍❤️‍💋‍👨🏿 👩🏽‍🤝‍👨🏿"

// The letters a to z, and words of 3 to 10 random letters.
pub fn letters_and_words(count: Size) -> Sources {
  var rng = random.new(1), sources: Sources = [(:range('a', 'z'), 1)]
  for at in 0..count {
    word = List.filled_by(3 + at % 8, _ => "{char(97 + rng.below(26))}").join("")
    sources.push((:cluster(word), 1))
  }

  sources
}

// These have 305 code points.
pub const four_scripts: List<(Char, Char)> = [
  ('!', '~'),
  ('\u{c0}', '\u{ff}'),
  ('\u{410}', '\u{44f}'),
  ('\u{3041}', '\u{3093}'),
]

// Each code point has a rule that it never touches itself.
pub fn never_doubled(ranges: [(Char, Char)], may_merge: Bool = false) -> Alphabet {
  var sources = Sources(), forbidden = List<Rule>()
  for (first, last) in ranges {
    sources.push((:range(first, last), 1))
    for code in Int(first)..=Int(last) {
      character = Characters.cluster("{char(code)}")
      forbidden.push(:never_touch(character, character))
    }
  }

  Alphabet.new(sources, forbidden, may_merge)
}

// Each of the 20,000 ideographs is a source of its own.
pub fn letters_and_ideographs() -> Sources {
  var sources: Sources = [(:range('a', 'z'), 600_000)]
  for at in 0..20_000 { sources.push((:cluster("{char(0x4e00 + at)}"), 1)) }
  sources
}

// Halves of flags and Arabic marks merge with some of their neighbors, and "." begins "...".
pub fn flags_arabic_and_emoji() -> Sources {
  var sources: Sources = [(:range('\u{1f1e6}', '\u{1f1ff}'), 1), (:range('\u{600}', '\u{6ff}'), 1)]
  for cluster in "👩🏽‍💻 1️⃣ 👨‍👩‍👧‍👦 ❤️ क्षि . ...".words() { sources.push((:cluster(cluster), 1)) }
  sources
}

// Only a text that's mostly large clusters meets this.
pub fn crowded_target() -> Target {
  Target { bytes: 319, code_units: 143, characters: 20, straddle: :code_point(279) }
}

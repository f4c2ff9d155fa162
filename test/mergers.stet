// The proofs keep apart the neighbors that the table of mergers names. This checks that table
// against the unicode package, with every code point on each side of a sample of each class.
import unicode
import ../alphabet/merging { Merger }
import ../alphabet/rules { Roles }

// A grapheme of each class in UAX 29.
const samples: List<Text> = [
  "\r",
  "\n",
  "\t",
  "x",
  "\u{300}",
  "\u{200c}",
  "\u{200d}",
  "\u{903}",
  "\u{605}",
  "\u{1105}",
  "\u{1165}",
  "\u{11ab}",
  "개",
  "각",
  "\u{1f1ef}",
  "👩",
  "👩\u{200d}",
  "\u{937}",
  "\u{995}\u{9cd}",
]

data Misjudged { code: u32, sample: Int }

fn stay_apart(left: Str, right: Str) -> Bool {
  unicode.graphemes("{left}{right}").first() is some(first) and first == left
}

fn main() {
  sample_roles = samples.map(sample => Roles.of(sample, [], Merger.all))
  for code in 0..=0x10_ffff {
    char = Char.of(u32(code)) else continue
    character = "{char}"
    roles = Roles.of(character, [], Merger.all)
    for at, sample in samples {
      if roles.can_precede(sample_roles[at]) != stay_apart(character, sample)
          or sample_roles[at].can_precede(roles) != stay_apart(sample, character) {
        fail Misjudged { code: u32(code), sample: at }
      }
    }
  }
}

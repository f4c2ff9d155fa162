// Which neighbors Unicode would merge into one visible character (a grapheme, in UAX 29).
//
// The unicode package finds graphemes but doesn't give out the classes behind them, so a character
// is classed by trying it next to a sample of each.
import unicode
import ./characters { Characters }

// A character is the left half of a merger if it merges with each of `rights`, and the right half
// if `left` merges with it.
pub table Merger | left: Str        | rights: Str {
  line_ending    | "\r"             | "\n"
  mark           | "a"              | "\u{301}"
  prefix         | "\u{600}"        | "a"
  hangul_initial | "\u{1100}"       | "\u{1100}"
  hangul_vowel   | "\u{1161}"       | "\u{1161}\u{11a8}"
  hangul_final   | "\u{11a8}"       | "\u{11a8}"
  flag           | "\u{1f1e6}"      | "\u{1f1e6}"
  joined_emoji   | "😀\u{200d}"     | "😀"
  conjunct       | "\u{915}\u{94d}" | "\u{915}"
}

pub fn Merger.has_left(self, character: Str) -> Bool {
  for right in @rights.chars {
    if not is_inside_grapheme("{character}{right}", character.size) { return false }
  }

  true
}

pub fn Merger.has_right(self, character: Str) -> Bool {
  is_inside_grapheme("{@left}{character}", @left.size)
}

fn is_inside_grapheme(text: Str, at: Int) -> Bool { unicode.grapheme_start(text, at) != at }

// The code points of a range that merge differently from the one before.
pub fn merger_changes(source: Characters, mergers: [Merger]) -> List<Int> {
  :range(first, last) = source else return []
  var changes = List<Int>(), previous = signature(first, mergers)
  for code in Int(first) + 1..=Int(last) {
    char = Char.of(u32(code)) else continue
    current = signature(char, mergers)
    if current != previous { changes.push(code) }
    previous = current
  }

  changes
}

// Has two bits for each merger.
fn signature(char: Char, mergers: [Merger]) -> Int {
  character = "{char}"
  var bits = 0
  for merger in mergers {
    bits = 4 * bits + 2 * Int(merger.has_left(character)) + Int(merger.has_right(character))
  }

  bits
}

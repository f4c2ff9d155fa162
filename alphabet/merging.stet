// Which neighbors Unicode would merge into one visible character (a grapheme, in UAX 29).
//
// The unicode package finds graphemes but doesn't give out the classes behind them, so a character
// is classed by trying it next to a sample of each.
import unicode
import ./characters { Characters }

// A character is the left half of a merger if it merges with each of `rights`, and the right half
// if `left` merges with it.
pub table Merger | left: Str        | rights: Str {
  line_ending    | "\r"             | "\n"
  mark           | "a"              | "\u{301}"
  prefix         | "\u{600}"        | "a"
  hangul_initial | "\u{1100}"       | "\u{1100}"
  hangul_vowel   | "\u{1161}"       | "\u{1161}\u{11a8}"
  hangul_final   | "\u{11a8}"       | "\u{11a8}"
  flag           | "\u{1f1e6}"      | "\u{1f1e6}"
  joined_emoji   | "😀\u{200d}"     | "😀"
  conjunct       | "\u{915}\u{94d}" | "\u{915}"
}

pub fn Merger.has_left(self, character: Str) -> Bool {
  claim never panics
  claim terminates

  for right in @rights.chars {
    if not is_inside_grapheme("{character}{right}", character.size) { return false }
  }

  true
}

pub fn Merger.has_right(self, character: Str) -> Bool {
  claim never panics
  claim terminates

  is_inside_grapheme("{@left}{character}", @left.size)
}

fn is_inside_grapheme(text: Str, at: Int) -> Bool { unicode.grapheme_start(text, at) != at }

// The code points of a range that merge differently from the one before.
pub fn merger_changes(source: Characters, mergers: [Merger]) -> List<Int> {
  claim if source is :range(first, last) { are_changes(result, first, Int(last), mergers) }

  :range(first, last) = source else return []
  var changes = List<Int>(), previous = signature(first, mergers)
  for code in Int(first) + 1..=Int(last) {
    invariant every change in changes { change < code }
    invariant every char: Char {
      if first <= char and Int(char) < code and not changes.any(change => change > Int(char)) {
        bits_of("{char}", mergers) == previous
      }
    }

    char = Char.of(u32(code)) else continue
    current = signature(char, mergers)
    if current != previous { changes.push(code) }
    previous = current
  }

  changes
}

// Has two bits for each merger.
fn signature(char: Char, mergers: [Merger]) -> Int {
  claim result == bits_of("{char}", mergers)

  character = "{char}"
  var bits = 0
  for merger in mergers {
    bits = 4 * bits + 2 * Int(merger.has_left(character)) + Int(merger.has_right(character))
  }

  bits
}

// The rest is for proofs.

// `has_left` and `has_right`, for a proof's bytes.
pub spec fn Merger.is_left(self, character: [u8]) -> Bool {
  is_utf8(character) and character.size <= Size.max_items() and @has_left(character)
}

pub spec fn Merger.is_right(self, character: [u8]) -> Bool {
  is_utf8(character) and character.size <= Size.max_items() and @has_right(character)
}

pub spec fn would_merge(mergers: [Merger], left: [u8], right: [u8]) -> Bool {
  any merger in mergers { merger.is_left(left) and merger.is_right(right) }
}

pub spec fn merge_alike(a: [u8], b: [u8], mergers: [Merger]) -> Bool {
  opaque
  every merger in mergers {
    merger.is_left(a) == merger.is_left(b) and merger.is_right(a) == merger.is_right(b)
  }
}

// What `signature` returns.
spec fn bits_of(character: [u8], mergers: [Merger]) -> Int {
  merger = mergers.last() else return 0
  4 * bits_of(character, mergers[..mergers.size - 1])
    + (if merger.is_left(character) { 2 } else { 0 })
    + (if merger.is_right(character) { 1 } else { 0 })
}

proof fn same_bits(a: [u8], b: [u8], mergers: [Merger]) {
  require bits_of(a, mergers) == bits_of(b, mergers)
  claim merge_alike(a, b, mergers)

  if mergers.size > 0 { same_bits(a, b, mergers[..mergers.size - 1]) }
}

// Two code points from `first` to `last` merge alike, unless one of `changes` comes between them.
pub spec fn are_changes(changes: [Int], first: Char, last: Int, mergers: [Merger]) -> Bool {
  opaque
  every a: Char {
    every b: Char {
      if first <= a <= b
          and Int(b) <= last
          and not changes.any(change => Int(a) < change <= Int(b)) {
        bits_of("{a}", mergers) == bits_of("{b}", mergers)
      }
    }
  }
}

// A run that crosses none of its source's changes merges alike throughout.
pub proof fn run_merges_alike(
  run: Characters,
  source: Characters,
  changes: [Int],
  mergers: [Merger],
) {
  require if source is :range(first, last) { are_changes(changes, first, Int(last), mergers) }
  require run.is_within(source), every change in changes { not run.crosses(change) }
  claim every character: Text {
    if run.includes(character) { merge_alike(run.first(), character, mergers) }
  }

  prove every character: Text {
    if run.includes(character) { merge_alike(run.first(), character, mergers) }
  } by {
    if run is :range(first, _) {
      char = character.char_list()[0]
      utf8_one(Int(char))
      utf8_back(character, utf8_of(Int(char)))
      same_bits(run.first(), character, mergers)
    }
  }
}

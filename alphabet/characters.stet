// Ranges and clusters, which are how a tester names characters.
import ../solver/amount { Amount }

// A range includes both of its ends, and each code point in it is a character, apart from the
// surrogates. A cluster is one character, however many code points it has.
pub type Characters = range(Char, Char) | cluster(Text)

// What that means, for claims.
pub spec fn Characters.includes(self, character: [u8]) -> Bool {
  match self {
    :range(first, last) =>
      is_utf8(character) and utf8_chars(character) is [only] and Int(first) <= only <= Int(last)
    :cluster(text) => character == text
  }
}

// Whether a source that has some weight includes this character.
pub spec fn supplies(sources: [(Characters, Size)], character: [u8]) -> Bool {
  any source in sources { source.1 > 0 and source.0.includes(character) }
}

internal spec fn Characters.is_within(self, outer: Characters) -> Bool {
  match outer {
    :range(low, high) => self is :range(first, last) and low <= first <= last <= high
    :cluster(_) => self == outer
  }
}

// Whether this is a range that has both `code` and something before it.
internal spec fn Characters.crosses(self, code: Int) -> Bool {
  self is :range(first, last) and Int(first) < code <= Int(last)
}

const first_surrogate = 0xd800
const after_surrogates = 0xe000

// The first code point of each width in UTF-8, and the first one after the surrogates.
const width_starts = [0x80, 0x800, after_surrogates, 0x1_0000]

internal fn Characters.is_empty(self) -> Bool {
  match self {
    :range(first, last) => first > last
    :cluster(text) => text.is_empty()
  }
}

internal fn Characters.first(self) -> Text {
  claim if self is :range(first, _) { result.bytes == utf8_of(Int(first)) }
  claim if not @is_empty() { @includes(result) }

  match self {
    :range(first, _) => "{first}"
    :cluster(text) => text
  }
}

internal fn Characters.has(self, character: Str) -> Bool {
  match self {
    :range(first, last) => character.char_list() is [only] and first <= only <= last
    :cluster(text) => text == character
  }
}

// Splits a range into runs that each have one width and no surrogates. A run also begins at each of
// `starts`. A cluster is left whole.
internal fn Characters.runs(self, starts: [Int]) -> List<Characters> {
  claim if not @is_empty() {
    every run in result { run.is_within(self) }
  }

  claim every character: Text {
    if @includes(character) {
      any run in result { run.includes(character) }
    }
  }

  claim every run in result {
    every start in starts { not run.crosses(start) }
  }

  :range(first, last) = self else return [self]
  var runs = List<Characters>(), run_first = first
  codes = (starts + width_starts).sorted()
  for done, code in codes {
    invariant every i in 0..done {
      first_surrogate <= codes[i] < after_surrogates or not (Int(run_first) < codes[i] <= Int(last))
    }

    if Int(run_first) < code <= Int(last) and Char.of(u32(code)) is some(next) {
      end = if code == after_surrogates { first_surrogate } else { code }
      runs.push(:range(run_first, char_at(end - 1)))
      run_first = next
    }
  }

  runs.push(:range(run_first, last))
  runs
}

internal fn character_count(run: Characters) -> Int {
  match run {
    :range(first, last) => Int(last) - Int(first) + 1
    :cluster(_) => 1
  }
}

pub fn begins_with_any(character: Str, chars: [Char]) -> Bool {
  character.chars.first() is some(first) and chars.has(first)
}

pub fn char_at(code: Int) -> Char { Char.of(u32(code)) else panic("a run has no surrogates") }

pub fn size_of_character(character: Str) -> Amount {
  Amount { bytes: character.size, code_units: character.utf16_size(), characters: 1 }
}

// The byte offsets at which one of a character's code points ends and the next begins.
pub fn seams_of(character: Str) -> List<Int> {
  claim are_seams(result, character)
  claim every at in result { 0 < at < character.size }

  var seams = List<Int>()
  for at in 1..character.size {
    if character.is_boundary(at) { seams.push(at) }
  }

  seams
}

// In UTF-8, the bytes from 0x80 to 0xbf are those that don't begin a code point.
pub spec fn are_seams(seams: [Int], character: [u8]) -> Bool {
  every at in 1..character.size { seams.has(at) == not (0x80 <= character[at] <= 0xbf) }
}

// Whether every one of these characters has this size.
pub fn all_have_size(characters: Characters, size: Amount) -> Bool {
  match characters {
    :range(first, last) => first.utf8_size() == size.bytes
      and last.utf8_size() == size.bytes
      and size.code_units == (if size.bytes == 4 { 2 } else { 1 })
    :cluster(text) => text.size == size.bytes and text.utf16_size() == size.code_units
  }
}

pub spec fn all_have_seams(characters: Characters, seams: [Int]) -> Bool {
  match characters {
    :range(_, _) => seams.size == 0
    :cluster(text) => are_seams(seams, text)
  }
}

// A run has the seams of its first character, since a single code point has none.
pub proof fn first_has_the_seams(run: Characters, seams: [Int]) {
  require are_seams(seams, run.first()), every at in seams { 0 < at < run.first().size }
  claim all_have_seams(run, seams)
}

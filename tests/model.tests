// A slow model, written from the spec. It lists every text of a few characters, and keeps those
// that break no rule. It uses the package's types, and none of its code.
import exacttext { Characters, Rule, Target }
import unicode

pub data Model { characters: List<Text>, forbidden: List<Rule>, may_merge: Bool }

// Every row of at most `longest` characters in which no forbidden neighbors touch.
pub fn Model.rows(self, longest: Int) -> List<List<Text>> {
  var rows: List<List<Text>> = [[]], at = 0
  while at < rows.size and rows[at].size < longest {
    for character in @characters {
      row = rows[at] + [character]
      if @allows(row) { rows.push(row) }
    }

    at += 1
  }

  rows
}

pub fn Model.allows(self, row: [Text]) -> Bool {
  for at in 1..row.size {
    if @forbidden.any(rule => forbids(rule, row[at - 1], row[at])) { return false }
    if not @may_merge and @starts_to_spell(row[at - 1], row[at]) { return false }
  }

  @may_merge or visible_characters(row.join("")) == row.flat_map(each => visible_characters(each))
}

// Whether `left` is the start of a longer character, and `right` begins with its next code point.
fn Model.starts_to_spell(self, left: Str, right: Str) -> Bool {
  @characters.any(character => character.starts_with(left + right.first_chars(1)))
}

// The whole text's characters, if `drawn` may come between the target's prefix and suffix. `drawn`
// is one of `rows`.
pub fn Model.framed(self, drawn: [Text], target: Target) -> List<Text>? {
  for rule in @forbidden {
    if rule is :never_first(named) and drawn.first() is some(first) and starts_in(first, named) {
      return none
    }

    if rule is :never_last(named) and drawn.last() is some(last) and ends_in(last, named) {
      return none
    }
  }

  (prefix, suffix) = (@read(target.prefix), @read(target.suffix))
  row = prefix + drawn + suffix
  for at in 1..row.size {
    if @forbidden.any(rule => forbids(rule, row[at - 1], row[at])) { return none }
  }

  if @may_merge { return row }
  if visible_characters(row.join("")) != row.flat_map(each => visible_characters(each)) {
    return none
  }

  for start in 0..prefix.size {
    if row.get(prefix.size) is some(next) and @starts_to_spell(prefix[start..].join(""), next) {
      return none
    }
  }

  if drawn.last() is some(last) and suffix.first() is some(next) and @starts_to_spell(last, next) {
    return none
  }

  row
}

// From the left, the longest run of whole graphemes that is a supplied character, or else one.
pub fn Model.read(self, text: Str) -> List<Text> {
  graphemes = visible_characters(text)
  var row = List<Text>(), start = 0
  while start < graphemes.size {
    var end = graphemes.size
    while end > start + 1 and not @characters.has(graphemes[start..end].join("")) { end -= 1 }
    row.push(graphemes[start..end].join(""))
    start = end
  }

  row
}

pub fn visible_characters(text: Str) -> List<Text> {
  var row = List<Text>()
  for grapheme in unicode.graphemes(text) { row.push(grapheme) }
  row
}

pub fn forbids(rule: Rule, left: Str, right: Str) -> Bool {
  match rule {
    :never_before(a, b) => ends_in(left, a) and starts_in(right, b)
    :never_touch(a, b) =>
      (ends_in(left, a) and starts_in(right, b)) or (ends_in(left, b) and starts_in(right, a))
    :never_first(_) | :never_last(_) => false
  }
}

fn ends_in(character: Str, named: Characters) -> Bool {
  match named {
    :range(low, high) => character.char_list().last() is some(char) and low <= char <= high
    :cluster(text) => character == text
  }
}

fn starts_in(character: Str, named: Characters) -> Bool {
  match named {
    :range(low, high) => character.char_list().first() is some(char) and low <= char <= high
    :cluster(text) => character == text
  }
}

pub fn meets(row: [Text], target: Target) -> Bool {
  if target.characters is some(n) and row.size != n { return false }
  if target.bytes is some(n) and row.sum(character => character.size) != n { return false }
  text = row.join("")
  if target.code_units is some(n) and text.to_utf16().size != n { return false }
  straddle = target.straddle else return true
  match straddle {
    :code_point(at) => at < text.size and text.bytes[..at].utf8() is none
    :character(at) => is_inside_character(row, at)
  }
}

fn is_inside_character(row: [Text], at: Int) -> Bool {
  var start = 0
  for character in row {
    if start < at < start + character.size { return true }
    start += character.size
  }

  false
}

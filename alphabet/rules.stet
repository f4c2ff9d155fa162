// Which characters may not be neighbors.
import unicode
import ./characters { Characters }
import ./merging { Merger }

// `never_before(a, b)` forbids a directly followed by b, and `never_touch` forbids both orders.
//
// A range in a rule is compared with the code point that does the touching, which may be the first
// or last one of a cluster. A cluster in a rule is compared with the whole character.
pub type Rule = never_touch(Characters, Characters) | never_before(Characters, Characters)

pub data Pair { left: Characters, right: Characters }

pub fn pairs_of(rule: Rule) -> List<Pair> {
  match rule {
    :never_touch(a, b) => [Pair { left: a, right: b }, Pair { left: b, right: a }]
    :never_before(left, right) => [Pair { left, right }]
  }
}

// A cluster such as "ch" is several graphemes, so nothing in Unicode stops a "c" and an "h" from
// spelling it by accident, and then being counted as one character. These pairs do.
pub fn pairs_that_spell(source: Characters, is_supplied: fn(Str) -> Bool) -> List<Pair> {
  :cluster(text) = source else return []
  var pairs = List<Pair>(), at = 0
  for grapheme in unicode.graphemes(text) {
    next = grapheme.char_list()[0]
    if is_supplied(text[..at]) {
      pairs.push(Pair { left: :cluster(text[..at]), right: :range(next, next) })
    }

    at += grapheme.size
  }

  pairs
}

// The numbers of the pairs in which a character is the left half, and the right half. Mergers are
// numbered after the forbidden pairs.
pub data Roles { left_in: List<Int>, right_in: List<Int> }

pub fn Roles.of(character: Str, pairs: [Pair], mergers: [Merger]) -> Roles {
  chars = character.char_list()
  var roles = Roles { left_in: [], right_in: [] }
  for at, pair in pairs {
    if matches(pair.left, character, chars[chars.size - 1]) { roles.left_in.push(at) }
    if matches(pair.right, character, chars[0]) { roles.right_in.push(at) }
  }

  for at, merger in mergers {
    if merger.has_left(character) { roles.left_in.push(pairs.size + at) }
    if merger.has_right(character) { roles.right_in.push(pairs.size + at) }
  }

  roles
}

pub fn Roles.can_precede(self, next: Roles) -> Bool {
  not @left_in.any(at => next.right_in.has(at))
}

// The code points whose roles may differ from those of the code point before.
pub fn role_changes(pairs: [Pair]) -> List<Int> {
  pairs.flat_map(pair => bounds(pair.left) + bounds(pair.right))
}

fn matches(half: Characters, character: Str, touching: Char) -> Bool {
  match half {
    :range(first, last) => first <= touching <= last
    :cluster(text) => text == character
  }
}

fn bounds(half: Characters) -> List<Int> {
  match half {
    :range(first, last) => [Int(first), Int(last) + 1]
    :cluster(text) => if text.char_list() is [only] { [Int(only), Int(only) + 1] } else { [] }
  }
}

// Which characters may not be neighbors, or may not be drawn first or last.
import unicode
import ./characters { Characters }
import ./merging { Merger, merge_alike, would_merge }

// `never_before(a, b)` forbids a directly followed by b, and `never_touch` forbids both orders.
// `never_first` and `never_last` bar a character from one end of the drawn part.
//
// A range in a rule is compared with the code point that does the touching, or is at that end,
// which may be the first or last one of a cluster. A cluster in a rule is compared with the whole
// character.
pub type Rule =
  | never_touch(Characters, Characters)
  | never_before(Characters, Characters)
  | never_first(Characters)
  | never_last(Characters)

// What that means, for claims. The code doesn't use these, so a slip in it can't change them.
pub spec fn Rule.forbids(self, left: [u8], right: [u8]) -> Bool {
  match self {
    :never_before(a, b) => ends_in(left, a) and starts_in(right, b)
    :never_touch(a, b) =>
      (ends_in(left, a) and starts_in(right, b)) or (ends_in(left, b) and starts_in(right, a))
    :never_first(_) | :never_last(_) => false
  }
}

pub spec fn forbid(rules: [Rule], left: [u8], right: [u8]) -> Bool {
  any rule in rules { rule.forbids(left, right) }
}

pub spec fn bar_first(rules: [Rule], character: [u8]) -> Bool {
  any rule in rules { rule is :never_first(named) and starts_in(character, named) }
}

pub spec fn bar_last(rules: [Rule], character: [u8]) -> Bool {
  any rule in rules { rule is :never_last(named) and ends_in(character, named) }
}

spec fn ends_in(character: [u8], named: Characters) -> Bool {
  match named {
    :range(low, high) =>
      utf8_chars(character).last() is some(code) and Int(low) <= code <= Int(high)
    :cluster(text) => character == text
  }
}

spec fn starts_in(character: [u8], named: Characters) -> Bool {
  match named {
    :range(low, high) =>
      utf8_chars(character).first() is some(code) and Int(low) <= code <= Int(high)
    :cluster(text) => character == text
  }
}

// The ranges and clusters that the tester wrote in a rule.
pub fn named_in(rule: Rule) -> List<Characters> {
  match rule {
    :never_touch(a, b) | :never_before(a, b) => [a, b]
    :never_first(named) | :never_last(named) => [named]
  }
}

// No character is empty, so this can stand for what lies past each end of the drawn part. A rule on
// an end is then one more pair of neighbors.
pub const no_character = ""

pub data Pair { left: Characters, right: Characters }

pub fn pairs_of(rule: Rule) -> List<Pair> {
  claim cover(result, [rule])

  match rule {
    :never_touch(a, b) => [Pair { left: a, right: b }, Pair { left: b, right: a }]
    :never_before(left, right) => [Pair { left, right }]
    :never_first(right) => [Pair { left: :cluster(no_character), right }]
    :never_last(left) => [Pair { left, right: :cluster(no_character) }]
  }
}

// A cluster such as "ch" is several graphemes, so nothing in Unicode stops a "c" and an "h" from
// spelling it by accident, and then being counted as one character. These pairs do.
pub fn pairs_that_spell(sources: [Characters]) -> List<Pair> {
  clusters = Set.of(sources.filter(source => source is :cluster(_)))
  ranges = sources.filter(source => source is :range(_, _))

  // Many words begin alike, and every character is compared with every pair.
  var pairs = Set<Pair>()
  for source in clusters {
    :cluster(text) = source else continue
    var at = 0
    for grapheme in unicode.graphemes(text) {
      (left, next) = (Characters.cluster(text[..at]), grapheme.char_list()[0])
      if at > 0 and (clusters.has(left) or ranges.any(range => range.has(text[..at]))) {
        _ = pairs.add(Pair { left, right: :range(next, next) })
      }

      at += grapheme.size
    }
  }

  pairs.keys()
}

// The numbers of the pairs in which a character is the left half, and the right half. Mergers are
// numbered after the forbidden pairs.
pub data Roles { left_in: List<Int>, right_in: List<Int> }

pub fn Roles.of(character: Str, pairs: [Pair], mergers: [Merger]) -> Roles {
  claim result.suit(character, pairs, mergers)

  chars = character.char_list()
  var roles = Roles { left_in: [], right_in: [] }
  for at, pair in pairs {
    invariant roles.suit_pairs(character, pairs[..at])
    invariant every role in roles.left_in + roles.right_in { role < at }

    if matches(pair.left, character, chars.last()) { roles.left_in.push(at) }
    if matches(pair.right, character, chars.first()) { roles.right_in.push(at) }
  }

  for at, merger in mergers {
    invariant roles.suit_pairs(character, pairs)
    invariant roles.suit_mergers(character, mergers[..at], pairs.size)
    invariant every role in roles.left_in + roles.right_in { role < pairs.size + at }

    if merger.has_left(character) { roles.left_in.push(pairs.size + at) }
    if merger.has_right(character) { roles.right_in.push(pairs.size + at) }
  }

  roles
}

pub fn Roles.can_precede(self, next: Roles) -> Bool {
  not @left_in.any(at => next.right_in.has(at))
}

// The code points whose roles may differ from those of the code point before.
pub fn role_changes(pairs: [Pair]) -> List<Int> {
  claim every pair in pairs {
    has_edges(result, pair.left) and has_edges(result, pair.right)
  }

  pairs.flat_map(pair => bounds(pair.left) + bounds(pair.right))
}

fn matches(half: Characters, character: Str, touching: Char?) -> Bool {
  match half {
    :range(first, last) => touching is some(char) and first <= char <= last
    :cluster(text) => text == character
  }
}

fn bounds(half: Characters) -> List<Int> {
  claim has_edges(result, half)

  match half {
    :range(first, last) => [Int(first), Int(last) + 1]
    :cluster(text) => if text.char_list() is [only] { [Int(only), Int(only) + 1] } else { [] }
  }
}

// The rest is for proofs.

// The pairs forbid all that the rules do.
pub spec fn cover(pairs: [Pair], rules: [Rule]) -> Bool {
  every rule in rules {
    match rule {
      :never_before(left, right) => pairs.has(Pair { left, right })
      :never_touch(a, b) =>
        pairs.has(Pair { left: a, right: b }) and pairs.has(Pair { left: b, right: a })
      :never_first(right) => pairs.has(Pair { left: :cluster(no_character), right })
      :never_last(left) => pairs.has(Pair { left, right: :cluster(no_character) })
    }
  }
}

// These are the character's roles, with none missing and none too many.
pub spec fn Roles.suit(self, character: [u8], pairs: [Pair], mergers: [Merger]) -> Bool {
  opaque
  @suit_pairs(character, pairs) and @suit_mergers(character, mergers, pairs.size)
}

spec fn Roles.suit_pairs(self, character: [u8], pairs: [Pair]) -> Bool {
  every at, pair in pairs {
    @left_in.has(at) == ends_in(character, pair.left)
      and @right_in.has(at) == starts_in(character, pair.right)
  }
}

spec fn Roles.suit_mergers(self, character: [u8], mergers: [Merger], first: Int) -> Bool {
  every at, merger in mergers {
    @left_in.has(first + at) == merger.is_left(character)
      and @right_in.has(first + at) == merger.is_right(character)
  }
}

// `codes` has each code point at which `half` begins or ceases to match.
pub spec fn has_edges(codes: [Int], half: Characters) -> Bool {
  match half {
    :range(low, high) => codes.has(Int(low)) and codes.has(Int(high) + 1)
    :cluster(text) => if utf8_chars(text) is [only] { codes.has(only) and codes.has(only + 1) }
  }
}

// If a run crosses no edge of a pair and merges alike throughout, then all of its characters have
// the roles of any one of them.
pub proof fn roles_hold_through_run(
  run: Characters,
  sample: Text,
  roles: Roles,
  pairs: [Pair],
  edges: [Int],
  mergers: [Merger],
) {
  require every pair in pairs { has_edges(edges, pair.left) and has_edges(edges, pair.right) }
  require every edge in edges { not run.crosses(edge) }
  require every character: Text {
    if run.includes(character) { merge_alike(sample, character, mergers) }
  }

  require run.includes(sample), roles.suit(sample, pairs, mergers)
  claim every character: Text {
    if run.includes(character) { roles.suit(character, pairs, mergers) }
  }
}

// Characters whose roles let them touch break no rule, and don't merge.
pub proof fn roles_keep_apart(
  left: [u8],
  right: [u8],
  a: Roles,
  b: Roles,
  pairs: [Pair],
  mergers: [Merger],
  rules: [Rule],
) {
  require cover(pairs, rules),
    a.suit(left, pairs, mergers),
    b.suit(right, pairs, mergers),
    a.can_precede(b)
  claim not forbid(rules, left, right) and not would_merge(mergers, left, right)
}

// A character whose roles let it touch the outside of the drawn part isn't barred from that end.
pub proof fn roles_keep_from_ends(
  character: [u8],
  roles: Roles,
  outside: Roles,
  pairs: [Pair],
  mergers: [Merger],
  rules: [Rule],
) {
  require cover(pairs, rules),
    roles.suit(character, pairs, mergers),
    outside.suit(no_character, pairs, [])
  claim if outside.can_precede(roles) { not bar_first(rules, character) }
  claim if roles.can_precede(outside) { not bar_last(rules, character) }
}

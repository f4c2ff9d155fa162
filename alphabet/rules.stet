// Which characters may not be neighbors.
import ./characters { Characters }

// `never_before(a, b)` forbids a directly followed by b, and `never_touch` forbids both orders.
//
// A range in a rule is compared with the code point that does the touching, which may be the first
// or last one of a cluster. A cluster in a rule is compared with the whole character.
pub type Rule = never_touch(Characters, Characters) | never_before(Characters, Characters)

pub data Pair { left: Characters, right: Characters }

pub fn pairs_of(rule: Rule) -> List<Pair> {
  match rule {
    :never_touch(a, b) => [Pair { left: a, right: b }, Pair { left: b, right: a }]
    :never_before(left, right) => [Pair { left, right }]
  }
}

// The numbers of the forbidden pairs in which a character is the left half, and the right half.
pub data Roles { left_in: List<Int>, right_in: List<Int> }

pub fn Roles.of(character: Str, pairs: [Pair]) -> Roles {
  chars = character.char_list()
  var roles = Roles { left_in: [], right_in: [] }
  for at, pair in pairs {
    if matches(pair.left, character, chars[chars.size - 1]) { roles.left_in.push(at) }
    if matches(pair.right, character, chars[0]) { roles.right_in.push(at) }
  }

  roles
}

pub fn Roles.can_precede(self, next: Roles) -> Bool {
  not @left_in.any(at => next.right_in.has(at))
}

// The code points whose roles may differ from those of the code point before.
pub fn role_changes(pairs: [Pair]) -> List<Int> {
  pairs.flat_map(pair => bounds(pair.left) + bounds(pair.right))
}

fn matches(half: Characters, character: Str, touching: Char) -> Bool {
  match half {
    :range(first, last) => first <= touching <= last
    :cluster(text) => text == character
  }
}

fn bounds(half: Characters) -> List<Int> {
  match half {
    :range(first, last) => [Int(first), Int(last) + 1]
    :cluster(text) => if text.char_list() is [only] { [Int(only), Int(only) + 1] } else { [] }
  }
}

// The kinds that the drawn part of a text is made of, and which of them may stand at each end.
import ./alphabet { Alphabet, kinds_of }
import ./characters { begins_with_any }
import ./fixed { continuations, keeps_rules }
import ./kind { Kind }
import ./rules { Roles, no_character }

// The lists of Bools have an entry for each kind. Only claims read `alphabet`.
pub type Frame {
  pub readonly kinds: List<Kind>,
  pub readonly may_be_first: List<Bool>,
  pub readonly may_be_last: List<Bool>,
  pub readonly may_be_empty: Bool,
  alphabet: ProofOnly<Alphabet>,
}

// `prefix` and `suffix` are the characters of the fixed parts. Returns none if a rule is broken
// inside one.
pub fn Frame.of(alphabet: Alphabet, prefix: [Str], suffix: [Str]) -> Frame? {
  if not keeps_rules(prefix, alphabet) or not keeps_rules(suffix, alphabet) { return none }

  // The alphabet's kinds don't tell apart the characters that would spell a cluster with this
  // prefix.
  spelling = continuations(prefix, alphabet)
  kinds = if spelling.is_empty() {
    copy kinds_of(alphabet)
  } else {
    kinds_of(alphabet).flat_map(kind => kind.split(spelling))
  }

  outside = Roles.of(no_character, alphabet.pairs, [])
  (before, after) =
    (roles_at_join(prefix.last(), alphabet), roles_at_join(suffix.first(), alphabet))

  may_be_first = kinds.map(kind => {
    outside.can_precede(kind.roles)
      and before.can_precede(kind.roles)
      and (spelling.is_empty() or not begins_with_any(kind.sample(), spelling))
  })

  may_be_last = kinds.map(kind => kind.roles.can_precede(outside) and kind.roles.can_precede(after))
  may_be_empty = before.can_precede(after)
    and not (suffix.first() is some(first) and begins_with_any(first, spelling))
  Frame { kinds, may_be_first, may_be_last, may_be_empty, alphabet: proof_only(alphabet) }
}

// An empty fixed part has no character there, so anything may touch it.
fn roles_at_join(character: Str?, alphabet: Alphabet) -> Roles {
  text = character else return Roles { left_in: [], right_in: [] }
  Roles.of(text, alphabet.pairs, alphabet.mergers)
}

pub spec fn Frame.drawn_from(self) -> Alphabet { @alphabet }

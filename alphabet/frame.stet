// The kinds that the drawn part of a text is made of, and which of them may stand at each end.
import ./alphabet { Alphabet, kinds_of, roles_speak_for_characters }
import ./characters { begins_with_any }
import ./fixed { continuations, keeps_rules }
import ./kind { Kind }
import ./row { Row, row_of }
import ./rules { Roles, no_character }

// The lists have an entry for each kind. `may_follow[a][b]` and `may_precede[b][a]` both say that a
// may come just before b, so that a draw in either direction reads a single list.
//
// The last three fields are what the frame was made from, which only claims read.
pub type Frame {
  pub readonly kinds: List<Kind>,
  pub readonly may_be_first: List<Bool>,
  pub readonly may_be_last: List<Bool>,
  pub readonly may_be_empty: Bool,
  pub readonly may_follow: List<List<Bool>>,
  pub readonly may_precede: List<List<Bool>>,
  pub readonly alphabet: ProofOnly<Alphabet>,
  pub readonly prefix: ProofOnly<Row>,
  pub readonly suffix: ProofOnly<Row>,
}
  claim @may_be_first.size == @kinds.size and @may_be_last.size == @kinds.size
  claim @may_follow.size == @kinds.size and every flags in @may_follow { flags.size == @kinds.size }
  claim every a, left in @kinds {
    every b, right in @kinds { @may_follow[a][b] == left.can_precede(right) }
  }
  claim @may_precede.size == @kinds.size
    and every flags in @may_precede { flags.size == @kinds.size }
  claim every a in 0..@kinds.size {
    every b in 0..@kinds.size { @may_precede[b][a] == @may_follow[a][b] }
  }
  claim every kind in @kinds { @alphabet.vouches_for(kind) }
  claim every at, kind in @kinds {
    if @may_be_first[at] { suits_start(kind, @prefix, @alphabet) }
  }
  claim every at, kind in @kinds {
    if @may_be_last[at] { suits_end(kind, @suffix, @alphabet) }
  }
  claim if @may_be_empty { @prefix.may_join(@suffix, @alphabet) }
  claim @prefix.may_be_fixed(@alphabet) and @suffix.may_be_fixed(@alphabet)

// `prefix` and `suffix` are the characters of the fixed parts. Returns none if a rule is broken
// inside one.
pub fn Frame.of(alphabet: Alphabet, prefix: [Str], suffix: [Str]) -> Frame? {
  claim if result is some(frame) {
    identical(frame.alphabet, alphabet)
      and frame.prefix == row_of(prefix)
      and frame.suffix == row_of(suffix)
  }

  if not keeps_rules(prefix, alphabet) or not keeps_rules(suffix, alphabet) { return none }

  // The alphabet's kinds don't tell apart the characters that would spell a cluster with this
  // prefix.
  spelling = continuations(prefix, alphabet)
  kinds = if spelling.is_empty() {
    copy kinds_of(alphabet)
  } else {
    kinds_of(alphabet).flat_map(kind => kind.split(spelling))
  }

  outside = Roles.of(no_character, alphabet.pairs, [])
  (before, after) =
    (roles_at_join(prefix.last(), alphabet), roles_at_join(suffix.first(), alphabet))

  may_be_first = kinds.map(kind => {
    outside.can_precede(kind.roles)
      and before.can_precede(kind.roles)
      and (spelling.is_empty() or not begins_with_any(kind.sample(), spelling))
  })

  may_be_last = kinds.map(kind => kind.roles.can_precede(outside) and kind.roles.can_precede(after))
  may_be_empty = before.can_precede(after)
    and not (suffix.first() is some(first) and begins_with_any(first, spelling))
  prove every at, kind in kinds {
    (if may_be_first[at] { suits_start(kind, row_of(prefix), alphabet) })
      and (if may_be_last[at] { suits_end(kind, row_of(suffix), alphabet) })
  } by {
    if may_be_first[at] {
      roles_suit_start(kind, outside, before, row_of(prefix), alphabet)
    }

    if may_be_last[at] {
      roles_suit_end(kind, outside, after, row_of(suffix), alphabet)
    }
  }

  prove if may_be_empty { row_of(prefix).may_join(row_of(suffix), alphabet) } by {
    if prefix.last() is some(left) and suffix.first() is some(right) {
      roles_speak_for_characters(alphabet, left, before, right, after)
    }
  }

  may_follow = kinds.map(left => kinds.map(right => left.can_precede(right)))
  may_precede = List.filled_by(kinds.size, right => may_follow.map(flags => flags[right]))
  Frame {
    kinds,
    may_be_first,
    may_be_last,
    may_be_empty,
    may_follow,
    may_precede,
    alphabet: proof_only(alphabet),
    prefix: proof_only(row_of(prefix)),
    suffix: proof_only(row_of(suffix)),
  }
}

// An empty fixed part has no character there, so anything may touch it.
fn roles_at_join(character: Str?, alphabet: Alphabet) -> Roles {
  claim if character is some(named) { alphabet.gives_roles(named, result) }

  text = character else return Roles { left_in: [], right_in: [] }
  Roles.of(text, alphabet.pairs, alphabet.mergers)
}

// The rest is for proofs.

spec fn may_start(character: [u8], prefix: Row, alphabet: Alphabet) -> Bool {
  not alphabet.bars_first(character)
    and (if prefix.characters.last() is some(left) { not alphabet.forbids(left, character) })
}

spec fn may_end(character: [u8], suffix: Row, alphabet: Alphabet) -> Bool {
  not alphabet.bars_last(character)
    and (if suffix.characters.first() is some(right) { not alphabet.forbids(character, right) })
}

spec fn suits_start(kind: Kind, prefix: Row, alphabet: Alphabet) -> Bool {
  opaque
  every character: Text {
    if kind.includes(character) { may_start(character, prefix, alphabet) }
  }
}

spec fn suits_end(kind: Kind, suffix: Row, alphabet: Alphabet) -> Bool {
  opaque
  every character: Text {
    if kind.includes(character) { may_end(character, suffix, alphabet) }
  }
}

proof fn roles_suit_start(
  kind: Kind,
  outside: Roles,
  before: Roles,
  prefix: Row,
  alphabet: Alphabet,
) {
  require alphabet.vouches_for(kind), outside.suit(no_character, alphabet.pairs, [])
  require if prefix.characters.last() is some(left) { alphabet.gives_roles(left, before) }
  require outside.can_precede(kind.roles), before.can_precede(kind.roles)
  claim suits_start(kind, prefix, alphabet)

  prove every character: Text {
    if kind.includes(character) { may_start(character, prefix, alphabet) }
  } by {
    // The roles of the outside speak for the rules on this end.
    rules.roles_keep_from_ends(
      character, kind.roles, outside, alphabet.pairs, alphabet.mergers, alphabet.forbidden,
    )

    if prefix.characters.last() is some(left) {
      // Those of the fixed neighbor speak for the join.
      roles_speak_for_characters(alphabet, left, before, character, kind.roles)
    }
  }
}

proof fn roles_suit_end(kind: Kind, outside: Roles, after: Roles, suffix: Row, alphabet: Alphabet) {
  require alphabet.vouches_for(kind), outside.suit(no_character, alphabet.pairs, [])
  require if suffix.characters.first() is some(right) { alphabet.gives_roles(right, after) }
  require kind.roles.can_precede(outside), kind.roles.can_precede(after)
  claim suits_end(kind, suffix, alphabet)

  prove every character: Text {
    if kind.includes(character) { may_end(character, suffix, alphabet) }
  } by {
    // The roles of the outside speak for the rules on this end.
    rules.roles_keep_from_ends(
      character, kind.roles, outside, alphabet.pairs, alphabet.mergers, alphabet.forbidden,
    )

    if suffix.characters.first() is some(right) {
      // Those of the fixed neighbor speak for the join.
      roles_speak_for_characters(alphabet, character, kind.roles, right, after)
    }
  }
}

spec fn is_vouched_for(frame: Frame, at: Int, character: [u8]) -> Bool {
  alphabet = frame.alphabet
  0 <= at < frame.kinds.size
    and alphabet.supplies(character)
    and alphabet.gives_roles(character, frame.kinds[at].roles)
    and (if frame.may_be_first[at] { may_start(character, frame.prefix, alphabet) })
    and (if frame.may_be_last[at] { may_end(character, frame.suffix, alphabet) })
}

proof fn kind_speaks_for_character(frame: Frame, at: Int, character: Text) {
  require 0 <= at < frame.kinds.size, frame.kinds[at].includes(character)
  claim is_vouched_for(frame, at, character)
}

// A list of kinds that the frame allows gives a row that fits, whichever characters are picked.
pub proof fn kinds_speak_for_row(frame: Frame, kinds: [Int], row: Row) {
  require row.characters.size == kinds.size, every kind in kinds { 0 <= kind < frame.kinds.size }
  require every at, character in row.characters {
    is_utf8(character)
      and character.size <= Size.max_items()
      and frame.kinds[kinds[at]].includes(character)
  }

  require every at in 1..kinds.size {
    frame.kinds[kinds[at - 1]].can_precede(frame.kinds[kinds[at]])
  }

  require if kinds.size == 0 {
    frame.may_be_empty
  } else {
    frame.may_be_first[kinds[0]] and frame.may_be_last[kinds[kinds.size - 1]]
  }

  claim row.fits_between(frame.prefix, frame.suffix, frame.alphabet)

  prove every at, character in row.characters { is_vouched_for(frame, kinds[at], character) } by {
    kind_speaks_for_character(frame, kinds[at], character)
  }

  prove every at in 1..kinds.size {
    not frame.alphabet.forbids(row.characters[at - 1], row.characters[at])
  } by {
    roles_speak_for_characters(
      frame.alphabet,
      row.characters[at - 1],
      frame.kinds[kinds[at - 1]].roles,
      row.characters[at],
      frame.kinds[kinds[at]].roles,
    )
  }
}

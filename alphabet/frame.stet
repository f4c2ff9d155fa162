// The kinds that the drawn part of a text is made of, and which of them may stand at each end.
import ./alphabet { Alphabet, kinds_of }
import ./kind { Kind }
import ./rules { Roles, no_character }

// The lists of Bools have an entry for each kind. Only claims read `alphabet`.
pub type Frame {
  pub readonly kinds: List<Kind>,
  pub readonly may_be_first: List<Bool>,
  pub readonly may_be_last: List<Bool>,
  alphabet: ProofOnly<Alphabet>,
}
  claim identical(@kinds, kinds_of(@alphabet))

pub fn Frame.of(alphabet: Alphabet) -> Frame {
  kinds = kinds_of(alphabet)
  outside = Roles.of(no_character, alphabet.pairs, [])
  Frame {
    kinds,
    may_be_first: kinds.map(kind => outside.can_precede(kind.roles)),
    may_be_last: kinds.map(kind => kind.roles.can_precede(outside)),
    alphabet: proof_only(alphabet),
  }
}

pub spec fn Frame.drawn_from(self) -> Alphabet { @alphabet }

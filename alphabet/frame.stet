// What may stand at each end of the drawn part of a text.
import ./alphabet { Alphabet }
import ./kind { Kind }
import ./rules { Roles, no_character }

// Each list has an entry for each kind.
pub data Frame { may_be_first: List<Bool>, may_be_last: List<Bool> }

pub fn Frame.of(alphabet: Alphabet, kinds: [Kind]) -> Frame {
  outside = Roles.of(no_character, alphabet.pairs, [])
  Frame {
    may_be_first: kinds.map(kind => outside.can_precede(kind.roles)),
    may_be_last: kinds.map(kind => kind.roles.can_precede(outside)),
  }
}

// What a drawn text promises, in the tester's terms. It says nothing of kinds, or of how the text
// was drawn.
import ../alphabet/alphabet { Alphabet }
import ./target { Target }

// A text, as the UTF-8 of each of its characters.
pub spec data Reading { characters: List<List<u8>> }

pub spec fn Reading.is_valid(self, text: [u8], alphabet: Alphabet, target: Target) -> Bool {
  @characters.flat_map(character => character) == text
    and every character in @characters { alphabet.supplies(character) }
    and (if target.characters is some(count) { @characters.size == count })
}

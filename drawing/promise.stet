// What a drawn text promises, in the tester's terms. It says nothing of kinds, or of how the text
// was drawn.
import ../alphabet/alphabet { Alphabet }
import ./target { Straddle, Target }

// A text, as the UTF-8 of each of its characters.
pub spec data Reading { characters: List<List<u8>> }

pub spec fn Reading.is_valid(self, text: [u8], alphabet: Alphabet, target: Target) -> Bool {
  @characters.flat_map(character => character) == text
    and every character in @characters { alphabet.supplies(character) }
    and every at in 1..@characters.size {
      not alphabet.forbids(@characters[at - 1], @characters[at])
    }
    and (if target.characters is some(count) { @characters.size == count })
    and (if target.straddle is some(straddle) { @cuts_a_character(straddle) })
}

spec fn Reading.cuts_a_character(self, straddle: Straddle) -> Bool {
  :code_point(cut) | :character(cut) = straddle
  any at, character in @characters {
    start = @characters[..at].sum(earlier => earlier.size)
    start < cut < start + character.size
  }
}

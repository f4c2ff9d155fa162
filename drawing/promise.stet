// What a drawn text promises, in the tester's terms. It says nothing of kinds, or of how the text
// was drawn. The words for a row of characters are defined in alphabet/row.stet.
import ../alphabet/alphabet { Alphabet }
import ../alphabet/fixed { characters_in }
import ../alphabet/row { Row, row_of }
import ./target { Target }

// The whole promise. Every call that gives a text claims this of it.
//
// The text is the prefix, a row of the tester's characters, each one whole, and the suffix. It has
// the counts and the straddle that the target asks for, no forbidden neighbors, and no barred end.
pub spec fn keeps_promise(text: Str, alphabet: Alphabet, target: Target) -> Bool {
  text.starts_with(target.prefix)
    and text.ends_with(target.suffix)
    and has_sizes(text, target)
    and any reading: Reading {
      reading.is_valid(text, alphabet, target)
        and reading.prefix == row_of(characters_in(target.prefix, alphabet))
        and reading.suffix == row_of(characters_in(target.suffix, alphabet))
    }
}

// What a caller can see without splitting the text into characters.
pub spec fn has_sizes(text: Str, target: Target) -> Bool {
  (if target.bytes is some(bytes) { text.size == bytes })
    and (if target.code_units is some(code_units) { text.utf16_size() == code_units })
    and (if target.straddle is some(:code_point(cut)) {
      cut < text.size and not text.is_boundary(cut)
    })
}

// A text, as the characters of its three parts.
pub spec data Reading { prefix: Row, drawn: Row, suffix: Row }

pub spec fn Reading.is_valid(self, text: [u8], alphabet: Alphabet, target: Target) -> Bool {
  whole = @prefix.then(@drawn).then(@suffix)
  whole.text() == text
    and @prefix.text() == target.prefix.bytes
    and @suffix.text() == target.suffix.bytes
    and @prefix.may_be_fixed(alphabet)
    and @suffix.may_be_fixed(alphabet)
    and @drawn.fits_between(@prefix, @suffix, alphabet)
    and has_counts(whole, target)
    and has_straddle(whole, target)
}

pub spec fn has_counts(row: Row, target: Target) -> Bool {
  (if target.bytes is some(bytes) { row.text().size == bytes })
    and (if target.code_units is some(units) { utf16_of_utf8(row.text()).size == units })
    and (if target.characters is some(count) { row.characters.size == count })
}

pub spec fn has_straddle(row: Row, target: Target) -> Bool {
  match target.straddle {
    none => true
    some(:character(cut)) => row.cuts_a_character(cut)
    some(:code_point(cut)) => row.cuts_a_character(cut) and row.cuts_a_code_point(cut)
  }
}

// The rest is for proofs.

internal proof fn reading_gives_sizes(
  reading: Reading,
  text: Text,
  alphabet: Alphabet,
  target: Target,
) {
  require reading.is_valid(text, alphabet, target)
  claim has_sizes(text, target)
}

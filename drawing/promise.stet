// What a drawn text promises, in the tester's terms. It says nothing of kinds, or of how the text
// was drawn.
import ../alphabet/alphabet { Alphabet }
import ../alphabet/row { Row }
import ./target { Target }

// A text, as the characters of its three parts.
pub spec data Reading { prefix: Row, drawn: Row, suffix: Row }

pub spec fn Reading.is_valid(self, text: [u8], alphabet: Alphabet, target: Target) -> Bool {
  whole = @prefix.then(@drawn).then(@suffix)
  whole.text() == text
    and @prefix.text() == target.prefix.bytes
    and @suffix.text() == target.suffix.bytes
    and @prefix.may_be_fixed(alphabet)
    and @suffix.may_be_fixed(alphabet)
    and @drawn.fits_between(@prefix, @suffix, alphabet)
    and has_counts(whole, target)
    and has_straddle(whole, target)
}

pub spec fn has_counts(row: Row, target: Target) -> Bool {
  (if target.bytes is some(bytes) { row.text().size == bytes })
    and (if target.code_units is some(units) { utf16_of_utf8(row.text()).size == units })
    and (if target.characters is some(count) { row.characters.size == count })
}

pub spec fn has_straddle(row: Row, target: Target) -> Bool {
  match target.straddle {
    none => true
    some(:character(cut)) => row.cuts_a_character(cut)
    some(:code_point(cut)) => row.cuts_a_character(cut) and row.cuts_a_code_point(cut)
  }
}

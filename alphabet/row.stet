// The terms in which claims speak of a stretch of text.
import ./alphabet { Alphabet }

// The UTF-8 of each character.
pub spec data Row { characters: List<List<u8>> }

pub spec fn row_of(characters: [Str]) -> Row {
  Row { characters: characters.map(character => character.bytes) }
}

pub spec fn Row.text(self) -> [u8] { @characters.flat_map(character => character) }

pub spec fn Row.then(self, next: Row) -> Row { Row { characters: @characters + next.characters } }

pub spec fn Row.start_of(self, at: Int) -> Int {
  if 0 <= at <= @characters.size { @characters[..at].sum(earlier => earlier.size) } else { 0 }
}

pub spec fn Row.cuts_a_character(self, cut: Int) -> Bool {
  any at, character in @characters { @start_of(at) < cut < @start_of(at) + character.size }
}

// In UTF-8, the bytes from 0x80 to 0xbf are those that don't begin a code point.
pub spec fn Row.cuts_a_code_point(self, cut: Int) -> Bool {
  0 <= cut < @text().size and 0x80 <= @text()[cut] <= 0xbf
}

pub spec fn Row.may_be_fixed(self, alphabet: Alphabet) -> Bool {
  every at in 1..@characters.size {
    not alphabet.has_rule_against(@characters[at - 1], @characters[at])
  }
}

spec fn Row.may_be_drawn(self, alphabet: Alphabet) -> Bool {
  every character in @characters { alphabet.supplies(character) }
    and every at in 1..@characters.size {
      not alphabet.forbids(@characters[at - 1], @characters[at])
    }
    and (if @characters.first() is some(first) { not alphabet.bars_first(first) })
    and (if @characters.last() is some(last) { not alphabet.bars_last(last) })
}

internal spec fn Row.may_join(self, next: Row, alphabet: Alphabet) -> Bool {
  if @characters.last() is some(left) and next.characters.first() is some(right) {
    not alphabet.forbids(left, right)
  }
}

// The row may be drawn between these fixed parts. If it's empty, they meet each other.
pub spec fn Row.fits_between(self, prefix: Row, suffix: Row, alphabet: Alphabet) -> Bool {
  @may_be_drawn(alphabet)
    and prefix.may_join(@then(suffix), alphabet)
    and @may_join(suffix, alphabet)
}

// The rest is for proofs.

proof fn size_of_text(row: Row) {
  claim row.text().size == row.characters.sum(character => character.size)
  decreases row.characters.size

  if row.characters.size > 0 {
    size_of_text(Row { characters: row.characters[..row.characters.size - 1] })
  }
}

pub proof fn character_is_in_text(row: Row, at: Int) {
  spec start = row.start_of(at)
  spec character = row.characters[at]

  require 0 <= at < row.characters.size

  claim 0 <= start and start + character.size <= row.text().size
  claim row.text()[start..start + character.size] == character

  size_of_text(Row { characters: row.characters[..at] })
}

pub proof fn joining_keeps_cuts(left: Row, right: Row, cut: Int) {
  spec both = left.then(right)

  claim both.text() == left.text() + right.text()
  claim if left.cuts_a_character(cut) or right.cuts_a_character(cut - left.text().size) {
    both.cuts_a_character(cut)
  }

  size_of_text(left)

  prove every at in 0..right.characters.size {
    both.start_of(left.characters.size + at) == left.text().size + right.start_of(at)
  }
}

// The size of a stretch of text, in every measure at once.

// `lead` counts the bytes that come before the boundary that a character has to straddle. Making it
// a measure lets the solver treat that boundary as one more target.
pub data Amount { bytes: Int = 0, code_units: Int = 0, characters: Int = 0, lead: Int = 0 }

pub Amount is Ordered

pub fn Amount.plus(self, other: Amount) -> Amount {
  Amount {
    bytes: @bytes + other.bytes,
    code_units: @code_units + other.code_units,
    characters: @characters + other.characters,
    lead: @lead + other.lead,
  }
}

pub fn Amount.minus(self, other: Amount) -> Amount {
  Amount {
    bytes: @bytes - other.bytes,
    code_units: @code_units - other.code_units,
    characters: @characters - other.characters,
    lead: @lead - other.lead,
  }
}

pub fn Amount.halved(self) -> Amount {
  Amount {
    bytes: @bytes / 2,
    code_units: @code_units / 2,
    characters: @characters / 2,
    lead: @lead / 2,
  }
}

pub fn Amount.is_zero(self) -> Bool { self == Amount {} }

pub fn Amount.fits_in(self, room: Amount) -> Bool {
  @bytes <= room.bytes
    and @code_units <= room.code_units
    and @characters <= room.characters
    and @lead <= room.lead
}

pub const parity_count = 16

// Has one bit for each measure, which is set if that measure is odd.
pub fn Amount.parity(self) -> Int {
  (@bytes & 1) + 2 * (@code_units & 1) + 4 * (@characters & 1) + 8 * (@lead & 1)
}

// What a tester asks of a text.
import /solver/amount { Amount }

// Bytes are those of UTF-8, and code units those of UTF-16. A measure that's left out may come to
// anything.
pub data Target { bytes: Size? = none, code_units: Size? = none, characters: Size? = none }

internal fn Target.has_size(self) -> Bool {
  @bytes is not none or @code_units is not none or @characters is not none
}

// What the costs of a text's characters have to add up to.
internal fn Target.budget(self) -> Amount {
  Amount { bytes: @bytes else 0, code_units: @code_units else 0, characters: @characters else 0 }
}

// A character costs nothing in a measure that has no target.
internal fn Target.cost(self, size: Amount) -> Amount {
  Amount {
    bytes: if @bytes is none { 0 } else { size.bytes },
    code_units: if @code_units is none { 0 } else { size.code_units },
    characters: if @characters is none { 0 } else { size.characters },
  }
}

// What a tester asks of a text.
import ../solver/amount { Amount }

// Bytes are those of UTF-8, and code units those of UTF-16. A measure that's left out may come to
// anything.
//
// The text is the prefix, then the drawn characters, then the suffix. The counts and the boundary
// are those of the whole text.
pub data Target {
  bytes: Size? = none,
  code_units: Size? = none,
  characters: Size? = none,
  straddle: Straddle? = none,
  prefix: Text = "",
  suffix: Text = "",
}

// Asks that cutting the text after this many bytes would cut something in two. With `code_point`,
// both halves are then invalid UTF-8. With `character`, the cut may also fall between two code
// points of a cluster.
pub type Straddle = code_point(Size) | character(Size)

internal fn Straddle.boundary(self) -> Size {
  match self {
    :code_point(boundary) | :character(boundary) => boundary
  }
}

internal fn Straddle.moved_to(self, boundary: Size) -> Straddle {
  match self {
    :code_point(_) => :code_point(boundary)
    :character(_) => :character(boundary)
  }
}

internal fn Target.has_size(self) -> Bool {
  @bytes is not none or @code_units is not none or @characters is not none
}

// What the costs of a text's characters have to add up to.
internal fn Target.budget(self) -> Amount {
  Amount {
    bytes: @bytes else 0,
    code_units: @code_units else 0,
    characters: @characters else 0,
    lead: @straddle?.boundary() else 0,
  }
}

// A character costs nothing in a measure that has no target. `lead` of its bytes come before the
// boundary.
internal fn Target.cost(self, size: Amount, lead: Int) -> Amount {
  Amount {
    bytes: if @bytes is none { 0 } else { size.bytes },
    code_units: if @code_units is none { 0 } else { size.code_units },
    characters: if @characters is none { 0 } else { 1 },
    lead,
  }
}

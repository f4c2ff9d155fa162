// What a target leaves for the drawn part, once its prefix and suffix have been counted.
import ./target { Straddle, Target }

// `target` has no fixed parts, and its boundary is counted from the first drawn byte.
internal data Remainder { target: Target }

// `prefix` and `suffix` are the characters of the fixed parts. Returns none if those are too large
// already, or if the boundary is in the prefix and doesn't cut it.
internal fn Remainder.of(whole: Target, prefix: [Str], suffix: [Str]) -> Remainder? {
  var target = Target {}
  if whole.bytes is some(bytes) {
    target.bytes = try Size.of(bytes - whole.prefix.size - whole.suffix.size)
  }

  if whole.code_units is some(code_units) {
    target.code_units =
      try Size.of(code_units - whole.prefix.utf16_size() - whole.suffix.utf16_size())
  }

  if whole.characters is some(characters) {
    target.characters = try Size.of(characters - prefix.size - suffix.size)
  }

  straddle = whole.straddle else return Remainder { target }
  if cuts_in(prefix, straddle).has(straddle.boundary()) { return Remainder { target } }

  boundary = try Size.of(straddle.boundary() - whole.prefix.size)
  if target.bytes is some(bytes) and cuts_in(suffix, straddle).has(boundary - bytes) {
    return Remainder { target }
  }

  target.straddle = straddle.moved_to(boundary)
  Remainder { target }
}

// The offsets in a fixed part at which this kind of straddle could have its boundary.
fn cuts_in(characters: [Str], straddle: Straddle) -> List<Int> {
  var cuts = List<Int>(), start = 0
  for character in characters {
    for lead in 1..character.size {
      if straddle is :character(_) or not character.is_boundary(lead) { cuts.push(start + lead) }
    }

    start += character.size
  }

  cuts
}

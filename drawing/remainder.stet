// What a target leaves for the drawn part, once its prefix and suffix have been counted.
import ./target { Straddle, Target }

// `target` has no fixed parts, and its boundary is counted from the first drawn byte. If it has no
// count of bytes, the drawn part may have one of `sizes` in place of the straddle, since the suffix
// is then across the boundary.
internal data Remainder { target: Target, sizes: List<Size> = [] }

// `prefix` and `suffix` are the characters of the fixed parts. Returns none if those are too large
// already, or if the boundary is in the prefix and doesn't cut it.
internal fn Remainder.of(whole: Target, prefix: [Str], suffix: [Str]) -> Remainder? {
  var target = Target {}
  if whole.bytes is some(bytes) {
    target.bytes = try Size.of(bytes - whole.prefix.size - whole.suffix.size)
  }

  if whole.code_units is some(code_units) {
    target.code_units =
      try Size.of(code_units - whole.prefix.utf16_size() - whole.suffix.utf16_size())
  }

  if whole.characters is some(characters) {
    target.characters = try Size.of(characters - prefix.size - suffix.size)
  }

  straddle = whole.straddle else return Remainder { target }
  if cuts_in(prefix, straddle).has(straddle.boundary()) { return Remainder { target } }

  boundary = try Size.of(straddle.boundary() - whole.prefix.size)
  sizes = cuts_in(suffix, straddle).filter_map(cut => Size.of(boundary - cut))
  if target.bytes is some(bytes) and sizes.has(bytes) { return Remainder { target } }

  target.straddle = straddle.moved_to(boundary)
  Remainder { target, sizes: if target.bytes is none { sizes } else { [] } }
}

// The target for a drawn part that has one of `sizes`.
internal fn Remainder.sized(self, size: Size) -> Target {
  Target { ..@target, bytes: size, straddle: none }
}

// The offsets in a fixed part at which this kind of straddle could have its boundary.
fn cuts_in(characters: [Str], straddle: Straddle) -> List<Int> {
  var cuts = List<Int>(), start = 0
  for character in characters {
    for lead in 1..character.size {
      if straddle is :character(_) or not character.is_boundary(lead) { cuts.push(start + lead) }
    }

    start += character.size
  }

  cuts
}

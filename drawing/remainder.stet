// What a target leaves for the drawn part, once its prefix and suffix have been counted.
import ../alphabet/row { Row, row_of }
import ./promise { has_counts, has_straddle }
import ./target { Straddle, Target }

// `target` has no fixed parts, and its boundary is counted from the first drawn byte. If it has no
// count of bytes, the drawn part may have one of `sizes` in place of the straddle, since the suffix
// is then across the boundary.
internal data Remainder { target: Target, sizes: List<Size> = [] }

// `prefix` and `suffix` are the characters of the fixed parts. Returns none if those are too large
// already, or if the boundary is in the prefix and doesn't cut it.
internal fn Remainder.of(whole: Target, prefix: [Str], suffix: [Str]) -> Remainder? {
  proved require row_of(prefix).text() == whole.prefix.bytes,
    row_of(suffix).text() == whole.suffix.bytes
  claim if result is some(remainder) { remainder.completes(whole, row_of(prefix), row_of(suffix)) }

  var target = Target {}
  if whole.bytes is some(bytes) {
    target.bytes = try Size.of(bytes - whole.prefix.size - whole.suffix.size)
  }

  if whole.code_units is some(code_units) {
    target.code_units =
      try Size.of(code_units - whole.prefix.utf16_size() - whole.suffix.utf16_size())
  }

  if whole.characters is some(characters) {
    target.characters = try Size.of(characters - prefix.size - suffix.size)
  }

  straddle = whole.straddle else return Remainder { target }
  if cuts_in(prefix, straddle).has(straddle.boundary()) { return Remainder { target } }

  boundary = try Size.of(straddle.boundary() - whole.prefix.size)
  sizes = cuts_in(suffix, straddle).filter_map(cut => Size.of(boundary - cut))
  if target.bytes is some(bytes) and sizes.has(bytes) { return Remainder { target } }

  target.straddle = straddle.moved_to(boundary)
  Remainder { target, sizes: if target.bytes is none { sizes } else { [] } }
}

// The target for a drawn part that has one of `sizes`.
internal fn Remainder.sized(self, size: Size) -> Target {
  Target { ..@target, bytes: size, straddle: none }
}

// The offsets in a fixed part at which this kind of straddle could have its boundary.
internal fn cuts_in(characters: [Str], straddle: Straddle) -> List<Int> {
  claim every cut in result { is_cut(row_of(characters), straddle, cut) }

  var cuts = List<Int>(), start = 0
  for at, character in characters {
    invariant start == row_of(characters).start_of(at)
    invariant every cut in cuts { is_cut(row_of(characters), straddle, cut) }

    proof row.character_is_in_text(row_of(characters), at)
    for lead in 1..character.size {
      if straddle is :character(_) or not character.is_boundary(lead) { cuts.push(start + lead) }
    }

    start += character.size
  }

  cuts
}

// The rest is for proofs.

internal spec fn Remainder.completes(self, whole: Target, prefix: Row, suffix: Row) -> Bool {
  completes(@target, whole, prefix, suffix)
    and every size in @sizes { completes(@sized(size), whole, prefix, suffix) }
}

// A drawn part that meets `part` makes a text that meets `whole`, as `parts_add_up` shows.
internal spec fn completes(part: Target, whole: Target, prefix: Row, suffix: Row) -> Bool {
  (if whole.bytes is some(all) {
    part.bytes is some(own) and all == whole.prefix.size + own + whole.suffix.size
  })
    and (if whole.code_units is some(all) {
      part.code_units is some(own)
        and all == whole.prefix.utf16_size() + own + whole.suffix.utf16_size()
    })
    and (if whole.characters is some(all) {
      part.characters is some(own) and all == prefix.characters.size + own + suffix.characters.size
    })
    and (if whole.straddle is some(straddle) {
      cut = straddle.boundary() - whole.prefix.size
      is_cut(prefix, straddle, straddle.boundary())
        or (part.straddle is some(own)
          and own.boundary() == cut
          and (own is :character(_)) == (straddle is :character(_)))
        or (part.bytes is some(size) and is_cut(suffix, straddle, cut - size))
    })
}

spec fn is_cut(fixed: Row, straddle: Straddle, cut: Int) -> Bool {
  fixed.cuts_a_character(cut) and (straddle is :character(_) or fixed.cuts_a_code_point(cut))
}

internal proof fn parts_add_up(part: Target, whole: Target, prefix: Row, drawn: Row, suffix: Row) {
  spec all = prefix.then(drawn).then(suffix)

  require prefix.text() == whole.prefix.bytes,
    suffix.text() == whole.suffix.bytes,
    is_utf8(drawn.text())
  require completes(part, whole, prefix, suffix), has_counts(drawn, part), has_straddle(drawn, part)

  claim all.text() == whole.prefix.bytes + drawn.text() + whole.suffix.bytes
  claim has_counts(all, whole) and has_straddle(all, whole)

  cut = whole.straddle?.boundary() else 0
  row.joining_keeps_cuts(prefix, drawn, cut)
  row.joining_keeps_cuts(prefix.then(drawn), suffix, cut)
  utf16_join(prefix.text(), drawn.text())
  utf16_join(prefix.text() + drawn.text(), suffix.text())
}

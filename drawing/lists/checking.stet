// Checks a row that a stock proposes, so that the proofs needn't follow its walk through the tree.
import ../../alphabet/frame { Frame, kinds_speak_for_row }
import ../../alphabet/row { Row, row_of }
import ../course { Course }
import ../remainder { cuts_in }

// A character, and where the frame is said to have it.
internal data Proposed { character: Text, kind: Int, member: Int }

// Returns none if the row doesn't meet the course.
internal fn checked_text(course: Course, proposed: [Proposed]) -> Text? {
  claim if result is some(text) {
    any row: Row { row.text() == text.bytes and course.is_met_by(row) }
  }

  (frame, target) = (course.frame, course.target)
  kinds = proposed.map(each => each.kind)
  characters: List<Str> = proposed.map(each => each.character[..])
  if not proposed.all(each => each.is_in(frame)) or not fits(frame, kinds) { return none }
  proof kinds_speak_for_row(frame, kinds, row_of(characters))

  text = joined(characters)
  if target.bytes is some(bytes) and text.size != bytes { return none }
  if target.code_units is some(code_units) and text.utf16_size() != code_units { return none }
  if target.characters is some(count) and characters.size != count { return none }
  if target.straddle is some(straddle)
      and not cuts_in(characters, straddle).has(straddle.boundary()) {
    return none
  }

  text
}

fn Proposed.is_in(self, frame: Frame) -> Bool {
  frame.kinds.get(@kind) is some(kind) and kind.has_at(@member, @character)
}

fn fits(frame: Frame, kinds: [Int]) -> Bool {
  if kinds.is_empty() { return frame.may_be_empty }
  for at in 1..kinds.size {
    if not frame.kinds[kinds[at - 1]].can_precede(frame.kinds[kinds[at]]) { return false }
  }

  frame.may_be_first[kinds[0]] and frame.may_be_last[kinds[kinds.size - 1]]
}

fn joined(characters: [Str]) -> Text {
  claim result.bytes == row_of(characters).text()

  var text = ""
  for at, character in characters {
    // With `join` in place of this loop, a caller's release doesn't find the proof.
    invariant text.bytes == row_of(characters[..at]).text()

    text.add(character)
  }

  text
}

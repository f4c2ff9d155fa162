// Works out which mixtures can finish on a target, and draws among them. ARCHITECTURE.md says how a
// plan's parts fit together.
import random { Rng }
import ../alphabet/alphabet { Alphabet }
import ../alphabet/fixed { characters_in }
import ../alphabet/frame { Frame }
import ../alphabet/row { Row, row_of }
import ../solver/joint { Memo }
import ./course { Course }
import ./crossing { Crossing }
import ./filler { Filler }
import ./promise { Reading, has_sizes, keeps_promise, reading_gives_sizes }
import ./remainder { Remainder, completes, parts_add_up }
import ./target { Target }

pub type Refusal = impossible | no_size

pub Refusal is Shown {
  fn text(self) -> Text {
    match self {
      :impossible => "no mixture of these characters can meet the target"
      :no_size => "a target needs a count of bytes, code units or characters"
    }
  }
}

// A plan only exists for a target that can be met, so drawing from one can't fail.
pub type Plan { target: Target, middle: Middle }
  claim @middle.frame().prefix.text() == @target.prefix.bytes
  claim @middle.frame().suffix.text() == @target.suffix.bytes
  claim @middle.frame().prefix == row_of(characters_in(@target.prefix, @drawn_from()))
  claim @middle.frame().suffix == row_of(characters_in(@target.suffix, @drawn_from()))
  claim @middle.completes(@target)

// How the characters between the fixed parts are drawn.
type Middle = filler(Filler) | crossing(Crossing)

pub fn Plan.new(alphabet: Alphabet, target: Target) -> Plan fails Refusal {
  claim if succeeds {
    result.target() == target and identical(result.drawn_from(), alphabet)
  }

  claim (fails :no_size)
    == (target.bytes is none and target.code_units is none and target.characters is none)

  if not target.has_size() { fail :no_size }
  (prefix, suffix) =
    (characters_in(target.prefix, alphabet), characters_in(target.suffix, alphabet))
  remainder = Remainder.of(target, prefix, suffix) else fail :impossible
  frame = Frozen.of(Frame.of(alphabet, prefix, suffix) else fail :impossible)
  if Crossing.of(frame, remainder) is some(crossing) {
    return Plan { target, middle: :crossing(crossing) }
  }

  filler = Filler.of(Course { frame, target: remainder.target }) else fail :impossible
  Plan { target, middle: :filler(filler) }
}

pub fn Plan.target(self) -> Target { @target }

pub spec fn Plan.drawn_from(self) -> Alphabet { @middle.frame().alphabet }

pub fn Plan.draw(self, edit rng: Rng) -> Text {
  claim @is_met_by(result)

  var memo = Memo.new()
  @draw_with(edit memo, edit rng)
}

// Draws that share a memo give the same texts, sooner.
//
// A memo is for one joint, and only a filler whose target has a straddle has a joint. A plan has at
// most one of those, so one memo may serve all of its fillers. It mustn't go to another plan.
internal fn Plan.draw_with(self, edit memo: Memo, edit rng: Rng) -> Text {
  claim @is_met_by(result)

  filler = @choose(edit rng, _ => true)
  @whole_text(filler.course, filler.draw(edit memo, edit rng))
}

// Picks the filler for one text. The target of one of `fillers` has to be open.
internal fn Plan.choose(self, edit rng: Rng, is_open: fn(Target) -> Bool) -> Filler {
  claim @is_completed_by(result.course)

  match @middle {
    :filler(filler) => filler
    :crossing(crossing) => crossing.choose(edit rng, is_open)
  }
}

// Each text's drawn part comes from just one of these. No two of their targets have the same
// `bytes`.
internal fn Plan.fillers(self) -> List<Filler> {
  match @middle {
    :filler(filler) => [filler]
    :crossing(crossing) => crossing.fillers()
  }
}

// Puts the fixed parts around a drawn one.
internal fn Plan.whole_text(self, course: Course, middle: Str) -> Text {
  spec frame = course.frame

  proved require @is_completed_by(course)
  proved require any row: Row { row.text() == middle.bytes and course.is_met_by(row) }
  claim @is_met_by(result)

  target = @target
  text = target.prefix + middle + target.suffix
  prove every drawn: Row {
    if drawn.text() == middle.bytes and course.is_met_by(drawn) {
      Reading { prefix: frame.prefix, drawn, suffix: frame.suffix }.is_valid(
        text, frame.alphabet, target,
      )
    }
  } by {
    parts_add_up(course.target, target, frame.prefix, drawn, frame.suffix)
  }

  // Without these steps the search is long, and a caller's release may not finish it.
  prove text.starts_with(target.prefix) and text.ends_with(target.suffix)
  prove every reading: Reading {
    if reading.is_valid(text, frame.alphabet, target) { has_sizes(text, target) }
  } by {
    // The counts and the straddle of a row are those of its text.
    reading_gives_sizes(reading, text, frame.alphabet, target)
  }

  text
}

// The rest is for proofs.

pub spec fn Plan.is_met_by(self, text: Str) -> Bool { keeps_promise(text, @drawn_from(), @target) }

internal spec fn Plan.is_completed_by(self, course: Course) -> Bool {
  identical(course.frame, @middle.frame())
    and completes(course.target, @target, course.frame.prefix, course.frame.suffix)
}

spec fn Middle.frame(self) -> Frame {
  match self {
    :filler(filler) => filler.course.frame
    :crossing(crossing) => crossing.trial.course.frame
  }
}

spec fn Middle.completes(self, target: Target) -> Bool {
  (prefix, suffix) = (@frame().prefix, @frame().suffix)
  match self {
    :filler(filler) => completes(filler.course.target, target, prefix, suffix)
    :crossing(crossing) => crossing.remainder.completes(target, prefix, suffix)
  }
}

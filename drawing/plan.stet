// Works out which mixtures can finish on a target, and draws among them.
import random { Rng }
import ../alphabet/alphabet { Alphabet }
import ../alphabet/fixed { characters_in }
import ../alphabet/frame { Frame }
import ./course { Course }
import ./crossing { Crossing }
import ./filler { Filler }
import ./promise { Reading }
import ./remainder { Remainder }
import ./target { Target }

pub type Refusal = impossible | no_size

pub Refusal is Shown {
  fn text(self) -> Text {
    match self {
      :impossible => "no mixture of these characters can meet the target"
      :no_size => "a target needs a count of bytes, code units or characters"
    }
  }
}

// A plan only exists for a target that can be met, so drawing from one can't fail.
// Only claims read `alphabet`.
pub type Plan { target: Target, middle: Middle, alphabet: ProofOnly<Alphabet> }

// How the characters between the fixed parts are drawn.
type Middle = filler(Filler) | crossing(Crossing)

pub fn Plan.new(alphabet: Alphabet, target: Target) -> Plan fails Refusal {
  claim if succeeds {
    result.target() == target and identical(result.drawn_from(), alphabet)
  }

  claim (fails :no_size)
    == (target.bytes is none and target.code_units is none and target.characters is none)

  if not target.has_size() { fail :no_size }
  (prefix, suffix) =
    (characters_in(target.prefix, alphabet), characters_in(target.suffix, alphabet))
  remainder = Remainder.of(target, prefix, suffix) else fail :impossible
  frame = Frame.of(alphabet, prefix, suffix) else fail :impossible
  if Crossing.of(frame, remainder) is some(crossing) {
    return Plan { target, middle: :crossing(crossing), alphabet: proof_only(alphabet) }
  }

  filler = Filler.of(Course { frame, target: remainder.target }) else fail :impossible
  Plan { target, middle: :filler(filler), alphabet: proof_only(alphabet) }
}

pub fn Plan.target(self) -> Target { @target }

pub spec fn Plan.drawn_from(self) -> Alphabet { @alphabet }

pub fn Plan.draw(self, edit rng: Rng) -> Text {
  claim if @target().bytes is some(bytes) { result.size == bytes }
  claim if @target().code_units is some(code_units) { result.utf16_size() == code_units }
  claim if @target().straddle is some(:code_point(cut)) {
    cut < result.size and not result.is_boundary(cut)
  }

  claim any reading: Reading { reading.is_valid(result, @drawn_from(), @target()) }

  drawn = match @middle {
    :filler(filler) => filler.draw(edit rng)
    :crossing(crossing) => crossing.draw(edit rng)
  }

  @target.prefix + drawn + @target.suffix
}

// Draws random text that has exact counts of bytes, UTF-16 code units and characters all at once,
// for testing length limits.
//
//     alphabet = Alphabet.new([(:range('a', 'z'), 5), (:range('😀', '🙏'), 1), (:cluster("👍🏽"), 1)])
//     var rng = random.new(1)
//     text = exacttext.draw(alphabet, Target { bytes: 64, characters: 20 }, edit rng)

pub module

import random { Rng }
import ./alphabet/alphabet as alphabets
import ./alphabet/characters
import ./alphabet/rules
import ./drawing/lists/distinct
import ./drawing/plan
import ./drawing/promise { keeps_promise }
import ./drawing/target as targets

// `:range(first, last)` or `:cluster(text)`.
pub type Characters = characters.Characters

// `:never_touch(a, b)`, `:never_before(a, b)`, `:never_first(a)` or `:never_last(a)`, where a and b
// are Characters.
pub type Rule = rules.Rule

// What to draw from. Make one with `Alphabet.new`, and use it for any number of targets.
pub type Alphabet = alphabets.Alphabet
pub type InvalidAlphabet = alphabets.InvalidAlphabet

// One or more of `bytes`, `code_units` and `characters`, and perhaps a `straddle`, a `prefix` and a
// `suffix`.
pub type Target = targets.Target

// `:code_point(boundary)` or `:character(boundary)`.
pub type Straddle = targets.Straddle

// For many texts of one size, call `Plan.new(alphabet, target)` once, and then `draw(edit rng)`.
pub type Plan = plan.Plan
pub type Refusal = plan.Refusal

// Says that a list can't be as long as was asked, since only `available` texts meet its target.
pub type TooFewTexts = distinct.TooFewTexts

// Draws one text that meets the target, or fails with `:impossible` if there is none.
// drawing/promise.stet has every clause of what the text promises.
pub fn draw(alphabet: Alphabet, target: Target, edit rng: Rng) -> Text fails Refusal {
  claim if succeeds { keeps_promise(result, alphabet, target) }
  claim if fails { identical(rng, old rng) }
  claim (fails :no_size)
    == (target.bytes is none and target.code_units is none and target.characters is none)

  Plan.new(alphabet, target).draw(edit rng)
}

// Draws `count` texts that meet the target, and no two of them have the same bytes. It refuses a
// target as `draw` does, and fails with `TooFewTexts` if there aren't that many.
pub fn draw_distinct(alphabet: Alphabet, target: Target, count: Size, edit rng: Rng) -> List<Text>
    fails Refusal | TooFewTexts {
  claim if succeeds { result.size == count }
  claim if succeeds {
    every j in 0..result.size {
      every i in 0..j { result[i].bytes != result[j].bytes }
    }
  }

  claim if succeeds {
    every text in result { keeps_promise(text, alphabet, target) }
  }

  claim if fails { identical(rng, old rng) }
  claim (fails :no_size)
    == (target.bytes is none and target.code_units is none and target.characters is none)

  distinct.draw(Plan.new(alphabet, target), count, edit rng)
}

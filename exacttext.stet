// Draws random text that has exact counts of bytes, UTF-16 code units and characters all at once,
// for testing length limits.
//
//     alphabet = Alphabet.new([(:range('a', 'z'), 5), (:range('😀', '🙏'), 1), (:cluster("👍🏽"), 1)])
//     var rng = random.new(1)
//     text = exacttext.draw(alphabet, Target { bytes: 64, characters: 20 }, edit rng)

pub module

import random { Rng }
import ./alphabet/alphabet as alphabets
import ./alphabet/characters
import ./alphabet/fixed { characters_in }
import ./alphabet/row { row_of }
import ./alphabet/rules
import ./drawing/distinct
import ./drawing/plan
import ./drawing/promise { Reading }
import ./drawing/target as targets

// `:range(first, last)` or `:cluster(text)`.
pub type Characters = characters.Characters

// `:never_touch(a, b)`, `:never_before(a, b)`, `:never_first(a)` or `:never_last(a)`, where a and b
// are Characters.
pub type Rule = rules.Rule

// What to draw from. Make one with `Alphabet.new`, and use it for any number of targets.
pub type Alphabet = alphabets.Alphabet
pub type InvalidAlphabet = alphabets.InvalidAlphabet

// One or more of `bytes`, `code_units` and `characters`, and perhaps a `straddle`, a `prefix` and a
// `suffix`.
pub type Target = targets.Target

// `:code_point(boundary)` or `:character(boundary)`.
pub type Straddle = targets.Straddle

// For many texts of one size, call `Plan.new(alphabet, target)` once, and then `draw(edit rng)`.
pub type Plan = plan.Plan
pub type Refusal = plan.Refusal

// Says that a list can't be as long as was asked, since only `available` texts meet its target.
pub type TooFewTexts = distinct.TooFewTexts

// Draws one text that meets the target, or fails with `:impossible` if there is none.
pub fn draw(alphabet: Alphabet, target: Target, edit rng: Rng) -> Text fails Refusal {
  claim if succeeds {
    result.starts_with(target.prefix) and result.ends_with(target.suffix)
  }

  claim if succeeds and target.bytes is some(bytes) { result.size == bytes }
  claim if succeeds and target.code_units is some(code_units) { result.utf16_size() == code_units }
  claim if succeeds and target.straddle is some(:code_point(cut)) {
    cut < result.size and not result.is_boundary(cut)
  }

  // It's the prefix, a row of the tester's characters, each one whole, and the suffix. It has the
  // count and the straddle that the target asks for, no forbidden neighbors, and no barred end.
  claim if succeeds {
    any reading: Reading {
      reading.is_valid(result, alphabet, target)
        and reading.prefix == row_of(characters_in(target.prefix, alphabet))
        and reading.suffix == row_of(characters_in(target.suffix, alphabet))
    }
  }

  claim if fails { identical(rng, old rng) }
  claim (fails :no_size)
    == (target.bytes is none and target.code_units is none and target.characters is none)

  Plan.new(alphabet, target).draw(edit rng)
}

// Draws `count` texts that meet the target, and no two of them have the same bytes. It refuses a
// target as `draw` does, and fails with `TooFewTexts` if there aren't that many.
pub fn draw_distinct(alphabet: Alphabet, target: Target, count: Size, edit rng: Rng) -> List<Text>
    fails Refusal | TooFewTexts {
  claim if succeeds { result.size == count }
  claim if succeeds {
    every j in 0..result.size {
      every i in 0..j { result[i].bytes != result[j].bytes }
    }
  }

  // Each text has all that `draw` claims of one.
  claim if succeeds {
    every text in result {
      text.starts_with(target.prefix)
        and text.ends_with(target.suffix)
        and (if target.bytes is some(bytes) { text.size == bytes })
        and (if target.code_units is some(code_units) { text.utf16_size() == code_units })
        and (if target.straddle is some(:code_point(cut)) {
          cut < text.size and not text.is_boundary(cut)
        })
    }
  }

  claim if succeeds {
    every text in result {
      any reading: Reading {
        reading.is_valid(text, alphabet, target)
          and reading.prefix == row_of(characters_in(target.prefix, alphabet))
          and reading.suffix == row_of(characters_in(target.suffix, alphabet))
      }
    }
  }

  claim if fails { identical(rng, old rng) }
  claim (fails :no_size)
    == (target.bytes is none and target.code_units is none and target.characters is none)

  distinct.draw(Plan.new(alphabet, target), count, edit rng)
}

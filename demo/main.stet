// A program that uses the package. It tests a form that promises to take 20 characters, and keeps
// them in a column of 48 bytes.
import exacttext { Alphabet, Plan, Target }
import random

// The code under test cuts a name to fit, wherever that falls.
fn store(name: Str) -> [u8] { name.bytes.first_items(48) }

fn main() {
  space = exacttext.Characters.cluster(" ")
  alphabet = Alphabet.new(
    [
      (:range('a', 'z'), 10),
      (:range('а', 'я'), 4),
      (:range('一', '龥'), 3),
      (:range('😀', '🙏'), 2),
      (:cluster("👍🏽"), 1),
      (space, 3),
    ],
    forbidden: [:never_touch(space, space)],
  )

  var rng = random.new(1)
  plan = Plan.new(alphabet, Target { bytes: 50, characters: 20, straddle: :code_point(48) })
  for _ in 0..3 {
    name = plan.draw(edit rng)
    verdict = if store(name).utf8() is none { "is corrupted" } else { "survives" }
    Console.print("[{name}] {verdict}")
  }

  _ = exacttext.draw(alphabet, Target { bytes: 19, characters: 20 }, edit rng) catch e {
    Console.print("20 characters in 19 bytes: {e}")
  }
}

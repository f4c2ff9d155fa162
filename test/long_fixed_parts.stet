// Draws a million characters between long fixed parts. With no count of bytes, the boundary could
// be at any of 50,000 places in the suffix, and only one of them can be reached.
import exacttext { Alphabet, Characters, Target }
import random
import ./support/checks { check }
import ./support/timed

fn main() {
  space = Characters.cluster(" ")
  alphabet =
    Alphabet.new([(:range('a', 'z'), 3), (space, 1)], [:never_first(space), :never_last(space)])
  fixed = "я".repeat(50_000)
  target = Target {
    characters: 1_000_000,
    straddle: :code_point(1_050_001),
    prefix: fixed,
    suffix: fixed,
  }

  var rng = random.new(1)
  text = timed.run("long fixed parts", 10s, () => exacttext.draw(alphabet, target, edit rng))
  drawn = text.trim_prefix(fixed).trim_suffix(fixed)
  check("sizes", (text.size, drawn.size) == (1_100_000, 900_000))
  check("ends", drawn.trim() == drawn)
  check("straddle", not text.is_boundary(1_050_001))
}

// Draws a million characters between long fixed parts. With no count of bytes, the boundary could
// be at any of 50,000 places in the suffix, and only one of them can be reached.
import exacttext { Alphabet, Characters, Target }
import random

data Missed { bytes: Int }
data TooSlow { seconds: Int }

fn main() {
  space = Characters.cluster(" ")
  alphabet =
    Alphabet.new([(:range('a', 'z'), 3), (space, 1)], [:never_first(space), :never_last(space)])
  fixed = "я".repeat(50_000)
  target = Target {
    characters: 1_000_000,
    straddle: :code_point(1_050_001),
    prefix: fixed,
    suffix: fixed,
  }

  var rng = random.new(1)
  start = Clock.monotonic()
  text = exacttext.draw(alphabet, target, edit rng)
  taken = Clock.monotonic() - start
  if taken > 10s { fail TooSlow { seconds: taken.seconds() } }

  drawn = text.trim_prefix(fixed).trim_suffix(fixed)
  if (text.size, drawn.size) != (1_100_000, 900_000)
      or drawn.trim() != drawn
      or text.is_boundary(1_050_001) {
    fail Missed { bytes: text.size }
  }
}

// Draws a long text whose target soon leaves no room for the smaller characters, under rules that
// keep the solver from ruling them out for good. It takes a second, and would take minutes if
// the solver were asked about them at every step.
import exacttext { Alphabet, Characters, Target }
import random
import ./support/samples
import ./support/timed

fn main() {
  (latin, cyrillic) = (Characters.range('a', 'z'), Characters.range('а', 'я'))
  (han, pictures) = (Characters.range('一', '龥'), Characters.range('\u{1f300}', '\u{1faff}'))
  var sources = [latin, cyrillic, han, pictures].map(range => (range, Size(5)))
  for cluster in samples.emoji.words() { sources.push((:cluster(cluster), 1)) }
  alphabet = Alphabet.new(sources, [:never_touch(pictures, han), :never_touch(pictures, latin)])

  target = Target {
    bytes: 15_000_000,
    code_units: 7_000_000,
    characters: 1_000_000,
    straddle: :code_point(14_000_000),
  }

  var rng = random.new(1)
  _ = timed.run("tight rules", 60s, () => exacttext.draw(alphabet, target, edit rng))
}

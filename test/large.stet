// Draws texts of the sizes that real limits have, from all of Unicode and emoji of many sizes.
import exacttext { Alphabet, Characters, Target }
import random
import unicode
import ./support/checks { check }
import ./support/samples

fn main() {
  var sources: List<(Characters, Size)> = [
    (:range('\u{0}', '\u{7f}'), 20),
    (:range('\u{0}', '\u{11ff}'), 40),
    (:range('\u{0}', '\u{10ffff}'), 20),
  ]

  for cluster in samples.emoji.words() { sources.push((:cluster(cluster), 1)) }
  alphabet = Alphabet.new(sources, [:never_touch(:cluster(" "), :cluster(" "))])

  var rng = random.new(1)
  for bytes in [255, 65_535, 16_777_215] {
    (code_units, characters, boundary) = (bytes / 2, bytes / 4, bytes / 3)
    target = Target { bytes, code_units, characters, straddle: :code_point(boundary) }
    text = exacttext.draw(alphabet, target, edit rng)
    sizes = (text.size, text.utf16_size(), unicode.grapheme_count(text))
    check("sizes of {bytes} bytes", sizes == (bytes, code_units, characters))
    check("straddle of {bytes} bytes", not text.is_boundary(boundary))
    check("spaces in {bytes} bytes", not text.contains("  "))
  }
}

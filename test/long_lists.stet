// Draws long lists, including those that a plan alone would never finish.
import exacttext { Alphabet, Target }
import ./support/checks
import ./support/timed

fn main() {
  _ = timed.list("letters and spaces", 10s, 100_000, Target { characters: 20 }, () => {
    Alphabet.new([(:range('a', 'z'), 3), (:cluster(" "), 1)])
  })

  two_scripts = Alphabet.new([(:range('一', '龥'), 1), (:range('a', 'z'), 1)])
  _ = checks.list("every text that there is", 38_478, Target { bytes: 3 }, two_scripts)

  lopsided = Alphabet.new([(:range('b', 'z'), 1), (:cluster("a"), 1_000_000_000_000)])
  _ = checks.list("many lopsided texts", 100_000, Target { characters: 20 }, lopsided)
  _ = checks.list("long lopsided texts", 3, Target { characters: 200_000 }, lopsided)

  one_letter = Alphabet.new([(:cluster("я"), 1)])
  checks.one_too_many("one long text", 1, Target { characters: 1_000_000 }, one_letter)
}

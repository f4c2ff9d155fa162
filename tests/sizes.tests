import exacttext { Alphabet, Plan, Target }
import random
import unicode

const family = "👨‍👩‍👧‍👦"

fn mixed() -> Alphabet {
  Alphabet.new([
    (:range('a', 'z'), 10),
    (:range('а', 'я'), 4),
    (:range('一', '龥'), 3),
    (:range('😀', '🙏'), 2),
    (:cluster(family), 1),
  ])
}

test "all three targets are met at once" (seed: Int) {
  var rng = random.new(seed)
  text = exacttext.draw(mixed(), Target { bytes: 255, code_units: 140, characters: 100 }, edit rng)
  expect (text.size, text.utf16_size(), unicode.grapheme_count(text)) == (255, 140, 100)
  expect unicode.graphemes(text)
    .all(character => character.char_count() == 1 or character == family)
}

test "a target of 0 gives the empty text, even from an empty alphabet" {
  var rng = random.new(1)
  expect exacttext.draw(each(mixed(), Alphabet.new([])), Target { bytes: 0 }, edit rng) == ""
  expect exacttext.draw(Alphabet.new([]), Target { bytes: 1 }, edit rng) fails :impossible
}

test "an impossible target uses no randomness" {
  target = each(
    Target { bytes: 9, characters: 10 },
    Target { bytes: 31, code_units: 10 },
    Target { bytes: 24, characters: 5 },
    Target { bytes: 1, characters: 0 },
  )

  var rng = random.new(1), untouched = random.new(1)
  expect exacttext.draw(mixed(), target, edit rng) fails :impossible
  expect rng.next() == untouched.next()
}

expect Plan.new(mixed(), Target {}) fails :no_size

test "the largest targets are decided" {
  n = 1 << 56
  alphabet = Alphabet.new([(:range('一', '龥'), 1), (:cluster("❤️"), 1)])
  expect Plan.new(alphabet, Target { bytes: n, characters: n / 4 }) fails :impossible
  _ = Plan.new(alphabet, Target { bytes: n - 1, characters: n / 4 })
}

test "characters follow their weights when the target leaves room" {
  alphabet = Alphabet.new([(:cluster("a"), 7), (:cluster("é"), 2), (:cluster(family), 1)])
  var rng = random.new(1)
  text = exacttext.draw(alphabet, Target { characters: 10_000 }, edit rng)
  expect 6850 < text.count("a") < 7150 and 900 < text.count(family) < 1100
}

test "the rarest character is used if the target needs it" {
  alphabet = Alphabet.new([(:cluster("a"), 1 << 56), (:cluster("é"), 1)])
  var rng = random.new(1)
  expect exacttext.draw(alphabet, Target { bytes: 6, characters: 3 }, edit rng) == "ééé"
}

test "a seed repeats its texts, and each draw is a new one" {
  plan = Plan.new(mixed(), Target { code_units: 40 })
  var rng = random.new(7), twin = random.new(7)
  first = plan.draw(edit rng)
  expect first == plan.draw(edit twin) and first != plan.draw(edit rng)
}

test "characters that the target forces are spread through the text" {
  alphabet = Alphabet.new([(:cluster("a"), 1000), (:cluster("é"), 1)])
  var rng = random.new(1)
  text = exacttext.draw(alphabet, Target { bytes: 1500, characters: 1000 }, edit rng)
  expect 220 < text.first_chars(500).count("é") < 280
}

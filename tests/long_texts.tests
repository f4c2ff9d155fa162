// These texts are too long for the model to list. So a test builds one that breaks no rule, and
// then asks the package for another of the same sizes, which it may not refuse.
import exacttext { Alphabet, Characters, Rule, Target }
import random
import ./model { Model }

const menu: List<Text> = [
  "a",
  " ",
  "é",
  "中",
  "😀",
  "❤️",
  "1️⃣",
  "👍🏽",
  "🇯🇵",
  "\u{1f1ef}",
  "👩‍💻",
  "👨‍👩‍👧‍👦",
]

type Dish = Int where 0 <= it < 12
type Slot = Int where 0 <= it < 5
type Weight = Int where 1 <= it <= 1000

test "the sizes of any valid text can be met" (
  dishes: [(Dish, Weight); 5],
  pairs: [(Slot, Slot); 7],
  seed: Int,
) {
  characters = dishes.map(((dish, _)) => menu[dish])
  forbidden =
    pairs.map(((a, b)) => Rule.never_before(:cluster(characters[a]), :cluster(characters[b])))
  expected = Model { characters, forbidden, may_merge: false }

  // Lopsided odds give sizes at the edge of what's possible.
  var rng = random.new(seed), row = List<Text>()
  odds = characters.map(_ => rng.float().powi(8) + 0.001)
  for _ in 0..1500 {
    next = characters[rng.weighted(odds) else panic("the odds are positive")]
    if expected.allows(row.last_items(1) + [next]) { row.push(next) }
  }

  known = row.join("")
  var target = Target { bytes: known.size, code_units: known.utf16_size(), characters: row.size }
  boundary = rng.below(known.size)
  if not known.is_boundary(boundary) { target.straddle = :code_point(boundary) }

  sources = dishes.map(((dish, weight)) => (Characters.cluster(menu[dish]), Size(weight)))
  drawn =
    model.visible_characters(exacttext.draw(Alphabet.new(sources, forbidden), target, edit rng))
  expect model.meets(drawn, target) and expected.allows(drawn)
  expect drawn.all(character => characters.has(character))
}

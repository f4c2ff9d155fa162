// These texts are too long for the model to list. So a test builds one that breaks no rule, and
// then asks the package for another of the same sizes, which it may not refuse.
import exacttext { Alphabet, Characters, Rule, Target }
import random
import ./model { Model }

const menu: List<Text> = [
  "a",
  " ",
  "é",
  "中",
  "😀",
  "❤️",
  "1️⃣",
  "👍🏽",
  "🇯🇵",
  "\u{1f1ef}",
  "👩‍💻",
  "👨‍👩‍👧‍👦",
]

type Dish = Int where 0 <= it < 12
type Slot = Int where 0 <= it < 5
type Weight = Int where 1 <= it <= 1000

// Lopsided odds give sizes at the edge of what's possible.
fn some_row(expected: Model, edit rng: random.Rng) -> List<Text> {
  var row = List<Text>()
  odds = expected.characters.map(_ => rng.float().powi(8) + 0.001)
  for _ in 0..1500 {
    next = expected.characters[rng.weighted(odds) else panic("the odds are positive")]
    if expected.allows(row.last_items(1) + [next]) { row.push(next) }
  }

  row
}

test "the sizes of any valid text can be met" (
  dishes: [(Dish, Weight); 5],
  pairs: [(Slot, Slot); 7],
  seed: Int,
) {
  characters = dishes.map(((dish, _)) => menu[dish])
  forbidden =
    pairs.map(((a, b)) => Rule.never_before(:cluster(characters[a]), :cluster(characters[b])))
  expected = Model { characters, forbidden, may_merge: false }

  var rng = random.new(seed)
  row = some_row(expected, edit rng)
  known = row.join("")
  var target = Target { bytes: known.size, code_units: known.utf16_size(), characters: row.size }
  boundary = rng.below(known.size)
  if not known.is_boundary(boundary) { target.straddle = :code_point(boundary) }

  sources = dishes.map(((dish, weight)) => (Characters.cluster(menu[dish]), Size(weight)))
  drawn =
    model.visible_characters(exacttext.draw(Alphabet.new(sources, forbidden), target, edit rng))
  expect model.meets(drawn, target) and expected.allows(drawn)
  expect drawn.all(character => characters.has(character))
}

test "any valid text can be met with its own ends fixed, and all others barred" (
  dishes: [(Dish, Weight); 5],
  pairs: [(Slot, Slot); 4],
  counts_bytes: Bool,
  seed: Int,
) {
  characters = dishes.map(((dish, _)) => menu[dish])
  var forbidden =
    pairs.map(((a, b)) => Rule.never_before(:cluster(characters[a]), :cluster(characters[b])))

  var rng = random.new(seed)
  row = some_row(Model { characters, forbidden, may_merge: false }, edit rng)
  start = rng.below(row.size)
  end = rng.between(start + 1, row.size)
  for character in characters {
    if character != row[start] { forbidden.push(:never_first(:cluster(character))) }
    if character != row[end - 1] { forbidden.push(:never_last(:cluster(character))) }
  }

  known = row.join("")
  (prefix, suffix) = (row[..start].join(""), row[end..].join(""))
  var target = Target { code_units: known.utf16_size(), characters: row.size, prefix, suffix }
  if counts_bytes { target.bytes = known.size }
  boundary = rng.below(known.size)
  if not known.is_boundary(boundary) { target.straddle = :code_point(boundary) }

  sources = dishes.map(((dish, weight)) => (Characters.cluster(menu[dish]), Size(weight)))
  drawn =
    model.visible_characters(exacttext.draw(Alphabet.new(sources, forbidden), target, edit rng))
  expect model.meets(drawn, target)
    and Model { characters, forbidden, may_merge: false }.allows(drawn)
  expect drawn[..=start] == row[..=start] and drawn[end - 1..] == row[end - 1..]
}

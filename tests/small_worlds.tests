// Compares the package with the model, on alphabets and targets that are small enough to list.
import exacttext { Alphabet, Characters, Plan, Straddle, Target }
import random
import ../test/support/supplied { clusters }
import ./model { Model }
import ./worlds { Picks, Scope, some_text }

const longest = 4

// The ranges cross from one width to the next, over the surrogates, and into the accents.
const menu: List<Characters> = [
  :cluster("a"),
  :range('\u{7f}', '\u{80}'),
  :range('\u{d7ff}', '\u{e000}'),
  :range('\u{ffff}', '\u{10000}'),
  :range('\u{2ff}', '\u{300}'),
  :range('\r', '\r'),
  :cluster("\n"),
  :cluster("\r\n"),
  :cluster("a\u{300}"),
  :range('\u{1f1ef}', '\u{1f1ef}'),
  :cluster("🇯🇵"),
  :cluster("👩\u{200d}"),
  :cluster("❤️"),
]

const scope = Scope { menu, forms: [:touch, :before], longest }

// A target at or near the sizes of some row, which no row that's longer than `longest` can meet.
fn some_target(characters: [Text], edit rng: random.Rng) -> Target {
  count = Size(rng.between(0, longest))
  text = some_text(characters, count, edit rng)
  bytes = Size(text.size + Int(rng.chance(0.2)))
  code_units = Size(text.utf16_size() + Int(rng.chance(0.2)))
  boundary = Size(rng.between(0, bytes + 1))
  straddles: List<Straddle?> = [none, :code_point(boundary), :character(boundary)]
  var target = Target { characters: count, straddle: straddles[rng.below(3)] }
  if rng.chance(0.6) { target.bytes = bytes }
  if rng.chance(0.6) { target.code_units = code_units }

  is_short = characters.all(character => target.bytes is some(n) and n <= longest * character.size)
    or characters.all(
      character => target.code_units is some(n) and n <= longest * character.utf16_size()
    )
  if is_short and rng.chance(0.5) { target.characters = none }
  target
}

test "a draw gives one of the model's texts, or is refused if it has none" (
  picks: Picks<13>,
  seed: Int,
) {
  world = scope.world(picks)
  alphabet = world.alphabet(dish => 1 + dish)
  var rng = random.new(seed)
  for _ in 0..12 {
    target = some_target(world.model.characters, edit rng)
    texts = world.texts_for(target)
    if texts.is_empty() {
      expect exacttext.draw(alphabet, target, edit rng) fails :impossible
    } else {
      expect texts.has(exacttext.draw(alphabet, target, edit rng))
    }
  }
}

test "a list may be as long as the model has texts" (
  picks: Picks<13>,
  is_lopsided: Bool,
  seed: Int,
) {
  world = scope.world(picks)
  world.expect_whole_lists(
    is_lopsided,
    seed,
    (edit rng) => some_target(world.model.characters, edit rng),
  )
}

test "every text that the model allows is drawn sooner or later" {
  expected = Model {
    characters: ["a", "é", "中", "😀"],
    forbidden: [:never_before(:cluster("a"), :cluster("中"))],
    may_merge: false,
  }

  target =
    each(Target { bytes: 9, characters: 4 }, Target { code_units: 3, straddle: :code_point(4) })

  alphabet = Alphabet.new(clusters(expected.characters), expected.forbidden)
  plan = Plan.new(alphabet, target)
  var rng = random.new(1)
  drawn = List.filled_by(3000, _ => plan.draw(edit rng))
  texts = expected.rows(longest).filter(row => model.meets(row, target)).map(row => row.join(""))
  expect texts.size > 10 and Set.of(drawn) == Set.of(texts)
}

// Compares the package with the model, on alphabets and targets that are small enough to list.
import exacttext { Alphabet, Characters, Plan, Rule, Straddle, Target }
import random
import ../test/support/supplied { clusters }
import ./draws { available_for, list }
import ./model { Model }

const longest = 4

// The ranges cross from one width to the next, over the surrogates, and into the accents.
const menu: List<Characters> = [
  :cluster("a"),
  :range('\u{7f}', '\u{80}'),
  :range('\u{d7ff}', '\u{e000}'),
  :range('\u{ffff}', '\u{10000}'),
  :range('\u{2ff}', '\u{300}'),
  :range('\r', '\r'),
  :cluster("\n"),
  :cluster("\r\n"),
  :cluster("a\u{300}"),
  :range('\u{1f1ef}', '\u{1f1ef}'),
  :cluster("🇯🇵"),
  :cluster("👩\u{200d}"),
  :cluster("❤️"),
]

type Dish = Int where 0 <= it < 13
type Slot = Int where 0 <= it < 3

data World { dishes: [Dish; 3], rules: [(Slot, Slot, Bool)?; 3], may_merge: Bool, seed: Int }

fn World.model(self) -> Model {
  var characters = List<Text>()
  for dish in @dishes {
    match menu[dish] {
      :range(first, last) => characters.extend(["{first}", "{last}"])
      :cluster(text) => characters.push(text)
    }
  }

  var forbidden = List<Rule>()
  for rule in @rules {
    (left, right, is_both_ways) = rule else continue
    (a, b) = (menu[@dishes[left]], menu[@dishes[right]])
    forbidden.push(if is_both_ways { :never_touch(a, b) } else { :never_before(a, b) })
  }

  Model { characters: Set.of(characters).keys(), forbidden, may_merge: @may_merge }
}

// A target at or near the sizes of some row, which no row that's longer than `longest` can meet.
fn some_target(characters: [Text], edit rng: random.Rng) -> Target {
  count = Size(rng.between(0, longest))
  text = List.filled_by(count, _ => characters[rng.below(characters.size)]).join("")
  bytes = Size(text.size + Int(rng.chance(0.2)))
  code_units = Size(text.utf16_size() + Int(rng.chance(0.2)))
  boundary = Size(rng.between(0, bytes + 1))
  straddles: List<Straddle?> = [none, :code_point(boundary), :character(boundary)]
  var target = Target { characters: count, straddle: straddles[rng.below(3)] }
  if rng.chance(0.6) { target.bytes = bytes }
  if rng.chance(0.6) { target.code_units = code_units }

  is_short = characters.all(character => target.bytes is some(n) and n <= longest * character.size)
    or characters.all(
      character => target.code_units is some(n) and n <= longest * character.utf16_size()
    )
  if is_short and rng.chance(0.5) { target.characters = none }
  target
}

test "a draw gives one of the model's texts, or is refused if it has none" (world: World) {
  expected = world.model()
  rows = expected.rows(longest)
  sources = world.dishes.map(dish => (menu[dish], Size(1 + dish)))
  alphabet = Alphabet.new(sources, expected.forbidden, world.may_merge)
  var rng = random.new(world.seed)
  for _ in 0..12 {
    target = some_target(expected.characters, edit rng)
    texts = rows.filter(row => model.meets(row, target)).map(row => row.join(""))
    if texts.is_empty() {
      expect exacttext.draw(alphabet, target, edit rng) fails :impossible
    } else {
      expect texts.has(exacttext.draw(alphabet, target, edit rng))
    }
  }
}

test "a list may be as long as the model has texts" (world: World, is_lopsided: Bool) {
  expected = world.model()
  rows = expected.rows(longest)
  sources =
    world.dishes.map(dish => (menu[dish], Size(if is_lopsided { 1 << (4 * dish) } else { 1 })))
  alphabet = Alphabet.new(sources, expected.forbidden, world.may_merge)
  var rng = random.new(world.seed)
  for _ in 0..6 {
    target = some_target(expected.characters, edit rng)
    wanted = Set.of(rows.filter(row => model.meets(row, target)).map(row => row.join("")))
    if wanted.is_empty() { continue }
    expect available_for(alphabet, target, wanted.size + 1) == wanted.size
    expect Set.of(list(alphabet, target, wanted.size, world.seed)) == wanted
  }
}

test "every text that the model allows is drawn sooner or later" {
  expected = Model {
    characters: ["a", "é", "中", "😀"],
    forbidden: [:never_before(:cluster("a"), :cluster("中"))],
    may_merge: false,
  }

  target =
    each(Target { bytes: 9, characters: 4 }, Target { code_units: 3, straddle: :code_point(4) })

  alphabet = Alphabet.new(clusters(expected.characters), expected.forbidden)
  plan = Plan.new(alphabet, target)
  var rng = random.new(1)
  drawn = List.filled_by(3000, _ => plan.draw(edit rng))
  texts = expected.rows(longest).filter(row => model.meets(row, target)).map(row => row.join(""))
  expect texts.size > 10 and Set.of(drawn) == Set.of(texts)
}

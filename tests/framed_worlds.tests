// Compares the package with the model, on small targets with fixed parts and with rules on the
// ends.
import exacttext { Alphabet, Characters, Plan, Rule, Straddle, Target }
import random
import ./draws { available_for, list }
import ./model { Model }

const longest = 3

// No range has more than two code points.
const menu: List<Characters> = [
  :range('a', 'b'),
  :cluster("a"),
  :cluster("ab"),
  :cluster("aab"),
  :cluster("béa"),
  :range('è', 'é'),
  :range('\u{2ff}', '\u{300}'),
  :cluster("a\u{300}"),
  :cluster("\u{1f1ef}"),
  :cluster("中"),
]

// Fixed parts are made of these.
const pieces: List<Text> = ["a", "a", "b", "é", "é", "中", "\u{300}", "\u{1f1ef}", "\n"]

type Dish = Int where 0 <= it < 10
type Slot = Int where 0 <= it < 3
type Form = touch | before | first | last

data World { dishes: [Dish; 3], rules: [(Form, Slot, Slot)?; 3], may_merge: Bool, seed: Int }

fn World.model(self) -> Model {
  var characters = List<Text>()
  for dish in @dishes {
    match menu[dish] {
      :range(first, last) => characters.extend(["{first}", "{last}"])
      :cluster(text) => characters.push(text)
    }
  }

  var forbidden = List<Rule>()
  for rule in @rules {
    (form, left, right) = rule else continue
    (a, b) = (menu[@dishes[left]], menu[@dishes[right]])
    forbidden.push(match form {
      :touch => :never_touch(a, b)
      :before => :never_before(a, b)
      :first => :never_first(a)
      :last => :never_last(a)
    })
  }

  Model { characters: Set.of(characters).keys(), forbidden, may_merge: @may_merge }
}

fn some_text(parts: [Text], count: Int, edit rng: random.Rng) -> Text {
  List.filled_by(count, _ => parts[rng.below(parts.size)]).join("")
}

// A target at or near the sizes of some text, which leaves room to draw at most `longest`
// characters.
fn some_target(expected: Model, edit rng: random.Rng) -> Target {
  prefix = some_text(pieces, rng.between(0, 3), edit rng)
  suffix = some_text(pieces, rng.between(0, 3), edit rng)
  count = rng.between(0, longest)
  drawn = some_text(expected.characters, count, edit rng)
  text = prefix + drawn + suffix

  boundary = Size(rng.between(0, text.size))
  straddles: List<Straddle?> = [none, :code_point(boundary), :character(boundary)]
  characters = Size(expected.read(prefix).size + count + expected.read(suffix).size)
  var target = Target { characters, straddle: straddles[rng.below(3)], prefix, suffix }
  if rng.chance(0.4) { target.bytes = Size(text.size + Int(rng.chance(0.1))) }
  if rng.chance(0.3) { target.code_units = Size(text.utf16_size()) }

  is_short = (target.bytes is not none and drawn.size < longest)
    or (target.code_units is not none and drawn.utf16_size() <= longest)
  if is_short and rng.chance(0.7) { target.characters = none }
  target
}

test "the texts that are drawn are the model's, and a target is refused if it has none" (
  world: World,
) {
  expected = world.model()
  rows = expected.rows(longest)
  alphabet = Alphabet.new(
    world.dishes.map(dish => (menu[dish], Size(1))),
    expected.forbidden,
    world.may_merge,
  )
  var rng = random.new(world.seed)
  for _ in 0..8 {
    target = some_target(expected, edit rng)
    valid =
      rows.filter_map(row => expected.framed(row, target)).filter(row => model.meets(row, target))
    if valid.is_empty() {
      expect Plan.new(alphabet, target) fails :impossible
      continue
    }

    if not world.may_merge { expect valid.all(row => expected.read(row.join("")) == row) }

    plan = Plan.new(alphabet, target)
    wanted = Set.of(valid.map(row => row.join("")))
    var seen = Set<Text>()
    for count in 0..100_000 {
      if count >= 10 and seen == wanted { break }
      text = plan.draw(edit rng)
      expect wanted.has(text)
      _ = seen.add(text)
    }

    expect seen == wanted
  }
}

test "a list may be as long as the model has texts" (world: World, is_lopsided: Bool) {
  expected = world.model()
  rows = expected.rows(longest)
  sources =
    world.dishes.map(dish => (menu[dish], Size(if is_lopsided { 1 << (4 * dish) } else { 1 })))
  alphabet = Alphabet.new(sources, expected.forbidden, world.may_merge)
  var rng = random.new(world.seed)
  for _ in 0..8 {
    target = some_target(expected, edit rng)
    valid =
      rows.filter_map(row => expected.framed(row, target)).filter(row => model.meets(row, target))
    wanted = Set.of(valid.map(row => row.join("")))
    if wanted.is_empty() { continue }
    expect available_for(alphabet, target, wanted.size + 1) == wanted.size
    expect Set.of(list(alphabet, target, wanted.size, world.seed)) == wanted
  }
}

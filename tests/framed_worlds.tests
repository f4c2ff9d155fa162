// Compares the package with the model, on small targets with fixed parts and with rules on the
// ends.
import exacttext { Characters, Plan, Straddle, Target }
import random
import ./model { Model }
import ./worlds { Form, Picks, Scope, some_text }

const longest = 3

const menu: List<Characters> = [
  :range('a', 'b'),
  :cluster("a"),
  :cluster("ab"),
  :cluster("aab"),
  :cluster("béa"),
  :range('è', 'é'),
  :range('\u{2ff}', '\u{300}'),
  :cluster("a\u{300}"),
  :cluster("\u{1f1ef}"),
  :cluster("中"),
]

const scope = Scope { menu, forms: Form.all, longest }

// Fixed parts are made of these.
const pieces: List<Text> = ["a", "a", "b", "é", "é", "中", "\u{300}", "\u{1f1ef}", "\n"]

// A target at or near the sizes of some text, which leaves room to draw at most `longest`
// characters.
fn some_target(expected: Model, edit rng: random.Rng) -> Target {
  prefix = some_text(pieces, rng.between(0, 3), edit rng)
  suffix = some_text(pieces, rng.between(0, 3), edit rng)
  count = rng.between(0, longest)
  drawn = some_text(expected.characters, count, edit rng)
  text = prefix + drawn + suffix

  boundary = Size(rng.between(0, text.size))
  straddles: List<Straddle?> = [none, :code_point(boundary), :character(boundary)]
  characters = Size(expected.read(prefix).size + count + expected.read(suffix).size)
  var target = Target { characters, straddle: straddles[rng.below(3)], prefix, suffix }
  if rng.chance(0.4) { target.bytes = Size(text.size + Int(rng.chance(0.1))) }
  if rng.chance(0.3) { target.code_units = Size(text.utf16_size()) }

  is_short = (target.bytes is not none and drawn.size < longest)
    or (target.code_units is not none and drawn.utf16_size() <= longest)
  if is_short and rng.chance(0.7) { target.characters = none }
  target
}

test "the texts that are drawn are the model's, and a target is refused if it has none" (
  picks: Picks<10>,
  seed: Int,
) {
  world = scope.world(picks)
  alphabet = world.alphabet(_ => 1)
  var rng = random.new(seed)
  for _ in 0..8 {
    target = some_target(world.model, edit rng)
    valid = world.rows_for(target)
    if valid.is_empty() {
      expect Plan.new(alphabet, target) fails :impossible
      continue
    }

    if not picks.may_merge {
      expect valid.all(row => world.model.read(row.join("")) == row)
    }

    plan = Plan.new(alphabet, target)
    wanted = Set.of(valid.map(row => row.join("")))
    var seen = Set<Text>()
    for count in 0..100_000 {
      if count >= 10 and seen == wanted { break }
      text = plan.draw(edit rng)
      expect wanted.has(text)
      _ = seen.add(text)
    }

    expect seen == wanted
  }
}

test "a list may be as long as the model has texts" (
  picks: Picks<10>,
  is_lopsided: Bool,
  seed: Int,
) {
  world = scope.world(picks)
  world.expect_whole_lists(is_lopsided, seed, (edit rng) => some_target(world.model, edit rng))
}

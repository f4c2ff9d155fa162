// Compares how often each mixture is drawn with its exact chance under the rules in README.md and
// NOTES.md. A mixture is a text's characters in sorted order, so shuffling doesn't change it.
import exacttext { Alphabet, Characters, Rule, Target }
import ./draws { draws }
import ./model { Model }

const longest = 5
const draw_count = 500

// Each is one code point. The accent can only come first, and the number sign only last.
const menu: List<Text> = ["a", "b", "é", "中", "😀", "\u{301}", "\u{600}"]

type Dish = Int where 0 <= it < 7
type Slot = Int where 0 <= it < 3
type Weight = Int where 1 <= it <= 9

// `sample` picks the text whose sizes the target asks for.
data World {
  dishes: [(Dish, Weight); 3],
  is_forbidden: [[Bool; 3]; 3],
  never_first: Slot?,
  never_last: Slot?,
  sample: u16,
  counts_bytes: Bool,
  boundary: u8?,
}

fn World.model(self) -> Model {
  characters = @dishes.map(((dish, _)) => menu[dish])
  var forbidden = List<Rule>()
  for a, left in characters {
    for b, right in characters {
      if @is_forbidden[a][b] {
        forbidden.push(:never_before(:cluster(left), :cluster(right)))
      }
    }
  }

  if @never_first is some(at) { forbidden.push(:never_first(:cluster(characters[at]))) }
  if @never_last is some(at) { forbidden.push(:never_last(:cluster(characters[at]))) }
  Model { characters: Set.of(characters).keys(), forbidden, may_merge: false }
}

fn World.weight(self, character: Str) -> Int {
  @dishes.sum(((dish, weight)) => if menu[dish] == character { weight } else { 0 })
}

// A target that `row` meets, and that no row longer than `longest` does.
fn World.target(self, row: [Text], characters: [Text]) -> Target {
  text = row.join("")
  var target = Target { characters: row.size }
  if @counts_bytes {
    target.bytes = text.size
    if characters.all(each => text.size < (longest + 1) * each.size) { target.characters = none }
  }

  if @boundary is some(number) {
    cut = Int(number) % (text.size + 1)
    if not text.is_boundary(cut) { target.straddle = :code_point(cut) }
  }

  target
}

// `lead` is how many bytes of the character across the boundary come before it.
data Choice { character: Text, lead: Int = 0 }

// The character across the boundary is chosen first, then those before it, and then those after.
fn choices_that_make(row: [Text], target: Target) -> List<Choice> {
  plain = row.map(character => Choice { character })
  some(:code_point(cut)) = target.straddle else return plain
  var at = 0, lead = cut
  while lead > row[at].size {
    lead -= row[at].size
    at += 1
  }

  [Choice { character: row[at], lead }] + plain[..at].reversed() + plain[at + 1..]
}

// Each choice is made by weight, among those that some valid row makes after the same earlier ones.
fn World.chances(self, rows: [List<Text>], target: Target) -> Map<Text, F64> {
  paths = rows.map(row => choices_that_make(row, target))
  var options = Map<List<Choice>, Set<Choice>>()
  for path in paths {
    for at, choice in path { _ = options.get_or_insert(path[..at], Set()).add(choice) }
  }

  var chances = Map<Text, F64>()
  for path in paths {
    var chance = 1.0
    for at, choice in path {
      rivals = options.get(path[..at]) else panic("every start of a path has options")
      total = rivals.keys().sum(rival => @weight(rival.character))
      chance *= F64(@weight(choice.character)) / F64(total)
    }

    chances.get_or_insert(mixture(path.map(choice => choice.character).join("")), 0.0) += chance
  }

  chances
}

fn mixture(text: Str) -> Text { text.char_list().sorted().map(char => "{char}").join("") }

test "each character is drawn by weight, among those that let the text finish" (world: World) {
  expected = world.model()
  rows = expected.rows(longest).filter_map(row => expected.framed(row, Target {}))
  target = world.target(rows[rows.size - 1 - Int(world.sample) % rows.size], expected.characters)
  sources = world.dishes.map(((dish, weight)) => (Characters.cluster(menu[dish]), Size(weight)))
  drawn = draws(Alphabet.new(sources, expected.forbidden), target, draw_count).map(mixture)

  for wanted, chance in world.chances(rows.filter(row => model.meets(row, target)), target) {
    // The margin is six standard deviations, and a little more for the rarest mixtures.
    mean = chance * F64(draw_count)
    margin = 6.0 * (mean * (1.0 - chance).abs()).sqrt() + 6.0
    expect mean - margin <= F64(drawn.count(each => each == wanted)) <= mean + margin
  }
}

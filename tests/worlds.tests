// A world is a generated alphabet that's small enough for the model to list its texts. Each file
// that uses one gives its own scope and targets:
// - small_worlds.tests has the odder code points and the longer texts.
// - framed_worlds.tests has fixed parts, rules on the ends, and clusters that others could spell.
import exacttext { Alphabet, Characters, Rule, Target }
import random { Rng }
import ./draws { available_for, list }
import ./model { Model }

pub type Form = touch | before | first | last

// What a file's worlds are made from. No range on the menu has more than two code points. At most
// `longest` characters are drawn.
pub data Scope { menu: List<Characters>, forms: List<Form>, longest: Int }

type Below<n> = Int where 0 <= it < n

// Picks three sources from a menu, and up to three rules. A rule picks a form and two of those
// sources.
pub data Picks<menu_size> {
  dishes: [Below<menu_size>; 3],
  rules: [(Below<4>, Below<3>, Below<3>)?; 3],
  may_merge: Bool,
}

// `rows` has every row that the model would draw.
pub data World { dishes: List<(Int, Characters)>, model: Model, rows: List<List<Text>> }

pub fn Scope.world<menu_size>(self, picks: Picks<menu_size>) -> World {
  require @menu.size == menu_size

  dishes = picks.dishes.map(dish => (Int(dish), @menu[dish]))
  var characters = List<Text>()
  for (_, source) in dishes {
    match source {
      :range(first, last) => characters.extend(["{first}", "{last}"])
      :cluster(text) => characters.push(text)
    }
  }

  var forbidden = List<Rule>()
  for rule in picks.rules {
    (form, left, right) = rule else continue
    (a, b) = (dishes[left].1, dishes[right].1)
    forbidden.push(match @forms[form % @forms.size] {
      :touch => :never_touch(a, b)
      :before => :never_before(a, b)
      :first => :never_first(a)
      :last => :never_last(a)
    })
  }

  expected = Model { characters: Set.of(characters).keys(), forbidden, may_merge: picks.may_merge }
  World { dishes, model: expected, rows: expected.rows(@longest) }
}

// `weight_of` is given a source's place on the menu.
pub fn World.alphabet(self, weight_of: fn(Int) -> Int) -> Alphabet {
  sources = @dishes.map(((dish, source)) => (source, Size(weight_of(dish))))
  Alphabet.new(sources, @model.forbidden, @model.may_merge)
}

// The characters of each whole text that meets the target, by the model.
pub fn World.rows_for(self, target: Target) -> List<List<Text>> {
  // Framing every row is slow, and changes nothing without a fixed part or a rule on an end.
  is_bare = target.prefix.is_empty()
    and target.suffix.is_empty()
    and not @model.forbidden.any(rule => rule is :never_first(_) | :never_last(_))
  if is_bare { return @rows.filter(row => model.meets(row, target)) }
  @rows.filter_map(row => @model.framed(row, target)).filter(row => model.meets(row, target))
}

pub fn World.texts_for(self, target: Target) -> Set<Text> {
  Set.of(@rows_for(target).map(row => row.join("")))
}

// For each of several targets, a list may have all of the model's texts, and no more.
pub fn World.expect_whole_lists(
  self,
  is_lopsided: Bool,
  seed: Int,
  some_target: fn(edit Rng) -> Target,
) {
  alphabet = @alphabet(dish => if is_lopsided { 1 << (4 * dish) } else { 1 })
  var rng = random.new(seed)
  for _ in 0..8 {
    target = some_target(edit rng)
    wanted = @texts_for(target)
    if wanted.is_empty() { continue }
    expect available_for(alphabet, target, wanted.size + 1) == wanted.size
    expect Set.of(list(alphabet, target, wanted.size, seed)) == wanted
  }
}

pub fn some_text(parts: [Text], count: Int, edit rng: Rng) -> Text {
  List.filled_by(count, _ => parts[rng.below(parts.size)]).join("")
}

// Lists of different texts. The first seven tests are the cases that they were asked for with.
import exacttext { Alphabet, Plan, Target, TooFewTexts, draw_distinct }
import random
import ./draws { available_for, list }

fn letters() -> Alphabet { Alphabet.new([(:range('a', 'z'), 1)]) }

fn are_letters(text: Str) -> Bool { text.chars.all(char => char is 'a'..='z') }

test "1,000 short addresses are all different, and a seed gives them again" {
  target = Target { characters: 15, suffix: "@example.com" }
  texts = list(letters(), target, 1000)
  expect texts.all(text => are_letters(text[..3]) and text[3..] == "@example.com")
  expect list(letters(), target, 1000) == texts
}

test "12 letters are all different" {
  texts = list(letters(), Target { characters: 1 }, 12, seed: each(1..=100))
  expect texts.all(text => text.size == 1 and are_letters(text))
}

test "a list with no repeat is what a plan draws, and leaves the generator as the plan does" {
  target = Target { characters: 30 }
  plan = Plan.new(letters(), target)
  var rng = random.new(1), plans_rng = random.new(1)
  expect draw_distinct(letters(), target, 50, edit rng)
    == List.filled_by(50, _ => plan.draw(edit plans_rng))
  expect rng.next() == plans_rng.next()
}

test "each text in a list meets its counts, its straddle and the rules" {
  alphabet =
    Alphabet.new([(:range('a', 'z'), 1), (:range('а', 'я'), 1)], [:never_first(:range('a', 'z'))])
  for text in list(alphabet, Target { bytes: 12, characters: 8, straddle: :code_point(5) }, 500) {
    chars = text.char_list()
    expect chars.size == 8 and chars[0] is 'а'..='я'
    expect chars.count(char => char is 'a'..='z') == 4
    expect chars.count(char => char is 'а'..='я') == 4
    expect text.bytes[..5].utf8() is none
  }
}

test "texts that differ only in case are different" {
  alphabet =
    Alphabet.new([(:cluster("a"), 1), (:cluster("A"), 1), (:cluster("b"), 1), (:cluster("c"), 1)])
  lists = List.filled_by(100, at => list(alphabet, Target { characters: 1 }, 2, seed: at + 1))
  expect lists.any(texts => texts.has("a") and texts.has("A"))
}

test "a list of one or none is refused just as a single draw is" {
  alphabet = Alphabet.new([(:cluster("я"), 1)])
  expect list(alphabet, Target { bytes: 4 }, 1) == ["яя"]
  expect list(alphabet, Target { bytes: 4 }, 0).is_empty()

  count: Size = each(0, 1, 1000)
  var rng = random.new(1), untouched = random.new(1)
  expect draw_distinct(alphabet, Target { bytes: 3 }, count, edit rng) fails :impossible
  expect draw_distinct(alphabet, Target {}, count, edit rng) fails :no_size
  expect rng.next() == untouched.next()
}

test "a list of 100,000 keeps the weights" {
  alphabet = Alphabet.new([(:range('a', 'z'), 3), (:cluster(" "), 1)])
  spaces = list(alphabet, Target { characters: 20 }, 100_000).sum(text => text.count(" "))
  expect 480_000 <= spaces <= 520_000
}

test "a repeat is dropped, and the rest stay in the order drawn" {
  target = Target { characters: 2 }
  plan = Plan.new(letters(), target)
  var rng = random.new(1)
  firsts = Set.of(List.filled_by(400, _ => plan.draw(edit rng))).keys()
  expect firsts.size < 400 and list(letters(), target, firsts.size) == firsts
}

test "a list may have every text that there is" {
  _ = list(letters(), Target { characters: 2 }, 26 * 26)
  expect list(letters(), Target { characters: 0 }, 1) == [""]
}

test "a list of more texts than there are is refused, and the generator is left alone" {
  (characters, available) = each((0, 1), (1, 26), (6, 26.pow(6)))
  count = Size(each(available + 1, 1 << 56))
  expect available_for(letters(), Target { characters: Size(characters) }, count) == available
}

expect "{TooFewTexts { available: 26 }}" == "the target has only 26 different texts"

// Worked examples, with their exact answers and the words of each failure.
import exacttext { Alphabet, Characters, Rule, Target, draw_distinct }
import random
import ./draws { available_for, draws, list }

const letters = Characters.range('a', 'z')

test "README.md's first example gives the text that it shows" {
  alphabet = Alphabet.new(
    [(letters, 10), (:range('а', 'я'), 4), (:range('😀', '🙏'), 2), (:cluster("👍🏽"), 1)],
    forbidden: [:never_before(:cluster("q"), :range('a', 't'))],
  )

  target = Target { bytes: 70, code_units: 40, characters: 30, straddle: :code_point(64) }
  var rng = random.new(1)
  expect exacttext.draw(alphabet, target, edit rng) == "у😬бes😕dmlйшжбiдuвжwчв😺👍🏽zуzз😶ь👍🏽"
}

test "README.md's example of an address gives the text that it shows" {
  dot = Characters.cluster(".")
  alphabet = Alphabet.new([(letters, 1), (dot, 1), (:cluster("é"), 1)], forbidden: [
    :never_first(dot),
    :never_last(dot),
    :never_touch(dot, dot),
  ])

  target = Target { bytes: 76, characters: 52, suffix: "@example.com" }
  var rng = random.new(1)
  expect exacttext.draw(alphabet, target, edit rng)
    == "kéééééj.géééqédéééép.éé.médé.éé.é.é.é.éé@example.com"
}

// The words that `call` fails with, or none if it succeeds.
fn failure_of<T, E: Shown>(call: fn() -> T fails E) -> Text? {
  _ = call() catch failure { return "{failure}" }
  none
}

test "a bad source is reported before a bad rule, even if its weight is 0" {
  backward = Rule.never_first(:range('z', 'a'))
  expect failure_of(() => Alphabet.new([(letters, 1), (:cluster(""), 0)], [backward]))
    == "source 1 is a backward range or an empty cluster"
  expect failure_of(() => Alphabet.new([(letters, 1)], [backward])) == "rule 0 has a backward range"
}

test "a rule may name a range that no source has, but not such a cluster" {
  digits = Rule.never_last(:range('0', '9'))
  expect failure_of(() => Alphabet.new([(letters, 1)], [digits])) is none
  expect failure_of(
    () => Alphabet.new([(letters, 1)], [digits, :never_touch(:cluster("ab"), letters)])
  ) == "rule 1 names a cluster that no source supplies"
}

test "a refusal says what the target lacks" {
  alphabet = Alphabet.new([(:cluster("x"), 1)])
  var rng = random.new(1)
  expect failure_of(() => exacttext.draw(alphabet, Target { suffix: ".txt" }, edit rng))
    == "a target needs a count of bytes, code units or characters"
  expect failure_of(() => draw_distinct(alphabet, Target { bytes: 3 }, 2, edit rng))
    == "the target has only 1 text"
}

test "a list keeps the guard on spelling where the suffix joins" {
  alphabet = Alphabet.new([(:cluster("a"), 1), (:cluster("."), 1), (:cluster("..."), 1)])
  target = Target { characters: 5, suffix: ".txt" }
  expect list(alphabet, target, 2).sorted() == ["....txt", "a.txt"]
  expect available_for(alphabet, target, 3) == 2
}

test "a list may have the first and the last code points of Unicode" {
  alphabet = Alphabet.new([(:range('\u{0}', '\u{1}'), 1), (:range('\u{10fffe}', '\u{10ffff}'), 1)])
  target = Target { characters: 2, code_units: 3 }
  pairs = ["\u{0}", "\u{1}"].flat_map(low => ["\u{10fffe}", "\u{10ffff}"].flat_map(high => [
    low + high,
    high + low,
  ]))

  expect list(alphabet, target, 8).sorted() == pairs.sorted()
  expect available_for(alphabet, target, 9) == 8
}

test "forced characters stay bunched at the end if a rule keeps them from the rest" {
  (narrow, wide) = (Characters.cluster("a"), Characters.cluster("é"))
  alphabet =
    Alphabet.new([(narrow, 1000), (wide, 1), (:cluster(" "), 1)], [:never_touch(narrow, wide)])
  text = draws(alphabet, Target { bytes: 13_000, characters: 10_000 }, 1)[0]
  expect text.ends_with(" " + "é".repeat(3000)) and text.count("é") == 3000
}

// A later version may give another list, but a change that's meant to alter no answer may not.
test "a seed gives the same list that's mostly repeats" {
  alphabet = Alphabet.new([(:cluster("a"), 1_000_000_000_000_000), (:range('b', 'z'), 1)])
  expect list(alphabet, Target { characters: 4 }, 5) == ["aaaa", "alaa", "aoaa", "awaa", "apaa"]
}

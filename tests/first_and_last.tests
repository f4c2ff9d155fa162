// The rules never_first and never_last.
import exacttext { Alphabet, Characters, Rule, Target }
import random
import ./draws { draws, texts }

const space = Characters.cluster(" ")
const trimmed: List<Rule> = [:never_first(space), :never_last(space)]

fn alternating() -> Alphabet {
  a = Characters.cluster("a")
  Alphabet.new([(a, 1), (space, 1)], trimmed + [:never_touch(a, a), :never_touch(space, space)])
}

test "a barred character is at neither end, and an empty text has no ends" {
  (characters, text) = each((0, ""), (1, "a"), (3, "a a"))
  expect texts(alternating(), Target { characters }) == [text]
}

test "a target that needs a barred end is impossible, and uses no randomness" {
  var rng = random.new(1), untouched = random.new(1)
  target = Target { characters: each(2, 4, 1_000_000_000) }
  expect exacttext.draw(alternating(), target, edit rng) fails :impossible
  expect rng.next() == untouched.next()
}

test "each rule bars one end, and may name part of a range" {
  alphabet = Alphabet.new(
    [(:range('a', 'c'), 1)],
    [:never_first(:range('a', 'b')), :never_last(:cluster("c"))],
  )
  expect texts(alphabet, Target { characters: 2 }) == ["ca", "cb"]
  expect texts(alphabet, Target { characters: 1 }) fails :impossible
}

test "a range matches the outer code point of a cluster, and a cluster the whole character" {
  (rule, allowed) = each(
    (Rule.never_first(:range('x', 'x')), "y yx"),
    (Rule.never_last(:range('x', 'x')), "xy y"),
    (Rule.never_first(:cluster("x")), "xy y yx"),
    (Rule.never_last(:cluster("xy")), "x y yx"),
  )

  alphabet = Alphabet.new([(:range('x', 'y'), 2), (:cluster("xy"), 1), (:cluster("yx"), 1)], [rule])
  expect texts(alphabet, Target { characters: 1 }).join(" ") == allowed
}

test "the character across the boundary is barred from the ends too" {
  wide = Characters.cluster("é")
  alphabet = Alphabet.new([(:cluster("a"), 1), (wide, 1)], [:never_first(wide), :never_last(wide)])
  expect texts(alphabet, Target { characters: 3, straddle: :code_point(2) }) == ["aéa"]
  expect texts(alphabet, Target {
    characters: 3,
    straddle: :code_point(each(1, 3, 4)),
  }) fails :impossible

  expect texts(alphabet, Target { characters: 4, straddle: :code_point(4) }) == ["aééa"]
}

test "these rules are refused for the same mistakes as the others" {
  sources: List<(Characters, Size)> = [(:range('a', 'c'), 1), (space, 0)]
  backward = Characters.range('c', 'a')
  unknown = Characters.cluster(each("ab", "d", ""))
  expect Alphabet.new(
    sources,
    trimmed + [each(Rule.never_first(backward), :never_last(backward))],
  ) fails :backward_rule(2)
  expect Alphabet.new(
    sources,
    trimmed + [each(Rule.never_first(unknown), :never_last(unknown))],
  ) fails :unknown_cluster(2)
}

test "a barred character keeps its weight at every other place" {
  alphabet = Alphabet.new([(:range('a', 'z'), 3), (space, 1)], trimmed)
  drawn = draws(alphabet, Target { characters: 20 }, 2000)
  expect drawn.all(text => text.trim() == text)
  expect 23 * 360 <= drawn.sum(text => text.count(" ")) <= 27 * 360
  for at in 1..19 { expect 420 < drawn.count(text => text[at] == ' ') < 580 }
}

test "a barred character keeps its weight on both sides of a boundary in a long text" {
  alphabet = Alphabet.new([(:cluster("é"), 1), (space, 9)], trimmed)
  text = draws(alphabet, Target { bytes: 22_000, straddle: :code_point(11_000) }, 1)[0]
  expect text.trim() == text
  for side in [text[..10_999], text[11_001..]] { expect 885 < side.count("é") < 1115 }
}

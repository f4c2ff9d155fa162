// Targets with no count of bytes, whose boundary may fall in the suffix.
import exacttext { Alphabet, Plan, Straddle, Target }
import random
import ./draws { draws, texts }

fn letters(narrow: Size = 1, wide: Size = 1) -> Alphabet {
  Alphabet.new([(:cluster("a"), narrow), (:cluster("я"), wide)])
}

test "the character across the boundary may be drawn or fixed" {
  target = Target { characters: 4, suffix: "é!", straddle: :code_point(3) }
  expect texts(letters(), target) == ["aaé!", "яяé!"]
}

test "each place in the suffix can have the boundary, but a seam only for a character" {
  target = Target { characters: 4, prefix: "<", suffix: "👍🏽" }
  expect texts(letters(), Target { ..target, straddle: :code_point(8) }) == ["<aa👍🏽", "<яя👍🏽"]
  expect texts(letters(), Target { ..target, straddle: :character(8) })
    == ["<aa👍🏽", "<aя👍🏽", "<яa👍🏽", "<яя👍🏽"]
}

test "the suffix may be across the boundary with nothing drawn" {
  expect texts(letters(), Target { characters: 1, suffix: "é", straddle: :code_point(1) }) == ["é"]
}

test "a drawn character is across the boundary if the suffix can't reach it, and the reverse" {
  expect texts(letters(), Target { characters: 3, suffix: "é", straddle: :code_point(1) })
    == ["яaé", "яяé"]
  alphabet = Alphabet.new([(:cluster("a"), 1), (:cluster("bcde"), 99)])
  expect texts(alphabet, Target { characters: 2, suffix: "é", straddle: :code_point(2) }) == ["aé"]
}

test "a boundary that nothing can straddle is impossible, and uses no randomness" {
  var rng = random.new(1), untouched = random.new(1)
  target = Target { characters: 4, suffix: "éé", straddle: :code_point(each(0, 4, 6, 7)) }
  expect exacttext.draw(letters(wide: 0), target, edit rng) fails :impossible
  expect rng.next() == untouched.next()
}

test "characters follow their weights when the boundary is in a long suffix" {
  target = Target {
    characters: 4000,
    suffix: "é".repeat(2000),
    straddle: :code_point(each(3001, 4001)),
  }

  for text in draws(letters(9, 1), target, 10) { expect 145 < text.count("я") < 255 }
}

test "a text that has to be short is drawn, though its weights would make it gigabytes" {
  alphabet = Alphabet.new([(:cluster("a"), 1), (:cluster("b".repeat(20_000)), 99)], may_merge: true)
  target = Target { characters: 200_001, suffix: "é", straddle: :code_point(200_001) }
  expect draws(alphabet, target, 1) == ["a".repeat(200_000) + "é"]
}

test "the largest targets are decided" {
  n = 1 << 55
  target = Target { characters: n + 1, suffix: "é" }
  _ = Plan.new(letters(wide: 0), Target { ..target, straddle: :code_point(n + 1) })
  expect Plan.new(letters(wide: 0), Target {
    ..target,
    straddle: :code_point(n + 2),
  }) fails :impossible
}

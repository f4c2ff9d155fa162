// Targets with a prefix or a suffix.
import exacttext { Alphabet, Characters, Plan, Rule, Straddle, Target }
import random
import ../test/support/supplied { clusters }
import ./draws { draws, texts }

test "an address has its exact sizes, and no stray dot" {
  dot = Characters.cluster(".")
  alphabet = Alphabet.new(
    [(:range('a', 'z'), 1), (dot, 1), (:cluster("é"), 1)],
    [:never_first(dot), :never_last(dot), :never_touch(dot, dot)],
  )

  for text in draws(alphabet, Target { bytes: 76, characters: 52, suffix: "@example.com" }, 300) {
    expect text.ends_with("@example.com") and text.size == 76 and text.count("é") == 24
    expect not text.starts_with(".") and not text.contains("..") and not text.contains(".@")
  }
}

test "never_first and never_last apply to the drawn part, and not to the fixed ones" {
  (a, space) = (Characters.cluster("a"), Characters.cluster(" "))
  alphabet = Alphabet.new(
    [(a, 1), (space, 1)],
    [:never_touch(a, a), :never_touch(space, space), :never_first(space), :never_last(space)],
  )

  expect texts(alphabet, Target { characters: 5, prefix: "<", suffix: ">" }) == ["<a a>"]
  expect texts(alphabet, Target { characters: 4, prefix: "<", suffix: ">" }) fails :impossible
  expect texts(alphabet, Target { characters: 3, prefix: " ", suffix: " " }) == [" a "]
  expect texts(alphabet, each(Target { bytes: 1, prefix: " " }, Target { bytes: 1, suffix: " " }))
    == [" "]
}

const file_name = Target { prefix: "👍🏽", suffix: ".txt" }

test "every count is of the whole text" {
  alphabet = Alphabet.new(clusters(["a"]))
  expect texts(alphabet, Target { ..file_name, bytes: 14, code_units: 10, characters: 7 })
    == ["👍🏽aa.txt"]
  expect texts(alphabet, Target { ..file_name, bytes: 12 }) == ["👍🏽.txt"]
  expect texts(
    alphabet,
    each(
      Target { ..file_name, bytes: 11 },
      Target { ..file_name, code_units: 7 },
      Target { ..file_name, characters: 4 },
    ),
  ) fails :impossible
  expect texts(alphabet, file_name) fails :no_size
}

test "the prefix and the suffix never overlap" {
  expect texts(Alphabet.new([]), Target { bytes: 4, prefix: "ab", suffix: "ba" }) == ["abba"]
  expect texts(Alphabet.new([]), Target { bytes: 3, prefix: "ab", suffix: "ba" }) fails :impossible
}

test "a supplied cluster is one character in a fixed part" {
  alphabet = Alphabet.new(clusters(["p", "x", "&amp;"]), may_merge: each(false, true))
  target =
    each(Target { characters: 1, prefix: "&amp;" }, Target { characters: 1, suffix: "&amp;" })
  expect texts(alphabet, target) == ["&amp;"]
}

test "rules hold at each join, and inside a fixed part" {
  alphabet = Alphabet.new(clusters(["a", "b", "c"]), [:never_before(:cluster("a"), :cluster("b"))])
  expect texts(alphabet, Target { characters: 3, prefix: "a", suffix: "b" }) == ["acb"]

  target = each(
    Target { characters: 2, prefix: "a", suffix: "b" },
    Target { characters: 5, prefix: "ab" },
    Target { characters: 5, suffix: "ab" },
  )

  var rng = random.new(1), untouched = random.new(1)
  expect exacttext.draw(alphabet, target, edit rng) fails :impossible
  expect rng.next() == untouched.next()
}

test "nothing merges across a join, unless neighbors may merge" {
  accent = "\u{301}"
  target = each(Target { bytes: 3, prefix: "e" }, Target { bytes: 3, prefix: "e", suffix: accent })
  expect texts(Alphabet.new(clusters([accent])), target) fails :impossible
  expect texts(Alphabet.new(clusters([accent]), may_merge: true), Target {
    ..target,
    characters: 2,
  }) == ["e{accent}"]

  expect texts(Alphabet.new(clusters(["e", "\t"])), Target { bytes: 3, suffix: accent })
    == ["\t{accent}"]
}

test "a flag is kept from a prefix only if that ends in half of one" {
  alphabet = Alphabet.new(clusters(["🇯🇵"]))
  expect texts(alphabet, Target { characters: 2, prefix: "🇫🇷" }) == ["🇫🇷🇯🇵"]
  expect texts(alphabet, Target { characters: 3, prefix: "🇫🇷\u{1f1eb}" }) fails :impossible
}

test "a character of the prefix may be the one across the boundary" {
  alphabet = Alphabet.new(clusters(["a"]))
  target = Target { ..file_name, characters: 7 }
  expect texts(alphabet, Target { ..target, straddle: each(Straddle.character(4), :code_point(5)) })
    == ["👍🏽aa.txt"]
  expect texts(alphabet, Target {
    ..target,
    straddle: each(Straddle.code_point(4), :character(0), :character(8)),
  }) fails :impossible
}

test "a boundary is counted from the first byte of the whole text" {
  alphabet = Alphabet.new(clusters(["a", "я"]))
  target = Target { bytes: 8, prefix: "<<", suffix: "é!" }
  expect texts(alphabet, Target { ..target, straddle: :code_point(3) }) == ["<<яaé!"]
  expect texts(alphabet, Target { ..target, straddle: :code_point(6) })
    == ["<<aaaé!", "<<aяé!", "<<яaé!"]
  expect texts(alphabet, Target {
    ..target,
    straddle: :character(each(1, 2, 5, 7, 8)),
  }) fails :impossible
}

test "a plan keeps the whole target" {
  target = Target { ..file_name, bytes: 20 }
  expect Plan.new(Alphabet.new(clusters(["a"])), target).target() == target
}

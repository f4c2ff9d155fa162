// Weights and spread, on each path by which a character is picked. The seed is fixed, and each
// margin is about four standard deviations.
import exacttext { Alphabet, Characters, Target }
import ./draws { draws }

fn times(drawn: [Text], wanted: Str) -> Int { drawn.count(text => text == wanted) }

test "the character across the boundary is picked by weight" {
  alphabet = Alphabet.new([(:cluster("é"), 9), (:cluster("中"), 1)])
  drawn = draws(alphabet, Target { characters: 1, straddle: :code_point(1) }, 2000)
  expect 1745 < times(drawn, "é") < 1855
}

test "each place inside a character is a chance for it to lie across the boundary" {
  alphabet = Alphabet.new([(:cluster("a"), 50), (:cluster("é"), 3), (:cluster("😀"), 1)])
  drawn = draws(alphabet, Target { characters: 20, straddle: :code_point(10) }, 3000)
  expect 1390 < drawn.count(text => text.bytes[9..].starts_with("é")) < 1610
  for start in 7..=9 {
    expect 420 < drawn.count(text => text.bytes[start..].starts_with("😀")) < 580
  }
}

test "a character that has to come last is picked by weight" {
  (stop, comma) = (Characters.cluster("。"), Characters.cluster("、"))
  anything = Characters.range('a', '。')
  alphabet = Alphabet.new(
    [(:cluster("a"), 1), (stop, 900), (comma, 100)],
    [:never_before(stop, anything), :never_before(comma, anything)],
  )

  drawn = draws(alphabet, Target { bytes: 12, characters: 10 }, 1000)
  expect 860 < times(drawn, "aaaaaaaaa。") < 940
  expect times(drawn, "aaaaaaaaa。") + times(drawn, "aaaaaaaaa、") == 1000
}

test "characters follow their weights on both sides of the boundary" {
  alphabet = Alphabet.new([(:cluster("a"), 9), (:cluster("é"), 1)])
  text = draws(alphabet, Target { bytes: 22_000, straddle: :code_point(11_000) }, 1)[0]
  for side in [text[..10_999], text[11_001..]] { expect 885 < side.count("é") < 1115 }
}

test "forced characters are spread through each side of the boundary" {
  // The side that isn't empty has to have 500 of each character.
  alphabet = Alphabet.new([(:cluster("a"), 1000), (:cluster("é"), 1)])
  target = Target { bytes: 1502, characters: 1001, straddle: :code_point(each(1, 1501)) }
  expect 218 < draws(alphabet, target, 1)[0].first_chars(500).count("é") < 282
}

test "a forced character is as likely at one place as at another" {
  alphabet = Alphabet.new([(:cluster("a"), 1000), (:cluster("é"), 1)])
  drawn = draws(alphabet, Target { bytes: 5, characters: 4 }, 2000)
  for text in ["éaaa", "aéaa", "aaéa", "aaaé"] { expect 420 < times(drawn, text) < 580 }
}

test "a range's weight is shared evenly, and overlapping weights add up" {
  // The surrogates get no share, and the rule splits the range into kinds without forbidding a
  // pair.
  alphabet = Alphabet.new(
    [(:range('\u{d7fd}', '\u{e001}'), 5), (:range('\u{e001}', '\u{e002}'), 4), (:cluster("a"), 1)],
    [:never_before(:cluster("\u{d7fe}"), :range('z', 'z'))],
  )

  text = draws(alphabet, Target { characters: 10_000 }, 1)[0]
  for char in "a\u{d7fd}\u{d7fe}\u{d7ff}\u{e000}".chars { expect 880 < text.count("{char}") < 1120 }
  expect 2815 < text.count("\u{e001}") < 3185 and 1840 < text.count("\u{e002}") < 2160
}

test "a weight of 0 leaves a source out, even if the target needs it" {
  alphabet = Alphabet.new([(:cluster("a"), 1), (each(:cluster("é"), :range('é', 'ü')), 0)])
  expect draws(alphabet, Target { bytes: 2, characters: 1 }, 1) fails :impossible
}

test "all of a long range is drawn from" {
  alphabet = Alphabet.new([(:range('\u{4e00}', '\u{8dff}'), 1)])
  chars = draws(alphabet, Target { characters: 8000 }, 1)[0].char_list()
  for quarter in 0..4 {
    expect 1845 < chars.count(char => (Int(char) - 0x4e00) / 0x1000 == quarter) < 2155
  }
}

test "forced characters are spread through all of a long text" {
  alphabet = Alphabet.new([(:cluster("a"), 1000), (:cluster("é"), 1)])
  chars = draws(alphabet, Target { bytes: 15_000, characters: 10_000 }, 1)[0].char_list()
  for tenth in chars.chunks(1000) { expect 440 < tenth.count(char => char == 'é') < 560 }
}

test "a character that can't come first keeps its weight afterward" {
  // Only "x" can make the size odd, and it can only come first.
  alphabet = Alphabet.new(
    [(:cluster("x"), 1), (:cluster("é"), 1), (:cluster("😀"), 1)],
    [:never_before(:range('x', '😀'), :cluster("x"))],
  )

  for text in draws(alphabet, Target { bytes: 3001 }, 20) {
    expect text.starts_with("x") and 415 < text.count("é") < 585
  }
}

test "a character that can only come last gets its weight there, though no target forces it" {
  stop = Characters.cluster("。")
  alphabet = Alphabet.new([(:cluster("a"), 1), (stop, 9)], [:never_before(stop, :range('a', '。'))])
  drawn = draws(alphabet, Target { characters: each(10, 1500) }, 100)
  expect 78 < drawn.count(text => text.ends_with("。")) < 100
}

test "an accent that can only come first gets its weight there, before a boundary" {
  alphabet = Alphabet.new([(:cluster("é"), 1), (:cluster("\u{301}"), 1)])
  count = each(20, 1500)
  drawn = draws(alphabet, Target { characters: count, straddle: :code_point(2 * count - 1) }, 100)
  expect 30 < drawn.count(text => text.starts_with("\u{301}")) < 70
}

test "a character that didn't fit at the start is drawn as soon as it does" {
  // The size is odd, so an "a" has to come before the first "é".
  (narrow, wide) = (Characters.cluster("a"), Characters.cluster("é"))
  alphabet = Alphabet.new([(narrow, 1), (wide, 99)], [:never_before(wide, narrow)])
  drawn = draws(alphabet, Target { bytes: each(21, 3001) }, 100)
  expect drawn.count(text => text.starts_with("aé")) > 94
}

test "a character doesn't lose its weight because another led to a dead end" {
  // The target has no room for "é", and needs an "a" before the first "bb".
  pair = Characters.cluster("bb")
  alphabet = Alphabet.new(
    [(:cluster("a"), 1), (pair, 99), (:cluster("é"), 99)],
    [:never_before(pair, :cluster("a")), :never_before(pair, :cluster("é"))],
  )

  drawn = draws(alphabet, Target { bytes: 3001, code_units: 3001 }, 100)
  expect drawn.count(text => text.starts_with("abb")) > 94
}

test "a large character, or a few that belong together, can end a long text" {
  (a, ending) = (Characters.cluster("a"), each("e" + "\u{301}".repeat(100), "é"))
  (closing, stop) = (Characters.cluster(ending), Characters.cluster("。"))
  alphabet = Alphabet.new(
    [(a, 1), (closing, 99), (stop, 1)],
    [
      :never_before(closing, a),
      :never_before(closing, closing),
      :never_before(stop, :range('a', '。')),
    ],
  )

  drawn = draws(alphabet, Target { bytes: 1000 }, 100)
  expect drawn.count(text => text.ends_with("{ending}。")) > 94
}

test "a character that only fits in the middle of a long text is picked by weight" {
  // One stop or comma has to come between the letters of one byte and those of two.
  (narrow, wide) = (Characters.cluster("a"), Characters.cluster("é"))
  (stop, comma) = (Characters.cluster("。"), Characters.cluster("、"))
  alphabet = Alphabet.new(
    [(narrow, 1), (wide, 1), (stop, 900), (comma, 100)],
    [
      :never_touch(narrow, wide),
      :never_before(wide, :range('、', '。')),
      :never_before(stop, narrow),
      :never_before(comma, narrow),
      :never_touch(:range('、', '。'), :range('、', '。')),
    ],
  )

  drawn = draws(alphabet, Target { bytes: 603, characters: 401 }, 400)
  expect 336 < drawn.count(text => text.contains("a。é")) < 384
}

test "each side of a boundary ends by weight, however long the other is" {
  // An accent can only come first, and a number sign only last.
  alphabet = Alphabet.new([(:cluster("é"), 1), (:cluster("\u{301}"), 1), (:cluster("\u{600}"), 1)])
  drawn = draws(alphabet, Target { characters: 500, straddle: :code_point(each(201, 801)) }, 100)
  expect 30 < drawn.count(text => text.starts_with("\u{301}")) < 70
  expect 30 < drawn.count(text => text.ends_with("\u{600}")) < 70
}

test "a character with no room after one neighbor keeps its weight after another" {
  // Every other character has to be "é". The second rule only puts "b" in a kind of its own.
  wide = Characters.cluster("é")
  alphabet = Alphabet.new(
    [(:cluster("a"), 9), (:cluster("b"), 1), (wide, 1)],
    [:never_touch(wide, wide), :never_before(:cluster("b"), :range('z', 'z'))],
  )

  drawn = draws(alphabet, Target { bytes: 8, characters: 5 }, 1000)
  expect 760 < times(drawn, "éaéaé") < 860
}

import exacttext { Alphabet, Characters, Plan, Straddle, Target }
import random
import unicode
import ../test/support/supplied { clusters }
import ./draws { texts }
import ./model { Model }

fn thumbs() -> Alphabet { Alphabet.new([(:range('a', 'z'), 5), (:cluster("👍🏽"), 1)]) }

// How far into a character byte 100 falls, over many draws.
fn depths(straddle: Straddle) -> List<Int> {
  plan = Plan.new(thumbs(), Target { bytes: 200, characters: 130, straddle })
  var rng = random.new(1), seen = Set<Int>()
  for _ in 0..200 {
    text = plan.draw(edit rng)
    expect text.size == 200 and unicode.grapheme_count(text) == 130
    _ = seen.add(100 - unicode.grapheme_start(text, 100))
  }

  seen.keys().sorted()
}

test "the boundary falls at every place inside a character, and never at its edge" {
  expect depths(:character(100)) == [1, 2, 3, 4, 5, 6, 7]
}

test "a boundary inside a code point avoids a cluster's seam" {
  expect depths(:code_point(100)) == [1, 2, 3, 5, 6, 7]
}

test "nothing can straddle the start or the end" {
  expect Plan.new(thumbs(), Target {
    bytes: 20,
    straddle: :character(each(0, 20, 21)),
  }) fails :impossible
}

test "a text of single bytes can't straddle anything" {
  n = each(10, 1_000_000_000)
  expect Plan.new(thumbs(), Target {
    bytes: n,
    characters: n,
    straddle: :character(5),
  }) fails :impossible
}

expect Plan.new(thumbs(), Target { straddle: :character(5) }) fails :no_size

test "characters of one size are told apart by their seams" {
  (ideograph, accented) = ("\u{20000}", "\u{438}\u{301}")
  alphabet = Alphabet.new(
    each(
      [(Characters.cluster(ideograph), Size(1)), (:cluster(accented), 1)],
      [(Characters.cluster(accented), Size(1)), (:cluster(ideograph), 1)],
    )
  )

  expect texts(alphabet, Target { bytes: 4, straddle: :code_point(2) }) == [ideograph]
  expect texts(alphabet, Target { bytes: 4, straddle: :code_point(1) }) == [accented, ideograph]
  expect texts(alphabet, Target { bytes: 4, straddle: :character(2) }) == [accented, ideograph]
}

test "every boundary is straddled by exactly the texts that the model gives" {
  // Each has four bytes and two code units, and its seam at a different place, if it has one.
  characters: List<Text> = ["\u{20000}", "a\u{20d7}", "\u{438}\u{301}", "\u{2202}x"]
  alphabet = Alphabet.new(clusters(characters), may_merge: true)
  boundary = Size(each(0..10))
  target = Target { bytes: 8, straddle: each(Straddle.code_point(boundary), :character(boundary)) }

  expected = Model { characters, forbidden: [], may_merge: true }.rows(2)
    .filter(row => model.meets(row, target))
    .map(row => row.join(""))
  if expected.is_empty() {
    expect texts(alphabet, target) fails :impossible
  } else {
    expect texts(alphabet, target) == expected.sorted()
  }
}

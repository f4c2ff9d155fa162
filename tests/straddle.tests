import exacttext { Alphabet, Plan, Straddle, Target }
import random
import unicode

fn thumbs() -> Alphabet { Alphabet.new([(:range('a', 'z'), 5), (:cluster("👍🏽"), 1)]) }

// How far into a character byte 100 falls, over many draws.
fn depths(straddle: Straddle) -> List<Int> {
  plan = Plan.new(thumbs(), Target { bytes: 200, characters: 130, straddle })
  var rng = random.new(1), seen = Set<Int>()
  for _ in 0..200 {
    text = plan.draw(edit rng)
    expect text.size == 200 and unicode.grapheme_count(text) == 130
    _ = seen.add(100 - unicode.grapheme_start(text, 100))
  }

  seen.keys().sorted()
}

test "the boundary falls at every place inside a character, and never at its edge" {
  expect depths(:character(100)) == [1, 2, 3, 4, 5, 6, 7]
}

test "a boundary inside a code point avoids a cluster's seam" {
  expect depths(:code_point(100)) == [1, 2, 3, 5, 6, 7]
}

test "nothing can straddle the start or the end" {
  expect Plan.new(thumbs(), Target {
    bytes: 20,
    straddle: :character(each(0, 20, 21)),
  }) fails :impossible
}

test "a text of single bytes can't straddle anything" {
  n = each(10, 1_000_000_000)
  expect Plan.new(thumbs(), Target {
    bytes: n,
    characters: n,
    straddle: :character(5),
  }) fails :impossible
}

expect Plan.new(thumbs(), Target { straddle: :character(5) }) fails :no_size

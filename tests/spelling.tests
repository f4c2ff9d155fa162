// A text reads back, from the left and longest first, as it was made.
import exacttext { Alphabet, Characters, Target }
import ../test/support/supplied { clusters }
import ./draws { draws, texts }
import ./model { Model }

test "a cluster isn't spelled from a range" {
  alphabet = Alphabet.new([(:range('c', 'h'), 1), (:cluster("ch"), 1)])
  drawn = Set.of(draws(alphabet, Target { bytes: 2, characters: 2 }, 1000))
  expect drawn.size == 6 * 6 - 1 and not drawn.has("ch")
}

test "a cluster isn't spelled from a shorter one" {
  alphabet = Alphabet.new(clusters(["ab", "c", "abc"]))
  expect texts(alphabet, Target { bytes: 3, characters: 2 }) == ["cab"]
}

test "a cluster may be spelled if neighbors may merge, or if its weight is 0" {
  halves = clusters(["c", "h"])
  alphabet = each(
    Alphabet.new(halves + [(:cluster("ch"), 1)], may_merge: true),
    Alphabet.new(halves + [(:cluster("ch"), 0)]),
  )

  expect texts(alphabet, Target { bytes: 2, characters: 2 }) == ["cc", "ch", "hc", "hh"]
}

test "a cluster's letters may appear if they begin inside another cluster" {
  alphabet = Alphabet.new(clusters(["xc", "h", "ch"]))
  expect texts(alphabet, Target { bytes: 3, characters: 2 }) == ["chh", "hch", "hxc", "xch"]
}

test "a cluster isn't spelled from the end of a prefix" {
  alphabet = Alphabet.new(clusters(["p", "x", "&amp;"]))
  expect texts(alphabet, Target { bytes: 4, prefix: "&am" }) == ["&amx"]
  expect texts(alphabet, Target { bytes: 4, prefix: "&a=" }) == ["&a=p", "&a=x"]
  expect texts(alphabet, Target { bytes: 9, prefix: "&amp;&am" }) == ["&amp;&amx"]
  expect texts(alphabet, Target { bytes: 4, prefix: "&am", suffix: "p" }) fails :impossible
  expect texts(alphabet, Target { bytes: 5, prefix: "&am", suffix: "p" }) == ["&amxp"]
}

test "a prefix may begin several clusters, but not from inside a character" {
  alphabet = Alphabet.new(clusters(["abx", "by", "cb"]) + [(:range('x', 'z'), 9)])
  expect texts(alphabet, Target { bytes: 3, prefix: "ab" }) == ["abz"]
  expect texts(alphabet, Target { bytes: 3, prefix: "cb" }) == ["cbx", "cby", "cbz"]
}

test "a cluster isn't spelled into a suffix" {
  alphabet = Alphabet.new(clusters(["&", "x", "&amp;"]))
  expect texts(alphabet, Target { bytes: 5, suffix: "amp;" }) == ["xamp;"]
}

test "a fixed part may hold what could not be drawn" {
  alphabet = Alphabet.new(clusters([".", "...", "a"]))
  expect texts(alphabet, Target { bytes: 7, prefix: "../", suffix: "/.." })
    == [".././..", "../a/.."]
}

test "a prefix may spell a cluster if neighbors may merge, or if its weight is 0" {
  alphabet = each(
    Alphabet.new(clusters(["h", "ch"]), may_merge: true),
    Alphabet.new(clusters(["h"]) + [(:cluster("ch"), 0)]),
  )

  expect texts(alphabet, Target { bytes: 2, characters: 2, prefix: "c" }) == ["ch"]
}

test "a letter that can't follow the prefix takes only its own weight from its range" {
  alphabet = Alphabet.new([(:range('g', 'j'), 4), (:cluster("é"), 1), (:cluster("ch"), 1)])
  drawn = draws(alphabet, Target { characters: 3, prefix: "c" }, 3000)
  expect not drawn.any(text => text.starts_with("ch"))
  for first in ["g", "i", "j", "é"] {
    expect 510 < drawn.count(text => text.starts_with("c{first}")) < 690
  }

  for last in ["g", "i", "j", "é"] { expect 410 < drawn.count(text => text.ends_with(last)) < 590 }
}

test "the rarest letter follows the prefix if the commonest can't" {
  alphabet = Alphabet.new([(:cluster("h"), 1 << 56), (:cluster("x"), 1), (:cluster("ch"), 1)])
  expect texts(alphabet, Target { bytes: 3, characters: 3, prefix: "c" }) == ["cxh"]
}

// Counts a text's characters as a tester would, by taking the longest one that fits at each place.
fn count_characters(text: Str, characters: [Text]) -> Int {
  var rest = text, count = 0
  while not rest.is_empty() {
    next = characters.filter(each => rest.starts_with(each)).max_by(each => each.size)
      else panic("a text is made of its characters")
    rest = rest[next.size..]
    count += 1
  }

  count
}

// Words are made of these. The third is a grapheme of two code points, which begins with the first.
const letters: List<Text> = ["a", "é", "a\u{301}", "b"]

type Letter = Int where 0 <= it < 4
type Word = List<Letter> where 1 <= it.size <= 4
type Cut = Int where 1 <= it <= 3

test "a text reads back as the characters that were drawn" (word: Word, cut: Cut, other: Word) {
  // The start of a word is always supplied too, since that is what could spell it.
  words = [word, word.first_items(cut), other].map(each => each.map(at => letters[at]).join(""))
  alphabet = Alphabet.new(clusters(words) + [(:range('a', 'b'), 4), (:range('é', 'é'), 2)])
  characters = Set.of(words + ["a", "b", "é"]).keys()

  for text in texts(alphabet, Target { characters: 5 }) {
    expect count_characters(text, characters) == 5
  }

  // Nothing more is kept apart than README.md says.
  pairs = Model { characters, forbidden: [], may_merge: false }.rows(2).filter(row => row.size == 2)
  expect Set.of(draws(alphabet, Target { characters: 2 }, 2000))
    == Set.of(pairs.map(row => row.join("")))
}

test "the guard on spelling comes before the weights" {
  var sources: List<(Characters, Size)> = [(:range('1', '9'), 9000)]
  for number in 10..=99 { sources.push((:cluster("{number}"), 1)) }

  // Only the last of the ten characters can be a single digit.
  drawn = draws(Alphabet.new(sources), Target { characters: 10 }, 100)
  expect drawn.all(text => text.size >= 19) and drawn.any(text => text.size == 19)
}

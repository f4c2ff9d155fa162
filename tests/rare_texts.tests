// Lists that need texts which a plan seldom or never draws.
import exacttext { Alphabet, Target }
import random
import ../test/support/supplied { clusters, weighted }
import ./draws { available_for, list }
import ./model

const heavy: Size = 1_000_000_000_000_000

test "a list gets a text that's too unlikely for a plan ever to draw" {
  alphabet = Alphabet.new(weighted([("a", 1 << 56), ("b", 1)]))
  expect list(alphabet, Target { characters: 1 }, 2) == ["a", "b"]
  _ = list(alphabet, Target { characters: 12 }, 4096)
}

test "a list has no more rare characters than it needs, and they fall anywhere" {
  alphabet = Alphabet.new(weighted([("a", heavy), ("b", 1)]))
  texts = list(alphabet, Target { characters: 20 }, 1 + 20 + 190)
  expect texts.map(text => text.count("b")) == [0] + List.filled(20, 1) + List.filled(190, 2)

  places = List.filled_by(200, seed => list(alphabet, Target { characters: 5 }, 2, seed)[1])
  expect Set.of(places).size == 5
}

test "a seed gives the same rare texts again" {
  alphabet = Alphabet.new([(:cluster(" "), heavy), (:range('a', 'z'), 1)])
  target = Target { characters: 8 }
  expect list(alphabet, target, 100, 7) == list(alphabet, target, 100, 7)
  expect list(alphabet, target, 100, 7) != list(alphabet, target, 100, 8)
}

test "rare characters keep their weights among themselves" {
  alphabet = Alphabet.new([
    (:cluster(" "), heavy),
    (:range('a', 'z'), 1),
    (:range('a', 'a'), 1),
    (:range('а', 'я'), 2),
    (:cluster("a\u{301}"), 4),
  ])

  seconds = List.filled_by(4000, seed => list(alphabet, Target { characters: 1 }, 2, seed)[1])
  expect 440 <= seconds.count(text => text == "a") <= 600
  expect 900 <= seconds.count(text => text.size == 2) <= 1100
  expect 1880 <= seconds.count(text => text == "a\u{301}") <= 2120
}

test "a rare letter stays rare, though a common cluster begins with it" {
  alphabet = Alphabet.new(weighted([("e\u{301}", heavy), ("e", 1), ("x", 1_000_000)]))
  expect list(alphabet, Target { characters: 6 }, 7)
    .all(text => text.count("e") == text.count("\u{301}"))
}

test "a rare character may be across the boundary" {
  alphabet = Alphabet.new(weighted([("a", heavy), ("中", heavy), ("😀", 1), ("é", 1), ("👍🏽", 1)]))
  target = Target { characters: 1, straddle: each(:code_point(1), :character(1)) }
  expect Set.of(list(alphabet, target, 4)) == Set.of(["中", "😀", "é", "👍🏽"])
}

test "a list gets the texts of every place in the suffix, and those with a drawn character across" {
  alphabet = Alphabet.new(weighted([("a", heavy), ("é", 1), ("中", 1), ("😀", 1)]))
  target = Target { characters: 3, straddle: :code_point(3), suffix: "中中" }
  expect list(alphabet, target, 3).sorted() == ["a中中", "é中中", "😀中中"]
  expect available_for(alphabet, target, 4) == 3
}

test "a text with countless parses is in a list just once" {
  target = Target { bytes: 200 }
  expect available_for(Alphabet.new(clusters(["a", "aa"]), may_merge: true), target, 2) == 1

  alphabet = Alphabet.new(weighted([("a", heavy), ("aa", heavy), ("b", 1)]), may_merge: true)
  expect list(alphabet, target, 201).all(text => text.size == 200 and text.count("b") <= 1)
}

fn ideograph(at: Int) -> Text {
  "{Char.of(u32(0x4e00 + at)) else panic("it's an ideograph")}"
}

test "a list may have every text of a wide table, whose entries overlap and spell each other" {
  var rng = random.new(each(1..=3))
  entries = List.filled_by(70, _ => {
    List.filled_by(Size(rng.between(1, 3)), _ => ideograph(rng.below(40))).join("")
  })

  target = Target { characters: 2, straddle: each(none, :character(3), :code_point(5)) }
  rows = entries.flat_map(first => entries.map(second => [first, second]))
  wanted = Set.of(rows.filter(row => model.meets(row, target)).map(row => row.join("")))
  alphabet =
    Alphabet.new(weighted(entries.map(entry => (entry, Size(1 << rng.below(50))))), may_merge: true)
  expect Set.of(list(alphabet, target, wanted.size)) == wanted
  expect available_for(alphabet, target, wanted.size + 1) == wanted.size
}

test "the entries of a wide table keep their weights, on either side of a boundary and across it" {
  // The even entries have three quarters of the table's weight, and the first ten a tenth of it.
  entries = List.filled_by(100, at => ("{ideograph(at)}\u{fe00}", Size(3 - 2 * (at % 2))))
  alphabet = Alphabet.new(weighted(entries + [("龍\u{fe00}", heavy)]))
  target = Target { characters: 3, straddle: :code_point(each(7, 10)) }
  seconds = List.filled_by(1500, seed => list(alphabet, target, 2, seed)[1].char_list())
  rare = seconds.flat_map(chars => chars.filter(char => char < '\u{4e64}'))
  expect rare.size == 1500
  expect 1058 <= rare.count(char => Int(char) % 2 == 0) <= 1192
  expect 104 <= rare.count(char => char < '\u{4e0a}') <= 196
  for place in [0, 2, 4] {
    expect 427 <= seconds.count(chars => chars[place] != '龍') <= 573
  }
}

// Rules that begin or end inside a source's range, so that only some of its characters match.
import exacttext { Alphabet, Characters, Rule, Target }
import ./draws { texts }
import ./model { Model }

test "a rule may begin inside a range" {
  late = Characters.range('c', 'd')
  alphabet = Alphabet.new([(:range('a', 'd'), 1)], [:never_touch(late, late)])
  expect texts(alphabet, Target { characters: 2 }).join(" ")
    == "aa ab ac ad ba bb bc bd ca cb da db"
}

test "a rule may end inside a range" {
  early = Characters.range('a', 'b')
  alphabet = Alphabet.new([(:range('a', 'd'), 1)], [:never_touch(early, early)])
  expect texts(alphabet, Target { characters: 2 }).join(" ")
    == "ac ad bc bd ca cb cc cd da db dc dd"
}

// Each has six consecutive characters, of which the middle four are the source. They lie among the
// letters, across a change of width, across the surrogates, and where the accents begin.
const stretches: List<Text> = [
  "abcdef",
  "\u{7fd}\u{7fe}\u{7ff}\u{800}\u{801}\u{802}",
  "\u{d7fd}\u{d7fe}\u{d7ff}\u{e000}\u{e001}\u{e002}",
  "\u{2fc}\u{2fd}\u{2fe}\u{2ff}\u{300}\u{301}",
]

// Every range among `chars`, and each of the source's characters as a cluster.
fn halves(chars: [Char]) -> List<Characters> {
  var found = chars[1..5].map(char => Characters.cluster("{char}"))
  for at, first in chars {
    for last in chars[at..] { found.push(:range(first, last)) }
  }

  found
}

test "wherever a rule's edges fall, exactly the pairs that it allows are drawn" {
  chars = stretches[each(0..stretches.size)].char_list()
  source = Characters.range(chars[1], chars[4])
  half = halves(chars)[each(0..25)]
  forbidden = [each(Rule.never_before(half, source), Rule.never_before(source, half))]

  expected = Model { characters: chars[1..5].map(char => "{char}"), forbidden, may_merge: false }
  pairs = expected.rows(2).filter(row => row.size == 2).map(row => row.join("")).sorted()
  alphabet = Alphabet.new([(source, 1)], forbidden)
  if pairs.is_empty() {
    expect texts(alphabet, Target { characters: 2 }) fails :impossible
  } else {
    expect texts(alphabet, Target { characters: 2 }) == pairs
  }
}

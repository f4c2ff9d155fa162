import ../../alphabet/alphabet { Alphabet, kinds_of }

// The sources have to be of one kind.
fn lexicon_of(sources: [(Characters, Size)]) -> Lexicon {
  Lexicon.of(kinds_of(Alphabet.new(sources, [], may_merge: true)), from_anywhere: true)
}

// Each way to read the rest, with a stretch's first code point standing for it, and its weight.
fn Lexicon.readings(self, start: Unread) -> List<(Text, F64)> {
  var readings = List<(Text, F64)>(), waiting: List<(Text, Unread)> = [("", start)]
  while waiting.pop() is some((before, unread)) {
    for (symbol, part) in @parts(unread, each => each) {
      text = "{before}{Char(u8(@codes(symbol).first))}"
      if @after(part) is some(rest) {
        waiting.push((text, rest))
      } else {
        readings.push((text, @weight(part)))
      }
    }
  }

  readings.sorted_by(((text, _)) => text)
}

test "a character is read back to its start, and then on to its end" {
  lexicon = lexicon_of([(:cluster("cat"), 1), (:cluster("bat"), 2), (:cluster("cow"), 4)])
  expect lexicon.readings(lexicon.all_of(0, 0)) == [("bat", 2.0), ("cat", 1.0), ("cow", 4.0)]
  expect lexicon.readings(lexicon.all_of(0, 1)) == [("abt", 2.0), ("act", 1.0), ("ocw", 4.0)]
  expect lexicon.readings(lexicon.all_of(0, 2)) == [("tab", 2.0), ("tac", 1.0), ("woc", 4.0)]
}

test "sources that overlap are cut into stretches, whose weights add up" {
  lexicon = lexicon_of([(:range('a', 'f'), 6), (:range('e', 'h'), 8), (:cluster("b"), 9)])
  expect lexicon.readings(lexicon.all_of(0, 0))
    == [("a", 1.0), ("b", 10.0), ("c", 2.0), ("e", 6.0), ("g", 4.0)]
}

test "a light entry keeps its weight beside a heavy one" {
  lexicon = lexicon_of([(:cluster("a"), 1 << 56), (:cluster("b"), 1)])
  expect lexicon.readings(lexicon.all_of(0, 0))[1] == ("b", 1.0)
}

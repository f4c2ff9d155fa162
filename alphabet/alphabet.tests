import random

test "a range's weight is shared among its widths" {
  alphabet =
    Alphabet.new([(:range('\u{7f}', '\u{82}'), 8), (:cluster("€"), 5), (:cluster("😀"), 0)])
  expect alphabet.kinds.map(kind => (kind.size.bytes, kind.weight))
    == [(1, 2.0), (2, 6.0), (3, 5.0)]
}

test "a kind's characters are picked by weight" {
  alphabet = Alphabet.new([(:range('a', 'b'), 2), (:cluster("z"), 8)])
  var text = "", rng = random.new(1)
  for _ in 0..10_000 { alphabet.kinds[0].write(edit text, edit rng) }
  expect 900 < text.count("a") < 1100 and 900 < text.count("b") < 1100
  expect text.count("a") + text.count("b") + text.count("z") == 10_000
}

expect Alphabet.new([(:range('a', 'a'), 1), (:range('b', 'a'), 1)]) fails :empty_source(1)
expect Alphabet.new([(:cluster(""), 1)]) fails :empty_source(0)

// One or more of each class in UAX 29, mostly other than those that the code uses as samples, and
// clusters whose whole text decides what may follow.
const samples: List<Text> = [
  "\r",
  "\n",
  "\t",
  "\u{200b}",
  "x",
  "中",
  "\u{300}",
  "\u{200c}",
  "\u{200d}",
  "\u{903}",
  "\u{e33}",
  "\u{fe0f}",
  "\u{1f3fd}",
  "\u{605}",
  "\u{d4e}",
  "\u{1105}",
  "\u{1165}",
  "\u{11ab}",
  "개",
  "각",
  "\u{16d63}",
  "\u{1f1ef}",
  "🇯🇵",
  "🇯🇵\u{1f1ef}",
  "©",
  "👩",
  "👩\u{200d}",
  "👩🏽\u{200d}",
  "x\u{200d}",
  "\u{937}",
  "\u{94d}",
  "\u{995}\u{9cd}",
  "\u{995}\u{9cd}\u{200d}",
  "x\u{94d}",
  "\r\n",
  "x\r",
  "\u{605}\u{1f1ef}",
]

test "the mergers are exactly the neighbors whose graphemes change when they touch" {
  for left in samples {
    for right in samples {
      apart = unicode.graphemes(left).list() + unicode.graphemes(right).list()
      joined = left + right
      expect Merger.all.any(merger => merger.has_left(left) and merger.has_right(right))
        == (unicode.graphemes(joined).list() != apart)
    }
  }
}

test "a range is split where the accents begin and end" {
  expect merger_changes(:range('\u{2f0}', '\u{37f}'), Merger.all) == [0x300, 0x370]
}

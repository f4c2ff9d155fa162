// Draws long lists, including those that a plan alone would never finish.
import exacttext { Alphabet, Target, TooFewTexts, draw_distinct }
import random

data Missed { count: Size }
data TooSlow { took: Duration }

fn list(alphabet: Alphabet, target: Target, count: Size) -> List<Text> {
  var rng = random.new(1)
  texts = draw_distinct(alphabet, target, count, edit rng)
  if texts.size != count or Set.of(texts).size != count { fail Missed { count } }
  texts
}

fn main() {
  words = Alphabet.new([(:range('a', 'z'), 3), (:cluster(" "), 1)])
  start = Clock.monotonic()
  _ = list(words, Target { characters: 20 }, 100_000)
  took = Clock.monotonic() - start
  if took > 10s { fail TooSlow { took } }

  // This is every text that there is.
  _ = list(
    Alphabet.new([(:range('一', '龥'), 1), (:range('a', 'z'), 1)]),
    Target { bytes: 3 },
    38_478,
  )

  lopsided = Alphabet.new([(:range('b', 'z'), 1), (:cluster("a"), 1_000_000_000_000)])
  _ = list(lopsided, Target { characters: 20 }, 100_000)
  _ = list(lopsided, Target { characters: 200_000 }, 3)

  _ = list(
    Alphabet.new([(:cluster("я"), 1)]),
    Target { characters: 1_000_000 },
    2,
  ) catch TooFewTexts { available: 1 } {
    return
  }

  fail Missed { count: 2 }
}

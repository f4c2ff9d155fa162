import exacttext { Alphabet, Characters, Plan, Rule, Target }
import random
import unicode
import ./draws { draws, texts }

const letters = Characters.range('a', 'c')

test "never_before forbids one order, and never_touch both" {
  alphabet = Alphabet.new(
    [(letters, 1)],
    [:never_before(:cluster("b"), :range('a', 'b')), :never_touch(:cluster("a"), :range('c', 'z'))],
  )

  expect texts(alphabet, Target { bytes: 2 }) == ["aa", "ab", "bc", "cb", "cc"]
}

test "a range in a rule matches the end of a cluster that touches" {
  accented = "e\u{301}"
  alphabet = Alphabet.new(
    [(:cluster("-"), 1), (:cluster(accented), 1)],
    [:never_touch(:cluster("-"), :range('a', 'z'))],
  )

  expect texts(alphabet, Target { bytes: 4, characters: 2 }) == ["{accented}-"]
}

test "a mixture with the right sizes is impossible if it can't be put in order" {
  wide = Characters.cluster("é")
  alphabet = Alphabet.new([(:cluster("a"), 99), (wide, 1)], [:never_touch(wide, wide)])
  expect texts(alphabet, Target { bytes: 8, characters: 5 }) == ["éaéaé"]

  n = each(2, 1_000_000_000)
  expect Plan.new(alphabet, Target { bytes: 3 * n + 1, characters: 2 * n }) fails :impossible
}

test "a rule that can match nothing is refused" {
  expect Alphabet.new(
    [(letters, 1)],
    [:never_touch(letters, :range('c', 'a'))],
  ) fails :backward_rule(0)
  expect Alphabet.new(
    [(letters, 1)],
    [:never_before(:cluster(each("ab", "d", "")), letters)],
  ) fails :unknown_cluster(0)
}

test "a refusal says which rule is at fault" {
  good = Rule.never_touch(letters, letters)
  expect Alphabet.new(
    [(letters, 1)],
    [good, :never_before(:range('c', 'a'), letters)],
  ) fails :backward_rule(1)
  expect Alphabet.new(
    [(letters, 1)],
    [good, good, :never_touch(letters, :cluster("d"))],
  ) fails :unknown_cluster(2)
}

test "a rule may name a cluster whose weight is 0" {
  alphabet =
    Alphabet.new([(letters, 1), (:cluster("-"), 0)], [:never_touch(:cluster("-"), letters)])
  expect texts(alphabet, Target { bytes: 1 }) == ["a", "b", "c"]
}

test "neighbors that would merge are kept apart, unless they may merge" {
  sources: List<(Characters, Size)> = [(:cluster("\r"), 1), (:cluster("\n"), 1)]
  target = Target { characters: 2 }
  expect texts(Alphabet.new(sources), target) == ["\n\n", "\n\r", "\r\r"]
  expect texts(Alphabet.new(sources, may_merge: true), target) == ["\n\n", "\n\r", "\r\n", "\r\r"]
}

test "half a flag never comes before a flag, which would split it" {
  alphabet = Alphabet.new([(:cluster("🇯🇵"), 1), (:cluster("\u{1f1eb}"), 1)])
  expect texts(alphabet, Target { bytes: 12 }) == ["🇯🇵\u{1f1eb}"]
}

test "a cluster isn't spelled by accident" {
  alphabet = Alphabet.new([(:cluster("c"), 1), (:cluster("h"), 1), (:cluster("ch"), 1)])
  expect texts(alphabet, Target { bytes: 2, characters: 2 }) == ["cc", "hc", "hh"]
  expect texts(alphabet, Target { bytes: 2, characters: 1 }) == ["ch"]
}

test "a character that nothing may follow comes last if the target needs it" {
  stop = Characters.cluster("。")
  alphabet = Alphabet.new([(:cluster("a"), 1), (stop, 1)], [:never_before(stop, :range('a', '。'))])
  var rng = random.new(1)
  expect exacttext.draw(alphabet, Target { bytes: 3003, characters: 3001 }, edit rng)
    == "a".repeat(3000) + "。"
}

// README.md names the version.
expect unicode.version == "17.0.0"

test "a range's marks never follow a letter, and may begin a text" {
  thai = Alphabet.new([(:range('\u{e01}', '\u{e3a}'), 1)])
  drawn = draws(thai, Target { characters: 5 }, 300).map(text => text.char_list())
  expect drawn.any(chars => is_thai_mark(chars[0]))
  expect drawn.all(chars => not chars[1..].any(is_thai_mark))
}

fn is_thai_mark(char: Char) -> Bool { char is '\u{e31}' | '\u{e33}'..='\u{e3a}' }

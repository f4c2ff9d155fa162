import ../alphabet/alphabet { Alphabet }
import ../alphabet/frame { Frame }
import ./course { Course }
import ./target { Target }

fn count(sources: [Characters], target: Target, limit: Size = 1_000_000_000_000_000) -> Size {
  alphabet = Alphabet.new(sources.map(source => (source, Size(1))), [], may_merge: true)
  frame = Frame.of(alphabet, [], []) else panic("there are no fixed parts")
  filler = Filler.of(Course { frame: Frozen.of(frame), target }) else panic("the target can be met")
  Tree.of(filler).count_up_to(limit)
}

test "texts are counted without listing them, and no further than the limit" {
  expect count([:range('a', 'z')], Target { characters: 0 }) == 1
  expect count([:range('a', 'z')], Target { characters: 10 }) == 26.pow(10)
  expect count([:range('a', 'z')], Target { characters: 1_000_000_000 }, limit: 99) == 99
  expect count([:range('a', 'z')], Target { characters: 1 }, limit: 0) == 0
}

test "a character that two sources supply counts once" {
  sources: List<Characters> = [:range('a', 'm'), :range('h', 'z'), :cluster("k"), :cluster("k")]
  expect count(sources, Target { characters: 2 }) == 26 * 26
}

test "a text that can be parsed in many ways counts once" {
  expect count([:cluster("a"), :cluster("aa")], Target { bytes: 200 }) == 1
  expect count([:cluster("a"), :cluster("aa")], Target { characters: 50 }) == 51
  expect count([:range('a', 'b'), :cluster("ab"), :cluster("bab")], Target { bytes: 40 }) == 1 << 40
}

test "the same characters in other places around the boundary are other texts" {
  // Four begin with "中", and two with "a中".
  expect count([:cluster("a"), :cluster("中")], Target { characters: 3, straddle: :code_point(2) })
    == 6
}

test "a text counts once, whichever of its characters is across the boundary" {
  target = Target { bytes: 9, straddle: :character(4) }
  expect count([:cluster("a"), :cluster("aa"), :cluster("aaa")], target) == 1
}

import ../../alphabet/alphabet { Alphabet }
import ../../alphabet/characters { Characters }
import ../../alphabet/frame { Frame }
import ../target { Target }

fn filler_of(sources: [Characters], target: Target) -> Filler {
  alphabet = Alphabet.new(sources.map(source => (source, Size(1))), [], may_merge: true)
  frame = Frame.of(alphabet, [], []) else panic("there are no fixed parts")
  Filler.of(Course { frame: Frozen.of(frame), target }) else panic("the target can be met")
}

fn count(sources: [Characters], target: Target, limit: Size = 1_000_000_000_000_000) -> Size {
  var memo = Memo.new()
  Tree.of(filler_of(sources, target), edit memo).count_up_to(limit, edit memo)
}

test "texts are counted without listing them, and no further than the limit" {
  expect count([:range('a', 'z')], Target { characters: 0 }) == 1
  expect count([:range('a', 'z')], Target { characters: 10 }) == 26.pow(10)
  expect count([:range('a', 'z')], Target { characters: 1_000_000_000 }, limit: 99) == 99
  expect count([:range('a', 'z')], Target { characters: 1 }, limit: 0) == 0
}

test "a character that two sources supply counts once" {
  sources: List<Characters> = [:range('a', 'm'), :range('h', 'z'), :cluster("k"), :cluster("k")]
  expect count(sources, Target { characters: 2 }) == 26 * 26
}

test "a text that can be parsed in many ways counts once" {
  expect count([:cluster("a"), :cluster("aa")], Target { bytes: 200 }) == 1
  expect count([:cluster("a"), :cluster("aa")], Target { characters: 50 }) == 51
  expect count([:range('a', 'b'), :cluster("ab"), :cluster("bab")], Target { bytes: 40 }) == 1 << 40
}

test "the same characters in other places around the boundary are other texts" {
  // Four begin with "中", and two with "a中".
  expect count([:cluster("a"), :cluster("中")], Target { characters: 3, straddle: :code_point(2) })
    == 6
}

test "a text counts once, whichever of its characters is across the boundary" {
  target = Target { bytes: 9, straddle: :character(4) }
  expect count([:cluster("a"), :cluster("aa"), :cluster("aaa")], target) == 1
}

// Follows every path, and expects no node to have more than `widest` branches.
fn count_paths(tree: Tree, widest: Int, edit memo: Memo) -> Int {
  var total = 0, waiting: List<(Node, Int)> = [(tree.root, 1)]
  while waiting.pop() is some((node, paths)) {
    if node.any(parse => parse.is_finished()) { total += paths }
    branches = tree.branches(node, widest, edit memo)
    expect branches.size <= widest
    for branch in branches { waiting.push((branch.next(), paths * branch.count())) }
  }

  total
}

test "narrowing a wide choice leaves one path for each text" {
  sources: List<Characters> = [
    :range('a', 'f'),
    :range('é', 'ü'),
    :cluster("c"),
    :cluster("ab"),
    :cluster("bé"),
    :cluster("中c"),
  ]
  target = Target { characters: 3, straddle: each(none, :character(2), :code_point(3)) }
  var memo = Memo.new()
  tree = Tree.of(filler_of(sources, target), edit memo)
  expect count_paths(tree, each(2, 3, 32), edit memo) == count(sources, target)
}

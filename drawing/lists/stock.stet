// Draws each text of a course once, by weight, until there are none left.
import random { Rng }
import ../../alphabet/characters { char_at }
import ../../alphabet/row { Row }
import ../../solver/joint { Memo }
import ./checking { Proposed, checked_text }
import ../course { Side }
import ../filler { Filler }
import ./tree { Branch, Node, Parse, Tree }
import ./urn { Urn, above_zero, widest }

// `branches` keeps the tree's answers, which have `move_count` moves in all.
internal type Stock {
  internal readonly tree: Tree,
  urn: Urn,
  branches: Map<Node, List<Branch>> = Map(),
  move_count: Int = 0,
}

// A long text seldom meets a node twice, so the answers are forgotten when they outgrow this.
const most_moves = 200_000

// How a walk came to one of a node's parses: how likely that parse is beside the others, and the
// latest of its picks.
data History { likelihood: F64, latest: Int? }

// One character of a parse. `code` is the last of its code points that was read.
data Pick { side: Side, kind: Int, member: Int, code: Int, earlier: Int? }

internal fn Stock.of(take filler: Filler, edit memo: Memo) -> Stock {
  Stock { tree: Tree.of(filler, edit memo), urn: Urn.new() }
}

internal fn Stock.is_empty(self) -> Bool { @urn.is_empty() }

internal fn Stock.draw(edit self, edit memo: Memo, edit rng: Rng) -> Text {
  claim identical(@tree, old @tree)
  claim any row: Row {
    row.text() == result.bytes and @tree.filler.course.is_met_by(row)
  }

  picks = @walk(edit memo, edit rng)
  @urn.finish()
  course = @tree.filler.course
  proposed = picks.map(pick => {
    character = match course.frame.kinds[pick.kind].members[pick.member].run {
      :range(_, _) => "{char_at(pick.code)}"
      :cluster(text) => text
    }

    Proposed { character, kind: pick.kind, member: pick.member }
  })

  checked_text(course, proposed) else panic("a stock's text meets its course")
}

// Goes from the root to a text that hasn't been drawn, and returns one parse of it.
fn Stock.walk(edit self, edit memo: Memo, edit rng: Rng) -> List<Pick> {
  var node = @tree.root, picks = List<Pick>()
  var histories = node.map(parse => History {
    likelihood: @tree.filler.course.weight_of(parse.position),
    latest: none,
  })

  loop {
    @learn(node, edit memo)
    branches = @branches.get(node) else panic("the node has just been learned")
    var weights = branches.map(branch => weight_of_branch(branch, histories))
    finished = node.find_where(parse => parse.is_finished())
    if finished is some(at) { weights.push(histories[at].likelihood) }

    choice = @urn.choose(weights, edit rng)
    if finished is some(at) and choice == branches.size {
      return picks_up_to(picks, histories[at].latest)
    }

    branch = branches[choice]
    code = branch.codes.map(codes => codes.first + @urn.choose_below(codes.count(), edit rng))
    (node, histories) = follow(node, histories, branch, code, edit picks)
  }
}

fn Stock.learn(edit self, node: Node, edit memo: Memo) {
  if @branches.has(node) { return }
  if @move_count > most_moves {
    @branches.clear()
    @move_count = 0
  }

  branches = @tree.branches(node, widest, edit memo)
  @move_count += branches.sum(branch => branch.moves.size)
  @branches[node] = branches
}

fn weight_of_branch(branch: Branch, histories: [History]) -> F64 {
  above_zero(branch.moves.sum(move => histories[move.from].likelihood * move.chance))
}

// The next node, and a history for each of its parses. Where parses meet, the first one's picks
// stay.
fn follow(
  node: Node,
  histories: [History],
  branch: Branch,
  code: Int?,
  edit picks: List<Pick>,
) -> (Node, List<History>) {
  total = weight_of_branch(branch, histories)
  var next = Map<Parse, History>()
  for move in branch.moves {
    var latest = histories[move.from].latest
    if move.ends is some((kind, member)) and code is some(last) {
      picks.push(Pick {
        side: node[move.from].position.side,
        kind,
        member,
        code: last,
        earlier: latest,
      })

      latest = picks.size - 1
    }

    edit history = next.get_or_insert(move.to, History { likelihood: 0.0, latest })
    history.likelihood += histories[move.from].likelihood * move.chance / total
  }

  (next.keys(), next.values())
}

// The picks that lead to `last`, in the text's order.
fn picks_up_to(picks: [Pick], last: Int?) -> List<Pick> {
  var head = List<Pick>(), tail = List<Pick>(), latest = last
  while latest is some(at) {
    if picks[at].side is :head { head.push(picks[at]) } else { tail.push(picks[at]) }
    latest = picks[at].earlier
  }

  head + tail.reversed()
}

// The texts that a filler's course allows, as a tree that branches at each code point. Every text
// has one path, and every path leads to a text. The paths run outward from the boundary, as a
// course does.
//
// If neighbors may merge, "ab" may be one cluster or two letters, and a long text can be parsed in
// countless ways. So a path doesn't choose characters. Its node lists every parse so far.
import ../alphabet/characters { Characters, char_at }
import ../solver/joint { Memo }
import ./course { Position }
import ./filler { Filler }

// `sources` has a list for each kind.
internal type Tree { internal readonly filler: Filler, sources: List<List<Source>> }

// One member of a kind. `weight` is that of each of its characters, and `codes` has the values that
// each of their code points can have.
data Source { weight: F64, codes: List<Codes> }

// Includes both ends.
internal data Codes { first: Int, last: Int }

internal type Node = List<Parse>

// `position` has already counted the character that's being read. `past_boundary` is the rest of
// the pivot, which is read after the head.
internal data Parse {
  position: Position,
  is_opening: Bool = false,
  unread: Unread? = none,
  past_boundary: Unread? = none,
}

// Some of a source's code points, and at least one.
internal data Unread { kind: Int, member: Int, start: Int, end: Int }

// Reads any one of `codes`, and so takes parse number `from` of a node to another parse. That
// parse takes each of them with this `chance`. `begins` is the kind and member of a new character.
internal data Move {
  codes: Codes,
  from: Int,
  to: Parse,
  chance: F64 = 1.0,
  begins: (Int, Int)? = none,
}

// Each of `codes` has a subtree of its own, and they're all alike.
internal data Branch { codes: Codes, moves: List<Move> }

// The code point at the boundary is read first. Where it starts is part of that choice, so this is
// added to it for each of its bytes that come before the boundary.
const code_space = 0x11_0000

internal fn Tree.of(take filler: Filler) -> Tree {
  sources = filler.course.frame.kinds.map(kind => kind.members.map(member => Source {
    weight: member.weight_of_each(),
    codes: codes_of(member.run),
  }))

  Tree { filler, sources }
}

fn codes_of(run: Characters) -> List<Codes> {
  match run {
    :range(first, last) => [Codes { first: Int(first), last: Int(last) }]
    :cluster(text) => text.chars.map(char => Codes { first: Int(char), last: Int(char) })
  }
}

internal fn Codes.count(self) -> Int { @last - @first + 1 }

// The code point that a branch's code stands for.
internal fn code_point_of(code: Int) -> Char { char_at(code % code_space) }

internal fn Branch.next(self) -> Node { Set.of(@moves.map(move => move.to)).keys() }

internal fn Parse.is_finished(self) -> Bool {
  @position.side is :tail and @position.has_finished_side() and @unread is none
}

// How many texts there are, or `limit` if there are more. Each path leads to a text of its own, so
// this stops at the depth where there are enough paths.
internal fn Tree.count_up_to(self, limit: Size) -> Size {
  var paths_to = Map.of_pairs([(@root(), i128(1))]), total = i128(1)
  while not paths_to.is_empty() and total < limit {
    var deeper = Map<Node, i128>()
    for node, paths in paths_to {
      if not node.any(parse => parse.is_finished()) { total -= paths }
      for branch in @branches(node) {
        deeper.get_or_insert(branch.next(), 0) += paths * branch.codes.count()
        total += paths * branch.codes.count()
      }

      if total >= limit { break }
    }

    paths_to = deeper
  }

  Size(min(total, limit))
}

internal fn Tree.root(self) -> Node {
  var memo = Memo.new()
  @filler.course.openings()
    .filter(opening => @filler.reach.can_finish(opening, edit memo))
    .map(position => Parse { position, is_opening: position.pivot is not none })
}

// Moves may overlap, so their codes are split wherever one begins or ends.
internal fn Tree.branches(self, node: Node) -> List<Branch> {
  var moves = List<Move>()
  for from, parse in node { moves.append(@moves(from, parse)) }

  var edges = moves.flat_map(move => [move.codes.first, move.codes.last + 1]).sorted()
  edges.dedup()
  var moves_at = List.filled(edges.size, List<Move>())
  for move in moves {
    start = edges.partition_point(edge => edge < move.codes.first)
    end = edges.partition_point(edge => edge <= move.codes.last)
    for at in start..end { moves_at[at].push(move) }
  }

  var branches = List<Branch>()
  for at, here in moves_at {
    if here.is_empty() { continue }
    codes = Codes { first: edges[at], last: edges[at + 1] - 1 }
    branches.push(Branch { codes, moves: here })
  }

  branches
}

fn Tree.moves(self, from: Int, parse: Parse) -> List<Move> {
  if parse.is_opening { return @opening_moves(from, parse.position) }
  if parse.unread is some(unread) { return [@read(from, parse, unread)] }

  (course, position) = (@filler.course, parse.position)
  var moves = List<Move>(), total = 0.0, memo = Memo.new()
  for kind, sources in @sources {
    if not course.can_add(position.side, position.latest, kind) { continue }
    stepped = Parse { ..parse, position: course.step(position, kind) }
    if not @filler.reach.can_finish(stepped.position, edit memo) { continue }
    total += course.frame.kinds[kind].weight
    for member, source in sources {
      move = @read(from, stepped, Unread { kind, member, start: 0, end: source.codes.size })
      moves.push(Move { ..move, chance: source.weight, begins: (kind, member) })
    }
  }

  for edit move in moves { move.chance /= total }
  moves
}

// Reads the pivot's code point that has the first byte past the boundary. All of the root's moves
// are one choice, so their weights serve as their chances.
fn Tree.opening_moves(self, from: Int, position: Position) -> List<Move> {
  kind = position.pivot else panic("an opening has a pivot")
  lead = @filler.course.target.budget().lead - position.budget.lead
  seams = @filler.course.frame.kinds[kind].seams
  at = seams.partition_point(seam => seam <= lead)
  shift = code_space * (lead - (if at == 0 { 0 } else { seams[at - 1] }))

  var moves = List<Move>()
  for member, source in @sources[kind] {
    past_boundary = Unread { kind, member, start: at + 1, end: source.codes.size }.if_any()
    unread = Unread { kind, member, start: 0, end: at + 1 }
    move = @read(from, Parse { position, past_boundary }, unread)
    codes = Codes { first: move.codes.first + shift, last: move.codes.last + shift }
    moves.push(Move { ..move, codes, chance: source.weight, begins: (kind, member) })
  }

  moves
}

// Reads one code point, which on the head's side is the last of those unread.
fn Tree.read(self, from: Int, parse: Parse, unread: Unread) -> Move {
  position = parse.position
  (at, rest) = match position.side {
    :head => (unread.end - 1, Unread { ..unread, end: unread.end - 1 }.if_any())
    :tail => (unread.start, Unread { ..unread, start: unread.start + 1 }.if_any())
  }

  to = if position.side is :head and position.has_finished_side() and rest is none {
    tail = Position { ..position, side: :tail, pivot: none, latest: position.pivot }
    Parse { position: tail, unread: parse.past_boundary }
  } else {
    Parse { ..parse, unread: rest }
  }

  Move { codes: @sources[unread.kind][unread.member].codes[at], from, to }
}

fn Unread.if_any(self) -> Unread? {
  if @start < @end { self } else { none }
}

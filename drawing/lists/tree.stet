// The texts that a filler's course allows, as a tree that branches at each code point. Every text
// has one path, and every path leads to a text. The paths run outward from the boundary, as a
// course does.
//
// If neighbors may merge, "ab" may be one cluster or two letters, and a long text can be parsed in
// countless ways. So a path doesn't choose characters. Its node lists every parse so far.
import ../../solver/joint { Memo }
import ../course { Course, Position }
import ../filler { Filler }
import ./lexicon { Codes, Lexicon, Unread }

internal type Tree {
  internal readonly filler: Filler,
  internal readonly root: Node,
  lexicon: Lexicon,
}

internal type Node = List<Parse>

// `position` has already counted the character that's being read. `past_boundary` is the rest of
// the pivot, which is read after the head.
//
// The code point at the boundary is read first, and where it starts is part of that choice. Until
// then, `overhang` is how many of its bytes come before the boundary.
internal data Parse {
  position: Position,
  unread: Unread? = none,
  past_boundary: Unread? = none,
  overhang: Int = 0,
}

// Takes parse number `from` of a node to another parse, which it does with this `chance`. `ends` is
// the kind and member of a character that it finishes.
internal data Move { from: Int, to: Parse, chance: F64, ends: (Int, Int)? = none }

// Each of `codes` has a subtree of its own, and they're all alike. A branch with no codes reads
// nothing, and only narrows the choice of the next code point.
internal data Branch { codes: Codes?, moves: List<Move> }

// A character that parse number `from` is reading or may begin. `parse` has stepped to it, and its
// entries are drawn from among those that weigh `total`.
data Reader { from: Int, parse: Parse, unread: Unread, total: F64 }

// What a reader reads next. A symbol is a different choice with each overhang.
data Choice { overhang: Int, symbol: Int }

internal fn Tree.of(take filler: Filler, edit memo: Memo) -> Tree {
  course = filler.course
  lexicon = Lexicon.of(course.frame.kinds, from_anywhere: course.target.straddle is not none)
  root = course.openings()
    .filter(opening => filler.reach.can_finish(opening, edit memo))
    .map(opening => first_parse(course, lexicon, opening))

  Tree { filler, root, lexicon }
}

// A pivot is read from its code point that has the first byte past the boundary.
fn first_parse(course: Course, lexicon: Lexicon, position: Position) -> Parse {
  kind = position.pivot else return Parse { position }
  lead = course.target.budget().lead - position.budget.lead
  seams = course.frame.kinds[kind].seams
  first = seams.partition_point(seam => seam <= lead)
  overhang = lead - (if first == 0 { 0 } else { seams[first - 1] })
  Parse { position, unread: lexicon.all_of(kind, first), overhang }
}

internal fn Branch.count(self) -> Int { @codes?.count() else 1 }

internal fn Branch.next(self) -> Node { Set.of(@moves.map(move => move.to)).keys() }

internal fn Parse.is_finished(self) -> Bool {
  @position.side is :tail and @position.has_finished_side() and @unread is none
}

// How many texts there are, or `limit` if there are more. Each path leads to a text of its own, so
// this stops at the depth where there are enough paths.
internal fn Tree.count_up_to(self, limit: Size, edit memo: Memo) -> Size {
  var paths_to = Map.of_pairs([(@root, i128(1))]), total = i128(1)
  while not paths_to.is_empty() and total < limit {
    var deeper = Map<Node, i128>()
    for node, paths in paths_to {
      if not node.any(parse => parse.is_finished()) { total -= paths }

      // Narrowing would bring equal nodes to different depths, where they wouldn't be merged.
      for branch in @reading_branches(@readers(node, edit memo)) {
        deeper.get_or_insert(branch.next(), 0) += paths * branch.count()
        total += paths * branch.count()
      }

      if total >= limit { break }
    }

    paths_to = deeper
  }

  Size(min(total, limit))
}

// There are at most `widest`. If more choices than that may come next, they're narrowed down first.
internal fn Tree.branches(self, node: Node, widest: Int, edit memo: Memo) -> List<Branch> {
  readers = @readers(node, edit memo)
  width = @narrowing_width(readers, widest) else return @reading_branches(readers)
  @narrowing_branches(readers, width)
}

// Has a branch for each choice, which reads its symbol.
fn Tree.reading_branches(self, readers: [Reader]) -> List<Branch> {
  var moves = Map<Choice, List<Move>>()
  for reader in readers {
    for (symbol, part) in @lexicon.parts(reader.unread, each => each) {
      moves.get_or_insert(reader.choice(symbol), []).push(@read(reader, part))
    }
  }

  moves.map((choice, own) => Branch { codes: @lexicon.codes(choice.symbol), moves: own })
}

// Has a branch for each `width` ranks, which reads nothing and keeps only their choices.
fn Tree.narrowing_branches(self, readers: [Reader], width: Int) -> List<Branch> {
  var moves = Map<Int, List<Move>>()
  for reader in readers {
    parts = @lexicon.parts(reader.unread, symbol => @rank(reader.choice(symbol)) / width)
    for (group, part) in parts {
      to = Parse { ..reader.parse, unread: part }
      move = Move { from: reader.from, to, chance: @chance(reader, part) }
      moves.get_or_insert(group, []).push(move)
    }
  }

  moves.map((_, own) => Branch { codes: none, moves: own })
}

// How many ranks have to share a branch, for there to be at most `widest`. Returns none if each
// choice can have its own.
fn Tree.narrowing_width(self, readers: [Reader], widest: Int) -> Int? {
  if readers.sum(reader => reader.unread.end - reader.unread.start) <= widest { return none }

  var low = Int.max_value(), high = 0
  for reader in readers {
    (first, last) = @lexicon.next_symbols(reader.unread)
    (low, high) = (min(low, @rank(reader.choice(first))), max(high, @rank(reader.choice(last))))
  }

  if high - low < widest { return none }

  var width = 2
  while high / width - low / width >= widest { width *= 2 }
  width
}

fn Reader.choice(self, symbol: Int) -> Choice { Choice { overhang: @parse.overhang, symbol } }

// A choice's place among all choices, in order of overhang and then of symbol.
fn Tree.rank(self, choice: Choice) -> Int {
  choice.overhang * @lexicon.symbol_count() + choice.symbol
}

// The chance that the reader's character is one of `part`.
fn Tree.chance(self, reader: Reader, part: Unread) -> F64 { @lexicon.weight(part) / reader.total }

fn Tree.readers(self, node: Node, edit memo: Memo) -> List<Reader> {
  var readers = List<Reader>()
  for from, parse in node {
    if parse.unread is some(unread) {
      readers.push(Reader { from, parse, unread, total: @lexicon.weight(unread) })
    } else {
      readers.append(@new_readers(from, parse, edit memo))
    }
  }

  readers
}

// One for each kind that may come next. The head is read backward.
fn Tree.new_readers(self, from: Int, parse: Parse, edit memo: Memo) -> List<Reader> {
  (course, position) = (@filler.course, parse.position)
  kinds = @next_kinds(position, edit memo)
  total = kinds.sum(kind => course.frame.kinds[kind].weight)
  kinds.map(kind => {
    first = if position.side is :head { course.frame.kinds[kind].seams.size } else { 0 }
    stepped = Parse { ..parse, position: course.step(position, kind) }
    Reader { from, parse: stepped, unread: @lexicon.all_of(kind, first), total }
  })
}

fn Tree.next_kinds(self, position: Position, edit memo: Memo) -> List<Int> {
  var kinds = List<Int>()
  for kind in 0..@filler.course.frame.kinds.size {
    if @filler.can_go_on(position, kind, edit memo) { kinds.push(kind) }
  }

  kinds
}

// Reads one code point, in which all of `part` agree.
fn Tree.read(self, reader: Reader, part: Unread) -> Move {
  (position, rest) = (reader.parse.position, @lexicon.after(part))
  var to = Parse { position, unread: rest, past_boundary: reader.parse.past_boundary }

  // The head has reached the start of this character, and only a pivot has more to read.
  if position.side is :head and part.depth == part.first {
    to = Parse { position, past_boundary: rest else to.past_boundary }
    if position.has_finished_side() {
      tail = Position { ..position, side: :tail, pivot: none, latest: position.pivot }
      to = Parse { position: tail, unread: to.past_boundary }
    }
  }

  ends = if rest is none { some((part.kind, @lexicon.member(part))) } else { none }
  Move { from: reader.from, to, chance: @chance(reader, part), ends }
}

// The texts that a filler's course allows, as a tree that branches at each code point. Every text
// has one path, and every path leads to a text. The paths run outward from the boundary, as a
// course does.
//
// If neighbors may merge, "ab" may be one cluster or two letters, and a long text can be parsed in
// countless ways. So a path doesn't choose characters. Its node lists every parse so far.
import ../../solver/joint { Memo }
import ../course { Course, Position }
import ../filler { Filler }
import ./lexicon { Codes, Lexicon, Unread }

internal type Tree {
  internal readonly filler: Filler,
  internal readonly root: Node,
  lexicon: Lexicon,
}

internal type Node = List<Parse>

// `position` has already counted the character that's being read. `past_boundary` is the rest of
// the pivot, which is read after the head.
//
// The code point at the boundary is read first, and where it starts is part of that choice. Until
// then, `overhang` is how many of its bytes come before the boundary.
internal data Parse {
  position: Position,
  unread: Unread? = none,
  past_boundary: Unread? = none,
  overhang: Int = 0,
}

// Takes parse number `from` of a node to another parse, which it does with this `chance`. `ends` is
// the kind and member of a character that it finishes.
internal data Move { from: Int, to: Parse, chance: F64, ends: (Int, Int)? = none }

// Each of `codes` has a subtree of its own, and they're all alike. A branch with no codes reads
// nothing, and only narrows the choice of the next code point.
internal data Branch { codes: Codes?, moves: List<Move> }

// A character that parse number `from` is reading or may begin. `parse` has stepped to it, and its
// entries are drawn from among those that weigh `total`.
data Reader { from: Int, parse: Parse, unread: Unread, total: F64 }

internal fn Tree.of(take filler: Filler, edit memo: Memo) -> Tree {
  course = filler.course
  lexicon = Lexicon.of(course.frame.kinds, from_anywhere: course.target.straddle is not none)
  root = course.openings()
    .filter(opening => filler.reach.can_finish(opening, edit memo))
    .map(opening => first_parse(course, lexicon, opening))

  Tree { filler, root, lexicon }
}

// A pivot is read from its code point that has the first byte past the boundary.
fn first_parse(course: Course, lexicon: Lexicon, position: Position) -> Parse {
  kind = position.pivot else return Parse { position }
  lead = course.target.budget().lead - position.budget.lead
  seams = course.frame.kinds[kind].seams
  first = seams.partition_point(seam => seam <= lead)
  overhang = lead - (if first == 0 { 0 } else { seams[first - 1] })
  Parse { position, unread: lexicon.all_of(kind, first), overhang }
}

internal fn Branch.count(self) -> Int { @codes?.count() else 1 }

internal fn Branch.next(self) -> Node { Set.of(@moves.map(move => move.to)).keys() }

internal fn Parse.is_finished(self) -> Bool {
  @position.side is :tail and @position.has_finished_side() and @unread is none
}

// How many texts there are, or `limit` if there are more. Each path leads to a text of its own, so
// this stops at the depth where there are enough paths.
internal fn Tree.count_up_to(self, limit: Size, edit memo: Memo) -> Size {
  var paths_to = Map.of_pairs([(@root, i128(1))]), total = i128(1)
  while not paths_to.is_empty() and total < limit {
    var deeper = Map<Node, i128>()
    for node, paths in paths_to {
      if not node.any(parse => parse.is_finished()) { total -= paths }

      // Narrowing would bring equal nodes to different depths, where they wouldn't be merged.
      for branch in @branches_by(@readers(node, edit memo), 1) {
        deeper.get_or_insert(branch.next(), 0) += paths * branch.count()
        total += paths * branch.count()
      }

      if total >= limit { break }
    }

    paths_to = deeper
  }

  Size(min(total, limit))
}

// There are at most `widest`. If more symbols than that may come next, they're narrowed down first.
internal fn Tree.branches(self, node: Node, widest: Int, edit memo: Memo) -> List<Branch> {
  readers = @readers(node, edit memo)
  if readers.sum(reader => reader.unread.end - reader.unread.start) <= widest {
    return @branches_by(readers, 1)
  }

  var low = Int.max_value(), high = 0
  for reader in readers {
    (first, last) = @lexicon.next_symbols(reader.unread)
    (low, high) = (min(low, @key(reader, first)), max(high, @key(reader, last)))
  }

  var width = 1
  while high / width - low / width >= widest { width *= 2 }
  @branches_by(readers, width)
}

// A symbol is a different choice with each overhang.
fn Tree.key(self, reader: Reader, symbol: Int) -> Int {
  reader.parse.overhang * @lexicon.symbol_count() + symbol
}

// Has a branch for each `width` keys. It reads its symbol if that's 1, and otherwise narrows.
fn Tree.branches_by(self, readers: [Reader], width: Int) -> List<Branch> {
  var moves = Map<Int, List<Move>>()
  for reader in readers {
    for (group, part) in @lexicon.parts(reader.unread, symbol => @key(reader, symbol) / width) {
      (from, chance) = (reader.from, @lexicon.weight(part) / reader.total)
      moves.get_or_insert(group, []).push(
        if width == 1 {
          @read(reader, part, chance)
        } else {
          Move { from, to: Parse { ..reader.parse, unread: part }, chance }
        }
      )
    }
  }

  moves.map((group, own) => Branch {
    codes: if width == 1 { @lexicon.codes(group % @lexicon.symbol_count()) } else { none },
    moves: own,
  })
}

fn Tree.readers(self, node: Node, edit memo: Memo) -> List<Reader> {
  var readers = List<Reader>()
  for from, parse in node {
    if parse.unread is some(unread) {
      readers.push(Reader { from, parse, unread, total: @lexicon.weight(unread) })
    } else {
      readers.append(@new_readers(from, parse, edit memo))
    }
  }

  readers
}

// One for each kind that may come next. The head is read backward.
fn Tree.new_readers(self, from: Int, parse: Parse, edit memo: Memo) -> List<Reader> {
  (course, position) = (@filler.course, parse.position)
  var readers = List<Reader>(), total = 0.0
  for at, kind in course.frame.kinds {
    if not course.can_add(position.side, position.latest, at) { continue }
    stepped = Parse { ..parse, position: course.step(position, at) }
    if not @filler.reach.can_finish(stepped.position, edit memo) { continue }
    unread = @lexicon.all_of(at, if position.side is :head { kind.seams.size } else { 0 })
    readers.push(Reader { from, parse: stepped, unread, total: 0.0 })
    total += kind.weight
  }

  for edit reader in readers { reader.total = total }
  readers
}

// Reads one code point, in which all of `part` agree.
fn Tree.read(self, reader: Reader, part: Unread, chance: F64) -> Move {
  (position, rest) = (reader.parse.position, @lexicon.after(part))
  var to = Parse { position, unread: rest, past_boundary: reader.parse.past_boundary }

  // The head has reached the start of this character, and only a pivot has more to read.
  if position.side is :head and part.depth == part.first {
    to = Parse { position, past_boundary: rest else to.past_boundary }
    if position.has_finished_side() {
      tail = Position { ..position, side: :tail, pivot: none, latest: position.pivot }
      to = Parse { position: tail, unread: to.past_boundary }
    }
  }

  ends = if rest is none { some((part.kind, @lexicon.member(part))) } else { none }
  Move { from: reader.from, to, chance, ends }
}

// The characters of each kind, sorted by their code points. Those that begin alike lie together, so
// a reader can follow thousands of them at once.
import ../../alphabet/characters { Characters }
import ../../alphabet/kind { Kind }

// Code points are cut into stretches wherever a range or a cluster's code point begins or ends. No
// character tells apart the code points of one stretch, and a symbol is a stretch's number.
//
// `entries` has a list for each kind. `sortings[kind][first]` has their positions, in the order for
// a reader who begins at their code point number `first`.
internal type Lexicon {
  edges: List<Int>,
  entries: List<List<Entry>>,
  sortings: List<List<List<Int>>>,
}

// A cluster, or one stretch of a range. A kind's entries all have the same number of symbols.
data Entry { member: Int, weight: F64, symbols: List<Int> }

// Includes both ends.
internal data Codes { first: Int, last: Int }

// The entries from `start` up to `end` of one sorting, which agree in the `depth` symbols that have
// been read. Reading goes back from `first` to the character's start, and then on to its end.
internal data Unread { kind: Int, first: Int, start: Int, end: Int, depth: Int = 0 }

internal fn Codes.count(self) -> Int { @last - @first + 1 }

// Unless `from_anywhere` is true, a character can only be read from its start.
internal fn Lexicon.of(kinds: [Kind], from_anywhere: Bool) -> Lexicon {
  all_codes = kinds.flat_map(kind => kind.members.flat_map(member => codes_of(member.run)))
  var edges = all_codes.flat_map(codes => [codes.first, codes.last + 1]).sorted()
  edges.dedup()

  entries = kinds.map(kind => entries_of(kind, edges))
  sortings = entries.map(own => {
    List.filled_by(if from_anywhere { own[0].symbols.size } else { 1 }, first => sorted(own, first))
  })

  Lexicon { edges, entries, sortings }
}

fn codes_of(run: Characters) -> List<Codes> {
  match run {
    :range(first, last) => [Codes { first: Int(first), last: Int(last) }]
    :cluster(text) => text.chars.map(char => Codes { first: Int(char), last: Int(char) })
  }
}

fn entries_of(kind: Kind, edges: [Int]) -> List<Entry> {
  var entries = List<Entry>()
  for at, member in kind.members {
    match member.run {
      :range(first, last) => for symbol in symbol_of(first, edges)..=symbol_of(last, edges) {
        weight = member.weight_of_each() * F64(edges[symbol + 1] - edges[symbol])
        entries.push(Entry { member: at, weight, symbols: [symbol] })
      }
      :cluster(text) => {
        symbols = text.chars.map(char => symbol_of(char, edges))
        entries.push(Entry { member: at, weight: member.weight, symbols })
      }
    }
  }

  entries
}

fn symbol_of(char: Char, edges: [Int]) -> Int {
  edges.partition_point(edge => edge <= Int(char)) - 1
}

fn sorted(entries: [Entry], first: Int) -> List<Int> {
  var positions = List.filled_by(entries.size, at => at)
  positions.sort_with((a, b) => entries[a].comes_before(entries[b], first))
  positions
}

fn Entry.comes_before(self, other: Entry, first: Int) -> Bool {
  for depth in 0..@symbols.size {
    (ours, theirs) = (@symbol(first, depth), other.symbol(first, depth))
    if ours != theirs { return ours < theirs }
  }

  false
}

fn Entry.symbol(self, first: Int, depth: Int) -> Int {
  @symbols[if depth <= first { first - depth } else { depth }]
}

internal fn Lexicon.symbol_count(self) -> Int { @edges.size }

internal fn Lexicon.codes(self, symbol: Int) -> Codes {
  Codes { first: @edges[symbol], last: @edges[symbol + 1] - 1 }
}

internal fn Lexicon.all_of(self, kind: Int, first: Int) -> Unread {
  Unread { kind, first, start: 0, end: @entries[kind].size }
}

// The lowest and the highest symbol that may be read next.
internal fn Lexicon.next_symbols(self, unread: Unread) -> (Int, Int) {
  positions = @positions(unread)
  (@next_symbol(unread, positions[0]), @next_symbol(unread, positions[positions.size - 1]))
}

// Parts the entries by the group of their next symbol. A higher symbol mustn't have a lower group.
internal fn Lexicon.parts(self, unread: Unread, group_of: fn(Int) -> Int) -> List<(Int, Unread)> {
  var parts = List<(Int, Unread)>(), rest = unread
  while rest.start < rest.end {
    positions = @positions(rest)
    group = group_of(@next_symbol(rest, positions[0]))
    end = rest.start + positions.partition_point(at => group_of(@next_symbol(rest, at)) == group)
    parts.push((group, Unread { ..rest, end }))
    rest.start = end
  }

  parts
}

// Reads the next symbol, in which the entries have to agree. Returns none if it was their last.
internal fn Lexicon.after(self, unread: Unread) -> Unread? {
  depth = unread.depth + 1
  if depth < @entries[unread.kind][0].symbols.size { Unread { ..unread, depth } } else { none }
}

internal fn Lexicon.weight(self, unread: Unread) -> F64 {
  @positions(unread).sum(at => @entries[unread.kind][at].weight)
}

// The member of the kind that has the first of these entries.
internal fn Lexicon.member(self, unread: Unread) -> Int {
  @entries[unread.kind][@positions(unread)[0]].member
}

fn Lexicon.positions(self, unread: Unread) -> [Int] {
  @sortings[unread.kind][unread.first][unread.start..unread.end]
}

fn Lexicon.next_symbol(self, unread: Unread, at: Int) -> Int {
  @entries[unread.kind][at].symbol(unread.first, unread.depth)
}

// A fixed part is a target's prefix or suffix. It needn't come from the alphabet, but it's counted
// by the alphabet's clusters, and has to keep its rules.
import unicode
import ./alphabet { Alphabet }
import ./row { row_of }
import ./rules { Roles, pairs_of }

// Reads from the left. The longest run of whole graphemes that spells a cluster is one character,
// and otherwise one grapheme is.
pub fn characters_in(text: Str, alphabet: Alphabet) -> List<Str> {
  claim row_of(result).text() == text.bytes

  if text.is_empty() { return [] }

  var clusters_by_start = Map<Text, List<Str>>()
  for cluster in long_clusters(alphabet).sorted_by(each => -each.size) {
    clusters_by_start.get_or_insert(first_grapheme(cluster), []).push(cluster)
  }

  var characters = List<Str>(), rest = text
  while not rest.is_empty() {
    invariant row_of(characters).text() + rest.bytes == text.bytes

    grapheme = first_grapheme(rest)
    spelled =
      clusters_by_start.get(grapheme)?.first_where(cluster => begins_with_whole(rest, cluster))
    size = spelled?.size else grapheme.size
    characters.push(rest[..size])
    rest = rest[size..]
  }

  characters
}

// Only the tester's rules apply inside a fixed part, and not those on merging or spelling.
pub fn keeps_rules(characters: [Str], alphabet: Alphabet) -> Bool {
  claim if result { row_of(characters).may_be_fixed(alphabet) }

  if characters.size < 2 { return true }
  pairs = alphabet.forbidden.flat_map(rule => pairs_of(rule))
  var previous = Roles.of(characters[0], pairs, [])
  for at in 1..characters.size {
    invariant previous.suit(characters[at - 1], pairs, [])
    invariant every i in 1..at {
      not alphabet.has_rule_against(characters[i - 1], characters[i])
    }

    roles = Roles.of(characters[at], pairs, [])
    if not previous.can_precede(roles) { return false }
    proof rules.roles_keep_apart(
      characters[at - 1],
      characters[at],
      previous,
      roles,
      pairs,
      [],
      alphabet.forbidden,
    )
    previous = roles
  }

  true
}

// The code points that would go on spelling a cluster which the prefix's last characters begin.
pub fn continuations(prefix: [Str], alphabet: Alphabet) -> List<Char> {
  may_merge = alphabet.mergers.is_empty()
  if may_merge or prefix.is_empty() { return [] }

  text = prefix.join("")
  var chars = Set<Char>()
  for cluster in long_clusters(alphabet) {
    var size = 0
    for character in reverse prefix {
      size += character.size
      if size >= cluster.size { break }
      rest = cluster.strip_prefix(text[text.size - size..]) else continue
      _ = chars.add(rest.chars.first() else panic("the cluster is longer"))
    }
  }

  chars.keys()
}

// The supplied clusters that have several graphemes.
fn long_clusters(alphabet: Alphabet) -> List<Str> {
  var clusters = List<Str>()
  for (source, _) in alphabet.sources {
    if source is :cluster(text) and first_grapheme(text) != text { clusters.push(text) }
  }

  clusters
}

fn first_grapheme(text: Str) -> Str {
  unicode.graphemes(text).first() else panic("the text isn't empty")
}

fn begins_with_whole(text: Str, cluster: Str) -> Bool {
  text.starts_with(cluster) and unicode.grapheme_start(text, cluster.size) == cluster.size
}

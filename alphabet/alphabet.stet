// Sorts a tester's ranges and clusters into kinds.
import ../solver/amount { Amount }
import ./characters { Characters, character_count, seams_of, size_of_character, supplies }
import ./kind { Kind }
import ./merging { Merger, merger_changes, would_merge }
import ./rules { Pair, Roles, Rule, forbid, named_in, pairs_of, pairs_that_spell, role_changes }

// The other fields are what `kinds` was made from, which a plan needs for the ends of a text. Each
// of the sources has some weight.
pub type Alphabet {
  kinds: List<Kind>,
  internal readonly sources: List<(Characters, Size)>,
  internal readonly forbidden: List<Rule>,
  internal readonly pairs: List<Pair>,
  internal readonly mergers: List<Merger>,
}
  // The kinds have all of the tester's characters, and no others.
  claim every character: Text { have(@kinds, character) == supplies(@sources, character) }
  // Each character has its kind's roles, and there are roles for every rule.
  claim have_their_roles(@kinds, @pairs, @mergers) and rules.cover(@pairs, @forbidden)

// Whether a rule forbids these neighbors, or they would merge and may not.
pub spec fn Alphabet.forbids(self, left: [u8], right: [u8]) -> Bool {
  opaque
  forbid(@forbidden, left, right) or would_merge(@mergers, left, right)
}

pub spec fn Alphabet.has_rule_against(self, left: [u8], right: [u8]) -> Bool {
  opaque
  forbid(@forbidden, left, right)
}

pub spec fn Alphabet.bars_first(self, character: [u8]) -> Bool {
  opaque
  rules.bar_first(@forbidden, character)
}

pub spec fn Alphabet.bars_last(self, character: [u8]) -> Bool {
  opaque
  rules.bar_last(@forbidden, character)
}

// Whether this is one of the tester's characters.
pub spec fn Alphabet.supplies(self, character: [u8]) -> Bool { supplies(@sources, character) }

// This isn't a method, so that the package's users don't see it.
pub fn kinds_of(alphabet: Alphabet) -> [Kind] {
  claim every kind in result { alphabet.vouches_for(kind) }

  alphabet.kinds
}

// Each case has a position in the list that was given, counting from 0.
pub type InvalidAlphabet = empty_source(Int) | backward_rule(Int) | unknown_cluster(Int)

pub InvalidAlphabet is Shown {
  fn text(self) -> Text {
    match self {
      :empty_source(at) => "source {at} is a backward range or an empty cluster"
      :backward_rule(at) => "rule {at} has a backward range"
      :unknown_cluster(at) => "rule {at} names a cluster that no source supplies"
    }
  }
}

// Each source comes with its weight. A range's weight is shared evenly among its code points, and a
// weight of 0 leaves the source out.
//
// Neighbors that would merge into one character, such as a letter and an accent, are kept apart
// too. `may_merge` lets them touch, and they then still count as two.
pub fn Alphabet.new(
  sources: [(Characters, Size)],
  forbidden: [Rule] = [],
  may_merge: Bool = false,
) -> Alphabet fails InvalidAlphabet {
  claim if succeeds {
    every character: Text { result.supplies(character) == supplies(sources, character) }
  }

  claim if succeeds {
    every left: Text {
      every right: Text {
        result.forbids(left, right)
          == (forbid(forbidden, left, right)
            or (not may_merge and would_merge(Merger.all, left, right)))
      }
    }
  }

  claim if succeeds {
    every left: Text {
      every right: Text {
        result.has_rule_against(left, right) == forbid(forbidden, left, right)
      }
    }
  }

  claim if succeeds {
    every character: Text {
      result.bars_first(character) == rules.bar_first(forbidden, character)
        and result.bars_last(character) == rules.bar_last(forbidden, character)
    }
  }

  if sources.find_where(((source, _)) => source.is_empty()) is some(at) { fail :empty_source(at) }
  check_rules(forbidden, sources)

  used = sources.filter(((_, weight)) => weight > 0)
  var pairs = forbidden.flat_map(rule => pairs_of(rule))
  if not may_merge {
    pairs.append(pairs_that_spell(used.map(((source, _)) => source)))
  }

  mergers: [Merger] = if may_merge { [] } else { Merger.all }
  kinds = sort_into_kinds(used, pairs, mergers)
  Alphabet { kinds, sources: used, forbidden, pairs, mergers }
}

fn sort_into_kinds(sources: [(Characters, Size)], pairs: [Pair], mergers: [Merger]) -> List<Kind> {
  proved require every source in sources { source.1 > 0 and not source.0.is_empty() }
  claim every character: Text { have(result, character) == supplies(sources, character) }
  claim have_their_roles(result, pairs, mergers)

  starts = role_changes(pairs)
  var kinds = Map<(Amount, List<Int>, Roles), Kind>()
  for done, (source, weight) in sources {
    invariant every character: Text {
      have(kinds.values(), character) == supplies(sources[..done], character)
    }

    // A run only joins a kind whose seams and roles are its own.
    invariant every key, kind in kinds { key.1 == kind.seams and key.2 == kind.roles }
    invariant have_their_roles(kinds.values(), pairs, mergers)

    changes = merger_changes(source, mergers)
    runs = source.runs(copy changes + copy starts)
    count = runs.sum(run => character_count(run))
    for at, run in runs {
      invariant every character: Text {
        have(kinds.values(), character)
          == (supplies(sources[..done], character)
            or any each in runs[..at] { each.includes(character) })
      }

      invariant every key, kind in kinds { key.1 == kind.seams and key.2 == kind.roles }
      invariant have_their_roles(kinds.values(), pairs, mergers)

      size = size_of_character(run.first())
      seams = seams_of(run.first())
      proof characters.first_has_the_seams(run, seams)
      roles = Roles.of(run.first(), pairs, mergers)
      proof merging.run_merges_alike(run, source, changes, mergers)
      proof rules.roles_hold_through_run(run, run.first(), roles, pairs, starts, mergers)
      share = F64(character_count(run)) / F64(count)

      // allow(slow-guard): checking its size reads a cluster just once more.
      kinds.get_or_insert((size, seams, roles), Kind.new(size, seams, roles))
        .add(run, F64(weight) * share)
    }
  }

  kinds.values()
}

// A backward range or an unknown cluster matches nothing, and the tester would believe that its
// rule protects them. A range that misses every source is allowed.
fn check_rules(forbidden: [Rule], sources: [(Characters, Size)]) fails InvalidAlphabet {
  for at, rule in forbidden {
    for half in named_in(rule) {
      match half {
        :range(_, _) => if half.is_empty() { fail :backward_rule(at) }
        :cluster(text) => if not is_supplied(text, sources) { fail :unknown_cluster(at) }
      }
    }
  }
}

fn is_supplied(character: Str, sources: [(Characters, Size)]) -> Bool {
  sources.any(((source, _)) => source.has(character))
}

// The rest is for proofs.

spec fn have(kinds: [Kind], character: [u8]) -> Bool {
  any kind in kinds { kind.includes(character) }
}

spec fn have_their_roles(kinds: [Kind], pairs: [Pair], mergers: [Merger]) -> Bool {
  every kind in kinds {
    every character: Text {
      if kind.includes(character) { kind.roles.suit(character, pairs, mergers) }
    }
  }
}

// The kind has only the tester's characters, and each of them has its roles.
internal spec fn Alphabet.vouches_for(self, kind: Kind) -> Bool {
  every character: Text {
    if kind.includes(character) { @supplies(character) and @gives_roles(character, kind.roles) }
  }
}

internal spec fn Alphabet.gives_roles(self, character: [u8], roles: Roles) -> Bool {
  roles.suit(character, @pairs, @mergers)
}

// If one character's roles can precede another's, then so may the character.
pub proof fn roles_speak_for_characters(
  alphabet: Alphabet,
  left: [u8],
  a: Roles,
  right: [u8],
  b: Roles,
) {
  require alphabet.gives_roles(left, a), alphabet.gives_roles(right, b), a.can_precede(b)
  claim not alphabet.forbids(left, right)

  // The alphabet's pairs cover its rules.
  rules.roles_keep_apart(left, right, a, b, alphabet.pairs, alphabet.mergers, alphabet.forbidden)
}

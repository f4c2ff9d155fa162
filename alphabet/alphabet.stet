// Sorts a tester's ranges and clusters into kinds.
import /solver/amount { Amount }
import ./characters { Characters, size_of_character }
import ./kind { Kind }

pub type Alphabet { kinds: List<Kind> }

// This isn't a method, so that the package's users don't see it.
pub fn kinds_of(alphabet: Alphabet) -> [Kind] { alphabet.kinds }

// Each case has a position in the list that was given, counting from 0.
pub type InvalidAlphabet = empty_source(Int)

pub InvalidAlphabet is Shown {
  fn text(self) -> Text {
    match self {
      :empty_source(at) => "source {at} is a backward range or an empty cluster"
    }
  }
}

// Each source comes with its weight. A range's weight is shared evenly among its code points, and a
// weight of 0 leaves the source out.
pub fn Alphabet.new(sources: [(Characters, Size)]) -> Alphabet fails InvalidAlphabet {
  if sources.find_where(((source, _)) => source.is_empty()) is some(at) { fail :empty_source(at) }

  var kinds = Map<Amount, Kind>()
  for (source, weight) in sources {
    if weight == 0 { continue }
    runs = source.runs([])
    count = runs.sum(run => character_count(run))
    for run in runs {
      size = size_of_character(run.first())
      share = F64(character_count(run)) / F64(count)
      kinds.get_or_insert(size, Kind.new(size)).add(run, F64(weight) * share)
    }
  }

  Alphabet { kinds: kinds.values() }
}

fn character_count(run: Characters) -> Int {
  match run {
    :range(first, last) => Int(last) - Int(first) + 1
    :cluster(_) => 1
  }
}

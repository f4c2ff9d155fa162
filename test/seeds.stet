// Testers keep seeds to replay failures, so making a draw faster mustn't change what it gives. Each
// digest here was taken before the package was tuned.
import codec
import exacttext { Alphabet, Characters, Plan, Rule, Target, draw_distinct }
import random { Rng }
import sha256
import ./support/samples
import ./support/supplied { Sources }

// The name of each case that changed, and its new digest.
data Changed { cases: List<Text> }

fn digest_of(lines: [Text]) -> Text { codec.hex(sha256.sha256(lines.join("\n").bytes))[..16] }

// For each seed, a single draw, a list, and the generator's next number after each.
fn replay(alphabet: Alphabet, target: Target) -> Text {
  var lines = List<Text>()
  for seed in 1..=20 {
    var rng = random.new(seed)
    lines.push(exacttext.draw(alphabet, target, edit rng))
    lines.push("{rng.next()}")

    rng = random.new(seed)
    lines.append(draw_distinct(alphabet, target, 50, edit rng))
    lines.push("{rng.next()}")
  }

  digest_of(lines)
}

const menu = "a b ab abc ba . ... é я 中 。 😀 ❤️ 👍🏽 \u{301} \u{600} \u{1f1ef} 👩‍💻"

// Dense rules and tight targets lead a draw into dead ends, and what it learns there decides its
// later guesses.
fn replay_awkward_plan(edit rng: Rng) -> List<Text> {
  clusters = rng.sample(menu.words().map(word => "{word}"), Size(rng.between(2, 7)))
  characters = clusters.map(cluster => Characters.cluster(cluster))
  sources: Sources = characters.map(each => (each, Size(1 << (3 * rng.below(5)))))
  forbidden = List.filled_by(Size(rng.below(2 * characters.size)), _ => {
    (a, b) = (characters[rng.below(characters.size)], characters[rng.below(characters.size)])
    if rng.chance(0.1) { Rule.never_last(a) } else { Rule.never_before(a, b) }
  })

  count = Size(rng.between(1, if rng.chance(0.3) { 1500 } else { 20 }))
  text = List.filled_by(count, _ => clusters[rng.below(clusters.size)]).join("")
  var target = Target { characters: count }
  if rng.chance(0.6) { target.bytes = text.size }
  if rng.chance(0.3) { target.code_units = text.utf16_size() }
  if rng.chance(0.5) { target.straddle = :character(Size(rng.below(text.size))) }
  if rng.chance(0.2) { target.suffix = "中" }

  alphabet = Alphabet.new(sources, forbidden, may_merge: rng.chance(0.3))
  plan = Plan.new(alphabet, target) catch :impossible { return ["impossible"] }
  List.filled_by(5, _ => plan.draw(edit rng))
}

fn replay_awkward_plans() -> Text {
  var rng = random.new(1), texts = List<Text>()
  for _ in 0..1000 { texts.append(replay_awkward_plan(edit rng)) }
  digest_of(texts)
}

fn main() {
  words = Alphabet.new(samples.letters_and_words(1000))
  never_doubled = samples.never_doubled(samples.four_scripts)
  merging = samples.never_doubled(samples.four_scripts, may_merge: true)
  ideographs = Alphabet.new(samples.letters_and_ideographs())
  flags = Alphabet.new(samples.flags_arabic_and_emoji())

  cases: List<(Str, Str, Text)> = [
    ("words", "b31b8384f9b095ae", replay(words, Target { bytes: 64 })),
    ("single words", "ee472eb8e39b3acf", replay(words, Target { characters: 1 })),
    ("never doubled", "538a844c5c86a433", replay(never_doubled, Target { characters: 20 })),
    ("never doubled, may merge", "538a844c5c86a433", replay(merging, Target { characters: 20 })),
    ("ideographs", "71ae7c62fd8e4f79", replay(ideographs, Target { characters: 3 })),
    ("flags, Arabic and emoji", "d0af24201d93afd8", replay(flags, samples.crowded_target())),
    ("awkward plans", "c4a837053ed8e7a1", replay_awkward_plans()),
  ]

  var changed = List<Text>()
  for (name, pinned, digest) in cases {
    if digest != pinned { changed.push("{name}: {digest}") }
  }

  if not changed.is_empty() { fail Changed { cases: changed } }
}

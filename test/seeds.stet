// Testers keep seeds to replay failures, so making a draw faster mustn't change what it gives. Each
// digest here was taken before the package was tuned.
import codec
import exacttext { Alphabet, Characters, Plan, Rule, Target, draw_distinct }
import random { Rng }
import sha256
import ./support/samples { Sources }

const expected: List<Text> = [
  "b31b8384f9b095ae",
  "ee472eb8e39b3acf",
  "538a844c5c86a433",
  "538a844c5c86a433",
  "71ae7c62fd8e4f79",
  "d0af24201d93afd8",
  "c4a837053ed8e7a1",
]

data Changed { digests: List<Text> }

fn digest_of(lines: [Text]) -> Text { codec.hex(sha256.sha256(lines.join("\n").bytes))[..16] }

// For each seed, a single draw, a list, and the generator's next number after each.
fn replay(alphabet: Alphabet, target: Target) -> Text {
  var lines = List<Text>()
  for seed in 1..=20 {
    var rng = random.new(seed)
    lines.push(exacttext.draw(alphabet, target, edit rng))
    lines.push("{rng.next()}")

    rng = random.new(seed)
    lines.append(draw_distinct(alphabet, target, 50, edit rng))
    lines.push("{rng.next()}")
  }

  digest_of(lines)
}

const menu = "a b ab abc ba . ... é я 中 。 😀 ❤️ 👍🏽 \u{301} \u{600} \u{1f1ef} 👩‍💻"

// Dense rules and tight targets lead a draw into dead ends, and what it learns there decides its
// later guesses.
fn replay_awkward_plan(edit rng: Rng) -> List<Text> {
  clusters = rng.sample(menu.words().map(word => "{word}"), Size(rng.between(2, 7)))
  characters = clusters.map(cluster => Characters.cluster(cluster))
  sources: Sources = characters.map(each => (each, Size(1 << (3 * rng.below(5)))))
  forbidden = List.filled_by(Size(rng.below(2 * characters.size)), _ => {
    (a, b) = (characters[rng.below(characters.size)], characters[rng.below(characters.size)])
    if rng.chance(0.1) { Rule.never_last(a) } else { Rule.never_before(a, b) }
  })

  count = Size(rng.between(1, if rng.chance(0.3) { 1500 } else { 20 }))
  text = List.filled_by(count, _ => clusters[rng.below(clusters.size)]).join("")
  var target = Target { characters: count }
  if rng.chance(0.6) { target.bytes = text.size }
  if rng.chance(0.3) { target.code_units = text.utf16_size() }
  if rng.chance(0.5) { target.straddle = :character(Size(rng.below(text.size))) }
  if rng.chance(0.2) { target.suffix = "中" }

  alphabet = Alphabet.new(sources, forbidden, may_merge: rng.chance(0.3))
  plan = Plan.new(alphabet, target) catch :impossible { return ["impossible"] }
  List.filled_by(5, _ => plan.draw(edit rng))
}

fn main() {
  words = Alphabet.new(samples.letters_and_words(1000))
  var rng = random.new(1), awkward = List<Text>()
  for _ in 0..1000 { awkward.append(replay_awkward_plan(edit rng)) }

  digests = [
    replay(words, Target { bytes: 64 }),
    replay(words, Target { characters: 1 }),
    replay(samples.never_doubled(samples.four_scripts), Target { characters: 20 }),
    replay(samples.never_doubled(samples.four_scripts, may_merge: true), Target { characters: 20 }),
    replay(Alphabet.new(samples.letters_and_ideographs()), Target { characters: 3 }),
    replay(Alphabet.new(samples.flags_arabic_and_emoji()), samples.crowded_target()),
    digest_of(awkward),
  ]

  if digests != expected { fail Changed { digests } }
}

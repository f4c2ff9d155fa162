// Testers keep seeds to reproduce a failure, so a new feature mustn't change what an old call
// gives.
import exacttext { Alphabet, Characters, Target }
import random

test "a seed gives the texts that it always has" {
  space = Characters.cluster(" ")
  alphabet = Alphabet.new(
    [
      (:range('a', 'z'), 10),
      (:range('а', 'я'), 4),
      (:cluster("👍🏽"), 1),
      (:cluster("&amp;"), 1),
      (:cluster("&"), 1),
      (space, 3),
    ],
    [:never_touch(space, space)],
  )

  targets = [
    Target { characters: 12 },
    Target { bytes: 30, code_units: 20, characters: 12 },
    Target { characters: 12, straddle: :character(9) },
    Target { bytes: 24, straddle: :code_point(20) },
  ]

  var rng = random.new(1)
  expect targets.map(target => exacttext.draw(alphabet, target, edit rng))
    == ["kt ьk&hмв q ", "б&amp;ядзв&amp;цйшжб", "юзs qg👍🏽etp👍🏽👍🏽", "&amp;iuвnmк &amp;зqkp"]
}

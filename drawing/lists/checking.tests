import ../../alphabet/alphabet { Alphabet }
import ../target { Target }

// Each character is proposed as the kind that has its size.
fn checked(text: Str, target: Target) -> Text? {
  alphabet = Alphabet.new(
    [(:cluster("a"), 1), (:cluster("é"), 1), (:cluster("中"), 1)],
    [
      :never_first(:cluster("é")),
      :never_last(:cluster("中")),
      :never_before(:cluster("a"), :cluster("中")),
    ],
  )

  frame = Frame.of(alphabet, [], []) else panic("there are no fixed parts")
  proposed =
    text.chars.map(char => Proposed { character: "{char}", kind: char.utf8_size() - 1, member: 0 })

  checked_text(Course { frame: Frozen.of(frame), target }, proposed)
}

test "a row is checked against every count and the straddle" {
  target = Target { bytes: 3, code_units: 2, characters: 2, straddle: :code_point(2) }
  expect checked("aé", target) == "aé"
  missed = each(
    Target { ..target, bytes: 4 },
    Target { ..target, code_units: 3 },
    Target { ..target, characters: 1 },
    Target { ..target, straddle: :character(1) },
  )

  expect checked("aé", missed) is none
}

test "a row is checked against the alphabet and its rules" {
  expect checked("中éa", Target { characters: 3 }) == "中éa"
  expect checked(each("中éb", "中é😀", "éaa", "aé中", "a中a"), Target { characters: 3 }) is none
}

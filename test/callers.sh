#!/bin/sh
# Releases programs that use the package, as a user would. A caller's release proves the package's
# claims again, and may fail where the package's own proof passes.
set -eu

package=$PWD
work=$(mktemp -d)
trap 'rm -rf "$work"' EXIT

cd "$work"
stet new caller tool empty > /dev/null
cd caller
stet add "$package" testing/exacttext > /dev/null

# Takes the lines that end a program, and the number of addresses that they print.
release() {
  cat > src/main.stet <<END
import random
import testing/exacttext { Alphabet, Target }

fn main() {
  letters = Alphabet.new([(:range('a', 'z'), 1)])
  target = Target { characters: 16, suffix: "@example.com" }
  var rng = random.new(1)
$1
}
END

  stet needs src/main.stet --fix > /dev/null
  stet release
  test "$(out/main | grep -Ecx '[a-z]{4}@example\.com')" = "$2"
}

list='  addresses = exacttext.draw_distinct(letters, target, 1000, edit rng)
  Console.print(addresses[0])'
single='  Console.print(exacttext.draw(letters, target, edit rng))'
planned='  plan = exacttext.Plan.new(letters, target)
  Console.print(plan.draw(edit rng))'

release "$list" 1
release "$single" 1
release "$planned" 1
release "$single
$planned
$list" 3

# Prints the first block of README.md that's in this language.
readme_block() {
  awk -v fence="\`\`\`$1" 'inside && /^```/ { exit } inside; $0 == fence { inside = 1 }' \
    "$package/README.md"
}

# README.md's first example runs as it's shown.
readme_block stet > src/main.stet
printed=$(stet run)
test "$printed" = "$(readme_block text)"

# A caller's own claims can rest on each clause of a text's promise, whichever call drew the text.
cat > src/main.stet <<'END'
import random { Rng }
import testing/exacttext { Alphabet, Plan, Target }

spec fn is_as_asked(text: Str, target: Target) -> Bool {
  text.starts_with(target.prefix)
    and text.ends_with(target.suffix)
    and text.size >= target.prefix.size + target.suffix.size
    and (if target.bytes is some(bytes) { text.size == bytes })
    and (if target.code_units is some(code_units) { text.utf16_size() == code_units })
    and (if target.characters == 0 { text.is_empty() and target.straddle is none })
    and (if target.straddle is some(:code_point(cut)) {
      cut < text.size and not text.is_boundary(cut)
    })
}

fn single(alphabet: Alphabet, target: Target, edit rng: Rng) -> Text {
  claim if succeeds { is_as_asked(result, target) } else { identical(rng, old rng) }

  exacttext.draw(alphabet, target, edit rng)
}

fn planned(alphabet: Alphabet, target: Target, edit rng: Rng) -> Text {
  claim if succeeds { is_as_asked(result, target) }

  Plan.new(alphabet, target).draw(edit rng)
}

fn two(alphabet: Alphabet, target: Target, edit rng: Rng) -> List<Text> {
  claim if succeeds { result.size == 2 and result[0] != result[1] } else { identical(rng, old rng) }
  claim if succeeds { every text in result { is_as_asked(text, target) } }

  exacttext.draw_distinct(alphabet, target, 2, edit rng)
}

// This takes the clauses on the sources, the rules and the count of characters.
fn not_barred(edit rng: Rng) -> Text {
  claim if succeeds { result == "x" }

  alphabet = Alphabet.new([(:cluster("x"), 1), (:cluster("y"), 1)], [:never_first(:cluster("y"))])
  exacttext.draw(alphabet, Target { characters: 1 }, edit rng)
}

fn main() {
  letters = Alphabet.new([(:range('a', 'z'), 1)])
  target = Target { characters: 16, suffix: "@example.com" }
  var rng = random.new(1)
  Console.print(single(letters, target, edit rng))
  Console.print(planned(letters, target, edit rng))
  Console.print(two(letters, target, edit rng)[1])
  Console.print(not_barred(edit rng))
}
END

stet release

# Stet saves a proof that took a long search, but a caller doesn't get the package's copy. Its own
# search may then pass in these programs and fail in another. Such a proof needs more steps.
for saved in "$package"/proofs/found/* proofs/found/*; do
  if [ -e "$saved" ]; then
    echo "A proof takes a long search: $(basename "$saved")"
    exit 1
  fi
done

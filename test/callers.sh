#!/bin/sh
# Releases programs that use the package, as a user would. A caller's release proves the package's
# claims again, and may fail where the package's own proof passes.
set -eu

package=$PWD
work=$(mktemp -d)
trap 'rm -rf "$work"' EXIT

cd "$work"
stet new caller tool empty > /dev/null
cd caller
stet add "$package" testing/exacttext > /dev/null

# Takes the lines that end a program, and the number of addresses that they print.
release() {
  cat > src/main.stet <<END
import random
import testing/exacttext { Alphabet, Target }

fn main() {
  letters = Alphabet.new([(:range('a', 'z'), 1)])
  target = Target { characters: 16, suffix: "@example.com" }
  var rng = random.new(1)
$1
}
END

  stet needs src/main.stet --fix > /dev/null
  stet release
  test "$(out/main | grep -Ecx '[a-z]{4}@example\.com')" = "$2"
}

list='  addresses = exacttext.draw_distinct(letters, target, 1000, edit rng)
  Console.print(addresses[0])'
single='  Console.print(exacttext.draw(letters, target, edit rng))'
planned='  plan = exacttext.Plan.new(letters, target)
  Console.print(plan.draw(edit rng))'

release "$list" 1
release "$single" 1
release "$planned" 1
release "$single
$planned
$list" 3

# Stet saves a proof that took a long search, but a caller doesn't get the package's copy. Its own
# search may then pass in these programs and fail in another. Such a proof needs more steps.
for saved in "$package"/proofs/found/* proofs/found/*; do
  if [ -e "$saved" ]; then
    echo "A proof takes a long search: $(basename "$saved")"
    exit 1
  fi
done

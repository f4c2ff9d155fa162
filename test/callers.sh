#!/bin/sh
# Releases programs that use the package, as a user would. A caller's release proves the package's
# claims again, and may fail where the package's own proof passes.
set -eu

package=$PWD
work=$(mktemp -d)
trap 'rm -rf "$work"' EXIT

cd "$work"
stet new caller tool empty > /dev/null
cd caller
stet add "$package" testing/exacttext > /dev/null

# Releases the program that's on standard input.
release() {
  cat > src/main.stet
  stet needs src/main.stet --fix > /dev/null
  stet release
}

release <<'END'
import random
import testing/exacttext { Alphabet, Target }

fn main() {
  letters = Alphabet.new([(:range('a', 'z'), 1)])
  target = Target { characters: 16, suffix: "@example.com" }
  var rng = random.new(1)
  addresses = exacttext.draw_distinct(letters, target, 1000, edit rng)
  Console.print(addresses[0])
}
END
out/caller | grep -Ex '[a-z]{4}@example\.com'

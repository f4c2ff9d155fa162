# Reviews

## 2027-01-08, at d49ab2e
I found one bug, which is of speed. I saw no wrong text, wrong refusal or panic.

### Bug: a long list takes minutes if the alphabet is a list of words
The sources are a to z and 1,000 words of 3 to 10 letters, with no rules and no straddle.

```stet
var rng = random.new(1)
var sources: List<(Characters, Size)> = [(:range('a', 'z'), 1)]
for i in 0..1000 {
  word = List.filled_by(3 + i % 8, _ => "{Char(u8(97 + rng.below(26)))}").join("")
  sources.push((:cluster(word), 1))
}

texts = exacttext.draw_distinct(Alphabet.new(sources), Target { bytes: 64 }, 100_000, edit rng)
```

- **The right answer** is the list, within seconds. The ticket says that a long list must be quick, and gives 100,000 texts 10 s. README.md allows clusters of several graphemes, and none of the slow cases that it names is this one.
- **The program** took 423 s. With `may_merge: true`, the same call took 0.5 s.
- Real words are worse. With a space and 1,000 English words, a list of 10,000 took 129 s. With 2,730 words, a list of just 1,000 took 131 s.
- `plan.draw` is as slow. With those 1,000 words it took 10 ms to draw a text of one character.

### Gaps for the owner to decide
README.md or NOTES.md names each of these, at least in part.
1. **Is a list with a straddle and emoji clusters quick enough?** README.md blames rules for slow draws, but they can be slow without any, and a list pays for each text. Take 🇦 to 🇿, U+0600 to U+06FF, "👩🏽‍💻", "1️⃣", "👨‍👩‍👧‍👦", "❤️", "क्षि", "." and "...". With 319 bytes, 143 code units, 20 characters and `:code_point(279)`, a list of 100 took 3.3 s. At that rate 100,000 would take nearly an hour.
2. **Should a plan be able to give up?** With 16 emoji clusters, each forbidden to touch itself, and 800 bytes, 360 code units and 60 characters, I stopped it after 3 minutes. With 10 of them it took 5 s. A caller's test suite would just seem to hang.
3. **Should a list say when it has left the weights behind?** With "a" at weight 100 and b to z at 1, a list of 100,000 texts of 8 characters was 65% "a", where the weights give 99%.
4. **Is finding that there are too few texts quick enough when neighbors may merge?** With ".", ".." and "...", 2,000 characters and 4,000 bytes, it took 18 s to say that there's one text. README.md says "usually under a second".

### What I tried
- 34,000 small targets against a model of my own, which has its own grapheme rules. They mixed flags, joiners, jamo, conjuncts, CR and LF, ranges across each width and the surrogates, weights from 0 to 2^56, rules, fixed parts and both straddles. Refusals, draws, whole lists, `available` and reading back all agreed.
- 13,000 targets of 6 to 22 characters with dense rules, against an exact count of their texts. Refusals agreed, as did lists and `available` where there were under 400 texts.
- 9,000 timed lists of 200 from real scripts and emoji. About 40 took over 3 s, all with a straddle and clusters (gap 1).
- The weights among the texts that are left, the spread of forced characters in a list, and that a list with no repeat is the plan's draws.
- Counts, boundaries and weights of 2^56, empty alphabets, a cluster of 66 KB, HTML entities, all of Unicode, and a caller in another project.

## 2027-01-08, second review, at de51828
I found three bugs. One stops a caller's release, and two are of speed. I saw no wrong text, wrong refusal or panic. The code hasn't changed since the review above, so its bug is still open.

### Bug 1: a program that calls `draw_distinct` can't be released
Make a project with `stet new user tool`, add the package as README.md says, and remove the starter's tests and src/rules.stet. Put README.md's example of a list in src/main.stet, and run `stet needs src/main.stet --fix` and `stet release`.

```stet
import random
import testing/exacttext { Alphabet, Target }

fn main() {
  letters = Alphabet.new([(:range('a', 'z'), 1)])
  target = Target { characters: 16, suffix: "@example.com" }
  var rng = random.new(1)
  addresses = exacttext.draw_distinct(letters, target, 1000, edit rng)
  Console.print(addresses[0])
}
```

- **The right answer** is a release. SPEC.md asks for a package that other programs import, and the ticket wants this call for filling tables. README.md's first example, which calls `draw`, is released by the same steps.
- **What happened,** in both projects that I tried and on every run: `release: FAILED: the claim at deps/testing.exacttext/drawing/checking.stet:48 isn't proved.` The search reached its limit. `stet prove` fails there too, with or without `--thorough`.
- `stet prove` and `stet release` pass in the package's own folder, and `stet prove deps` passes in the caller's, so the gate doesn't see this. The toolchain may share the blame.
- `stet build` works. So does a release if only a .tests file makes the call.

### Bug 2: a list of short texts takes minutes if many characters are supplied one by one
The sources are a to z and 20,000 ideographs, each a source of its own, as in a table of frequencies. There are no rules.

```stet
var sources: List<(Characters, Size)> = [(:range('a', 'z'), 600_000)]
for i in 0..20_000 { sources.push((:cluster("{Char.of(u32(0x4e00 + i)) else panic("none")}"), 1)) }

var rng = random.new(1)
texts = exacttext.draw_distinct(Alphabet.new(sources), Target { characters: 3 }, 100_000, edit rng)
```

- **The right answer** is the list, within seconds, since the ticket says that a long list must be quick. With the ideographs as one range of weight 20,000, each text has the same chance, and the list takes 0.4 s. README.md says that a list with many repeats is slower, but its times for lopsided weights are 0.6 s and 4 s.
- **The program** took 122 s. A list of 30,000 took 0.1 s, so a small trial gives no warning.
- With 3,608 real emoji at weight 1 and a to z at 72,000, it took 39 s.
- It doesn't behave as the bug above does, since it took 132 s with `may_merge: true`.

### Bug 3: a list takes over a minute if no character may come twice in a row
The sources are "!" to "~", "À" to "ÿ", "А" to "я" and "ぁ" to "ん". For each of those 305 code points there's a rule that it never touches itself. The target is 20 characters, and `may_merge` is true.

- **The right answer** is a list of 100,000 within seconds. Without the rules it takes 0.3 s. README.md names slow rules only with several counts or a straddle, and this has neither.
- **The program** took 76 s, and 11 s for a list of 10,000 without `may_merge`. This may be the bug with words above, met by another input.

### Gaps for the owner to decide
README.md or NOTES.md names each of these, at least in part.
1. **Should a plan with just one count take minutes?** README.md says that plans are slow with several counts, but one count and a straddle is enough. Take a to z and 14 emoji of different sizes, from "⭐" (3 bytes) to "👩‍❤️‍💋‍👨" (27), each forbidden to touch itself. A plan for 60 characters and `:code_point(255)` took 125 s. Without the straddle it took under 1 ms.
2. **Should the guard on spelling bar texts that spell no cluster?** With the digits and the cluster "2027", a list of all 10,000 codes of 4 characters and 4 bytes fails with 9,701 available, since "20" is never drawn. With 1 to 9 at weight 9,000 and the clusters "10" to "99", the weights give 99% single digits, and 5% were drawn, with no warning.
3. **Should a range's marks be dropped without a word?** With the Thai letters and signs, U+0E01 to U+0E3A, no combining vowel came after a letter in 10,000 texts, and 14% of the texts began with a bare one. A tester who supplies the block may believe that the vowels are tested.
4. **Should README.md say which Unicode it counts by?** It's version 17. Of 20,000 texts of 60 characters from U+0000 to U+1FFFF, Perl's Unicode 14 counted 33 differently.

### What I tried
- A caller in another project: README.md's three examples, under `stet test`, `run`, `build`, `prove` and `release`.
- 6,000 targets against the package as it was before lists, or before fixed parts. Every text and refusal was the same.
- 2,000 timed plans of 30 to 300,000 characters, from real Unicode blocks and emoji, with up to three rules and targets near the edge of what's possible. None took over 8 s or panicked.
- 80,000 texts against Perl's count of graphemes. Those from real emoji and from mixed blocks all agreed, and one from all of Unicode didn't (see gap 4).
- Large alphabets, hundreds of rules, tables of forbidden pairs, words between spaces, and lists that are mostly repeats, with long texts or a suffix across the boundary.
- The weights and the spread in each quarter of a long text with a straddle.

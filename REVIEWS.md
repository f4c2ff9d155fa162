# Reviews

## 2027-01-08, at d49ab2e
I found one bug, which is of speed. I saw no wrong text, wrong refusal or panic.

### Bug: a long list takes minutes if the alphabet is a list of words
The sources are a to z and 1,000 words of 3 to 10 letters, with no rules and no straddle.

```stet
var rng = random.new(1)
var sources: List<(Characters, Size)> = [(:range('a', 'z'), 1)]
for i in 0..1000 {
  word = List.filled_by(3 + i % 8, _ => "{Char(u8(97 + rng.below(26)))}").join("")
  sources.push((:cluster(word), 1))
}

texts = exacttext.draw_distinct(Alphabet.new(sources), Target { bytes: 64 }, 100_000, edit rng)
```

- **The right answer** is the list, within seconds. The ticket says that a long list must be quick, and gives 100,000 texts 10 s. README.md allows clusters of several graphemes, and none of the slow cases that it names is this one.
- **The program** took 423 s. With `may_merge: true`, the same call took 0.5 s.
- Real words are worse. With a space and 1,000 English words, a list of 10,000 took 129 s. With 2,730 words, a list of just 1,000 took 131 s.
- `plan.draw` is as slow. With those 1,000 words it took 10 ms to draw a text of one character.

### Gaps for the owner to decide
README.md or NOTES.md names each of these, at least in part.
1. **Is a list with a straddle and emoji clusters quick enough?** README.md blames rules for slow draws, but they can be slow without any, and a list pays for each text. Take 🇦 to 🇿, U+0600 to U+06FF, "👩🏽‍💻", "1️⃣", "👨‍👩‍👧‍👦", "❤️", "क्षि", "." and "...". With 319 bytes, 143 code units, 20 characters and `:code_point(279)`, a list of 100 took 3.3 s. At that rate 100,000 would take nearly an hour.
2. **Should a plan be able to give up?** With 16 emoji clusters, each forbidden to touch itself, and 800 bytes, 360 code units and 60 characters, I stopped it after 3 minutes. With 10 of them it took 5 s. A caller's test suite would just seem to hang.
3. **Should a list say when it has left the weights behind?** With "a" at weight 100 and b to z at 1, a list of 100,000 texts of 8 characters was 65% "a", where the weights give 99%.
4. **Is finding that there are too few texts quick enough when neighbors may merge?** With ".", ".." and "...", 2,000 characters and 4,000 bytes, it took 18 s to say that there's one text. README.md says "usually under a second".

### What I tried
- 34,000 small targets against a model of my own, which has its own grapheme rules. They mixed flags, joiners, jamo, conjuncts, CR and LF, ranges across each width and the surrogates, weights from 0 to 2^56, rules, fixed parts and both straddles. Refusals, draws, whole lists, `available` and reading back all agreed.
- 13,000 targets of 6 to 22 characters with dense rules, against an exact count of their texts. Refusals agreed, as did lists and `available` where there were under 400 texts.
- 9,000 timed lists of 200 from real scripts and emoji. About 40 took over 3 s, all with a straddle and clusters (gap 1).
- The weights among the texts that are left, the spread of forced characters in a list, and that a list with no repeat is the plan's draws.
- Counts, boundaries and weights of 2^56, empty alphabets, a cluster of 66 KB, HTML entities, all of Unicode, and a caller in another project.

# exacttext
A Stet package that draws random text with exact counts of UTF-8 bytes, UTF-16 code units and visible characters, all at once. It's for testing length limits, whose bugs hide where those three disagree.

Add it to your project with `stet add PATH/TO/THIS/FOLDER testing/exacttext`, and then:

```stet
import random
import testing/exacttext { Alphabet, Target }

fn main() {
  alphabet = Alphabet.new(
    [(:range('a', 'z'), 10), (:range('а', 'я'), 4), (:range('😀', '🙏'), 2), (:cluster("👍🏽"), 1)],
    forbidden: [:never_before(:cluster("q"), :range('a', 't'))],
  )

  // A text that's just over a 64-byte limit, and is invalid UTF-8 if it's cut there.
  target = Target { bytes: 70, code_units: 40, characters: 30, straddle: :code_point(64) }
  var rng = random.new(1)
  Console.print(exacttext.draw(alphabet, target, edit rng))
}
```

The same seed gives the same text, in later versions of the package too. demo/main.stet uses the package to catch a bug.

| Call | What it does |
|-|-|
| `Alphabet.new(sources, forbidden, may_merge)` | Says what to draw from. Only `sources` is required. It fails with `InvalidAlphabet` for a backward range, an empty cluster, or a rule that names a backward range or a cluster that no source supplies. |
| `exacttext.draw(alphabet, target, edit rng)` | Draws one text. It fails with `:impossible` if no text can meet the target, and with `:no_size` if the target has no count. |
| `exacttext.draw_distinct(alphabet, target, count, edit rng)` | Draws a list of `count` different texts. It fails as `draw` does, and with `TooFewTexts` if there aren't that many. |
| `Plan.new(alphabet, target)` | Works out once which mixtures meet a target. It fails as `draw` does, and takes no generator. |
| `plan.draw(edit rng)` | Draws one text from a plan, and can't fail. |

**A source** is `:range(first, last)` or `:cluster(text)`, with a weight. A range includes both ends, skips the surrogates, and shares its weight among its code points. A cluster is written whole, and counts as one character.

**A target** has one or more of `bytes`, `code_units` and `characters`. With `straddle: :code_point(n)`, cutting the text after n bytes cuts a code point in two. With `straddle: :character(n)`, the cut may also fall between two code points of a cluster.

**A rule** is `:never_touch(a, b)`, or `:never_before(a, b)` for one order only. `:never_first(a)` and `:never_last(a)` bar a character from one end of what's drawn, and it keeps its weight elsewhere. A range in a rule matches the code point that does the touching, or is at that end, even in a cluster. A cluster matches that whole character.

**Neighbors that would merge** are kept apart without a rule: a letter and an accent, CR and LF, two halves of a flag, and so on. So if each of your clusters is one grapheme, `characters` is the count of graphemes in Unicode 17.0. A program that goes by another version may count some texts differently.

**So a range's marks, such as Thai vowels, never follow a letter,** and may begin a text. To get letters with marks or accents, supply them as clusters. Or pass `may_merge: true`, and every code point from a range counts as a character, whatever it touches.

**A cluster may be several graphemes**, such as "ch" or "...". Unless neighbors may merge, the text reads back, from the left and longest first, as it was made. To ensure that, a character that starts such a cluster is never followed by its next code point. So with "." and "..." supplied, ".." isn't drawn, and a target that only ".." meets is impossible. A cluster's letters may still appear if they begin inside another character, so "xc", "h" and "ch" can give "xch".

**That guard on spelling comes before the weights,** with no warning. With 1 to 9 and the clusters "10" to "99", a single digit can only come last, however much it weighs.

**Weights come second to the target.** Characters are drawn by weight among those that let the text finish on target, and are then shuffled, so valid texts aren't all equally likely. The shuffle only swaps two characters if the rules allow it. So if two scripts may not touch, the one that a target forces stays bunched at the end.

## How a text begins and ends
A target may have a `prefix` and a `suffix`. Each is any text, and needn't come from the alphabet. The result is the prefix, then the drawn characters, if there's room for any, and then the suffix.

```stet
dot = exacttext.Characters.cluster(".")
alphabet = Alphabet.new(
  [(:range('a', 'z'), 1), (dot, 1), (:cluster("é"), 1)],
  forbidden: [:never_first(dot), :never_last(dot), :never_touch(dot, dot)],
)

// The part before the @ has 40 characters in 64 bytes, and no dot at either end.
target = Target { bytes: 76, characters: 52, suffix: "@example.com" }
var rng = random.new(1)
address = exacttext.draw(alphabet, target, edit rng)
```

- **Every count is of the whole text,** and a target still needs one. A fixed part is counted by itself, from its left, even if neighbors may merge. The longest run of its whole graphemes that spells a cluster of weight above 0 is one character, and otherwise one grapheme is.
- **A boundary is counted from the whole text's first byte.** The character across it may be a fixed one, even if the target has no count of bytes.
- **Your rules on neighbors cover the whole text:** each join, the prefix meeting the suffix, and the inside of a fixed part, though not the inside of one character. **So a fixed part that breaks a rule makes the target impossible,** as the prefix "../" would with the alphabet above.
- **`never_first` and `never_last` apply to the drawn characters only.** A lone one is both first and last, and if nothing is drawn they're met.
- **Unless neighbors may merge, nothing merges across a join, and no cluster is spelled across one.** With `&amp;` supplied, `p` never follows the prefix `&am`. With "." and "..." supplied, a drawn "." never comes before the suffix ".txt". That guard doesn't apply inside a fixed part, so supplying "..." doesn't rule out the prefix "../".

## A list of different texts
Short texts repeat, so use `draw_distinct` to fill a column that has to be unique.

```stet
letters = Alphabet.new([(:range('a', 'z'), 1)])
target = Target { characters: 16, suffix: "@example.com" }
var rng = random.new(1)
addresses = exacttext.draw_distinct(letters, target, 1000, edit rng)
```

- **Two texts are the same only if their bytes are,** so "a" and "A" are different.
- **The list is in the order drawn,** and the same seed gives the same list. If that many draws from a plan would have no repeat, the list is just those texts, and the generator ends up as it would have.
- **A repeat is dropped.** So a list that takes most of the likely texts has more rare characters than their weights give, with no warning. It may have every text that there is, however unlikely some are.
- **A list is mostly repeats** once it has dropped more than four for each text that it has. The rest of its texts aren't shuffled, so the characters that a target forces tend to come last in them, or farthest from the boundary. Such a list is the one thing that a seed may give differently in a later version.
- **If there aren't enough texts,** it fails with `TooFewTexts { available }`, which says how many there are. Above, that's 456,976. A target that `draw` refuses is refused in the same way, even for a list of none.

## How fast it is
With four scripts, 25 emoji clusters, three counts and a straddle, a plan takes about 10 ms, whether it's for 60 characters or a million. Drawing 60 takes 0.1 ms, and a million 0.2 s. Making an alphabet takes about 1 µs for each code point, so a second for all of Unicode.

Fixed parts take about 0.1 µs for each character to plan for, and more with many rules or clusters. If the suffix could be across the boundary and there's no count of bytes, a plan takes a few times as long and a draw up to twice as long. With 50,000 places for the boundary, such a plan took up to 0.2 s.

These times are for a built program. Under `stet test`, a list may take up to four times as long.

| A list of | Takes |
|-|-|
| 100,000 texts of 20 letters | 0.2 s, and 9 s for 5 million |
| 100,000 texts of 64 bytes, from 1,000 words | 2 s |
| 100,000 texts of 20 characters, from 305 that may not come twice in a row | 1 s |
| 100,000 texts of 3 characters, from letters and a table of 20,000 ideographs | 1.5 s |
| 1,000 texts of 20 characters that have to be mostly emoji clusters, with a straddle | 0.7 s, and 20 s for 100,000 |

A list's draws share what they work out about a straddle, in up to about 100 MB. So with that last target, a list is much quicker than as many draws from a plan.

### What's slow
A plan never gives up, however long it takes.

- **Plans in which *every* character of many sizes is restricted by a rule,** each size differently. The time grows exponentially. With several counts, forbidding each of 10 clusters to touch itself takes 1 or 2 s, 13 take half a minute, and 25 are out of reach. Five rules between scripts and emoji can take 8 s.
- **One count and a straddle are enough for that.** With a to z and 14 emoji that may not touch themselves, a plan for 60 characters and `:code_point(255)` takes 90 s or more.
- **Large clusters of many sizes,** even without rules. A plan for 50 letters with up to 100 accents each takes 6 to 12 s. One huge cluster is no trouble: a draw with a straddle from "a" and an "e" with 30,000 accents takes 0.4 s.
- **Thousands of characters that each have rules of their own.** A plan's memory grows with the square of their number. For 5,000 that may not come twice in a row, it takes 1 s and 2 GB.
- **A target that's far from what the weights give, with thousands of words.** Asking for 20 characters in 50 bytes can take 10 ms for each text.
- **Rules and a straddle, in a text that's mostly emoji clusters.** A draw has taken 0.5 s for 60 characters, and 15 s for 100,000.
- **Finding that there are too few texts,** though it usually takes under a second. Asking for 2^56 texts of ten letters takes 30 s and 1 GB, and for two texts of 16 MB from "x" alone, 30 s. With ".", ".." and "..." that may merge, asking for two texts of 2,000 characters in 4,000 bytes takes 15 s.
- **A list that's mostly repeats.** All 456,976 texts of four letters take 5 s, and all of Unicode's 1.1 million code points take 20 s. If one letter outweighs the rest by a trillion to one, 100,000 texts of 20 characters take 1 s, and of 255 characters 6 s and 380 MB. If two letters outweigh 305 characters that may not come twice in a row, 100,000 texts of 20 take 25 s.
- **Such a list of long texts with a straddle.** Take flags, Arabic, a few emoji clusters and "x" at weight 10^9. With 4,096 bytes and a character across byte 4,000, a list of 1,000 takes 40 s.

## What's proved
These hold for every text that `exacttext.draw` or `plan.draw` returns, and for each text in a list from `draw_distinct`. Those marked † rest in part on a check that's made as the package runs, which the next section describes. In a list that's mostly repeats, so do the sources and the count of characters.
- The text begins with the prefix and ends with the suffix, and the two don't overlap.
- It has exactly the bytes and code units that its target asks for. †
- It's valid UTF-8, as every Stet `Text` is.
- With `straddle: :code_point(n)`, cutting it after n bytes cuts a code point in two. †
- It can be split into characters so that all of these hold:
  - Each drawn character is a code point or a whole cluster from one of your sources of weight above 0.
  - There are exactly as many characters as the target asks for, counting the prefix's and the suffix's.
  - No two neighbors break one of your rules, whether they're drawn or fixed. †
  - The drawn part doesn't begin or end with a character that you've barred there. †
  - Unless neighbors may merge, no drawn character merges with a neighbor, and the prefix doesn't merge with the suffix, going by the package's own table of what merges. †
  - With either kind of straddle, the boundary falls inside a character. †

A list has exactly as many texts as were asked for, and no two have the same bytes.

When `draw` or `draw_distinct` refuses, the generator is left as it was. Each fails with `:no_size` just when the target has no count.

The proofs stop in four places:
- **They don't say that you get a text.** A package that called every target impossible, or every list too long, would meet them. So would one that panicked or never finished.
- **They don't say that Unicode or a reader would split the text into the same characters.** So the count of *visible* characters is only tested, as is the table of what merges.
- **They don't say where a prefix or suffix is split.** That's only tested, and it decides how many characters the part counts for, which neighbors inside it your rules see, and where a `:character` straddle may fall in it.
- **They trust the unicode package.** They take its answers as given, and assume that asking it about a character returns, as it does unless memory runs out.

The claims are in exacttext.stet, drawing/promise.stet and alphabet/row.stet, and the table is in alphabet/merging.stet.

## What's checked as it runs
If the package had a bug in one of these, you'd get a panic and not a wrong text.
- **Sizes.** The package groups your ranges and clusters by size, and checks each one's size as it does so. That those sizes add up to the target, and put a character across the boundary, is proved.
- **Neighbors and ends.** Every draw checks that each character may touch the one next to it, and that the first and last may stand there. That these checks match your rules, and that shuffling doesn't undo them, is proved.
- **The rest of a list that's mostly repeats.** Those texts are drawn another way, from the ones that are left. For them the counts, the straddle, the sources and the rules are all checked, one text at a time.

## What's only tested
- A target is refused as impossible only if no text can meet it, and a draw from a plan always finishes.
- A list is refused as impossible just when a single draw is, and for too few texts just when there are too few. `available` is exact, and any other list is finished.
- A list with no repeat is what a plan draws, and a seed gives the same list again. Where there are repeats, the weights decide among the texts that are left.
- The table of what merges matches Unicode, so that `characters` is the count of graphemes if each cluster is one. A script tries every code point beside a sample of each class.
- A fixed part is counted from its left, longest first.
- Unless neighbors may merge, the text reads back, from the left and longest first, as it was made. That includes the guard on spelling at each join.
- Characters follow their weights, even those that are barred from an end, and even if the boundary is in the suffix. For short texts, each mixture's share of the draws is compared with its exact chance.
- Where no rule is in the way, the characters that a target forces are spread through the text, or through one side of a straddle.
- A seed gives the text or list that it gave in earlier versions, unless the list is mostly repeats.
- A program that makes any of the calls can be released. A script releases four, and checks that no proof takes a long search, since a caller's release has to find each one again.
- `Alphabet.new` refuses the mistakes that are listed above, and nothing else.

The tests compare the package with a model that lists every short text, with and without fixed parts, and ask for a list of them all and of one more. They also ask for the sizes of long texts that are known to exist, draw 16 MB from all of Unicode, and draw a million characters with fixed parts of 100 KB. Scripts time long lists from words, many rules, large tables and emoji with a straddle.

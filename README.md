# exacttext
This Stet package draws random text with exact counts of UTF-8 bytes, UTF-16 code units and visible characters, all at once. It's for testing length limits, whose bugs hide where those three counts disagree.

## Draw a text
Make a project, and add the package to it.

```sh
stet new sample tool empty
cd sample
stet add PATH/TO/THIS/FOLDER testing/exacttext
```

Put this in src/main.stet. The *alphabet* says which characters to draw from, with a weight for each source, and the *target* says how large the text has to be.

```stet
import random
import testing/exacttext { Alphabet, Target }

fn main() {
  alphabet = Alphabet.new(
    [(:range('a', 'z'), 10), (:range('а', 'я'), 4), (:range('😀', '🙏'), 2), (:cluster("👍🏽"), 1)],
    forbidden: [:never_before(:cluster("q"), :range('a', 't'))],
  )

  // A text that's just over a 64-byte limit, and is invalid UTF-8 if it's cut there.
  target = Target { bytes: 70, code_units: 40, characters: 30, straddle: :code_point(64) }
  var rng = random.new(1)
  Console.print(exacttext.draw(alphabet, target, edit rng))
}
```

Then `stet run` prints this:

```text
у😬бes😕dmlйшжбiдuвжwчв😺👍🏽zуzз😶ь👍🏽
```

The same seed gives the same text, in later versions of the package too. If no text can meet the target, `draw` fails with `:impossible`. demo/main.stet uses the package to catch a bug.

## What's proved
These hold for every text that the package gives, alone or in a list.
- The text begins with the target's prefix and ends with its suffix, and the two don't overlap.
- It's valid UTF-8, and has exactly the bytes and code units that the target asks for. †
- With `straddle: :code_point(n)`, cutting it after n bytes cuts a code point in two. †
- It can be split into characters so that all of these hold:
  - Each drawn character is a code point or a whole cluster from one of your sources of weight above 0.
  - There are exactly as many as the target asks for, counting the prefix's and the suffix's.
  - No two neighbors break one of your rules, and the drawn part doesn't begin or end with a character that you've barred there. †
  - Unless neighbors may merge, no drawn character merges with a neighbor, and the prefix doesn't merge with the suffix, going by the package's own table. †
  - With either kind of straddle, the boundary falls inside a character. †

A list has exactly as many texts as you asked for, and no two have the same bytes. A refusal leaves the generator as it was, and is `:no_size` just when the target has no count. The claims are in exacttext.stet and drawing/promise.stet.

† These rest in part on checks that the package always makes as it runs, so a bug there would give a panic and not a wrong text. It checks the size of each range and cluster, and each neighbor and end that it draws. In a list that's mostly repeats, it also checks the counts, straddle, sources and rules of each remaining text.

The proofs trust the unicode package, and assume that its calls return.

## What's only tested
The proofs don't say that you get a text, or that a reader would split it into the same characters. So these are only tested:
- A target is refused as impossible only if no text can meet it, and a draw from a plan always finishes.
- A list is refused just when a single draw is, or when there are too few texts. `available` is exact, and any other list is finished.
- `characters` is the count of *visible* characters if each cluster is one grapheme, since the table of what merges matches Unicode.
- A prefix or suffix is split as described below. That decides its count, which neighbors your rules see in it, and where a `:character` straddle may fall in it.
- Unless neighbors may merge, the text reads back as it was made, even across a join.
- Characters follow their weights, even if they're barred from an end or the boundary is in the suffix. Those that a target forces are spread through the text, or through one side of a straddle, unless a rule is in the way.
- A list with no repeat is what a plan draws. After a repeat, the weights decide among the texts that are left.
- A seed gives the same text or list again, and gives what it did in earlier versions unless the list is mostly repeats.
- `Alphabet.new` refuses the mistakes that are listed below, and nothing else.
- A program that makes any of the calls can be released.

The tests compare the package with a model that lists every short text, and each mixture's share of the draws with its exact chance. Scripts try every code point against the table of what merges, draw texts of up to 16 MB, time long lists and release callers.

## The calls
| Call | What it does |
|-|-|
| `Alphabet.new(sources, forbidden, may_merge)` | It says what to draw from, and only `sources` is required. It fails with `InvalidAlphabet` for a backward range, an empty cluster, or a rule that names a backward range or a cluster that no source supplies. |
| `exacttext.draw(alphabet, target, edit rng)` | It draws one text. It fails with `:impossible` if no text can meet the target, and with `:no_size` if the target has no count. |
| `exacttext.draw_distinct(alphabet, target, count, edit rng)` | It draws a list of `count` different texts. It fails as `draw` does, even for a list of none, and with `TooFewTexts` if there aren't that many. |
| `Plan.new(alphabet, target)` | It works out once which mixtures meet a target. It fails as `draw` does, and takes no generator. |
| `plan.draw(edit rng)` | It draws one text from a plan, and can't fail. |

**A source** is `:range(first, last)` or `:cluster(text)`, with a weight. A range includes both ends, skips the surrogates, and shares its weight among its code points. A cluster is written whole, and counts as one character.

**A target** has one or more of `bytes`, `code_units` and `characters`. It may also have a *straddle*, which puts a character across a byte boundary. With `:code_point(n)`, cutting the text after n bytes cuts a code point in two. With `:character(n)`, the cut may also fall between two code points of a cluster.

**A rule** is `:never_touch(a, b)`, or `:never_before(a, b)` for one order only. `:never_first(a)` and `:never_last(a)` bar a character from one end of what's drawn, and it keeps its weight elsewhere. A range in a rule matches the code point that does the touching, or is at that end, even in a cluster. A cluster matches that whole character.

## The finer rules
### Characters and weights
- **Neighbors that would merge are kept apart without a rule,** such as a letter and an accent, CR and LF, or two halves of a flag. So if each of your clusters is one grapheme, `characters` is the count of graphemes in Unicode 17.0. Another version may count some texts differently.
- **So a range's marks, such as Thai vowels, never follow a letter,** and may begin a text. To get letters with marks, supply them as clusters. Or pass `may_merge: true`, and every code point from a range counts as a character, whatever it touches.
- **A cluster may be several graphemes,** such as "ch" or "...". Unless neighbors may merge, the text reads back, from the left and longest first, as it was made. To ensure that, a character that starts such a cluster is never followed by its next code point. So with "." and "..." supplied, a target that only ".." meets is impossible. A cluster's letters may still appear if they begin inside another character, so "xc", "h" and "ch" can give "xch".
- **That guard on spelling comes before the weights,** with no warning. With 1 to 9 and the clusters "10" to "99", a single digit can only come last, however much it weighs.
- **Weights come second to the target.** Characters are drawn by weight among those that let the text finish on target, and are then shuffled, so valid texts aren't all equally likely. The shuffle only makes swaps that the rules allow. So if two scripts may not touch, the one that a target forces stays bunched at the end.

### A prefix and a suffix
A target may have a `prefix` and a `suffix`. These *fixed parts* can be any text, and needn't come from the alphabet. The drawn characters go between them, if there's room for any.

```stet
dot = exacttext.Characters.cluster(".")
alphabet = Alphabet.new(
  [(:range('a', 'z'), 1), (dot, 1), (:cluster("é"), 1)],
  forbidden: [:never_first(dot), :never_last(dot), :never_touch(dot, dot)],
)

// The part before the @ has 40 characters in 64 bytes, and no dot at either end.
target = Target { bytes: 76, characters: 52, suffix: "@example.com" }
var rng = random.new(1)
Console.print(exacttext.draw(alphabet, target, edit rng))
```

This prints `kéééééj.géééqédéééép.éé.médé.éé.é.é.é.éé@example.com`.

- **Every count is of the whole text,** and a target still needs one. A fixed part is counted by itself, from its left, even if neighbors may merge. The longest run of its whole graphemes that spells a cluster of weight above 0 is one character, and otherwise one grapheme is.
- **A boundary is counted from the whole text's first byte.** The character across it may be a fixed one, even if the target has no count of bytes.
- **Your rules on neighbors cover the whole text:** each join, the prefix meeting the suffix, and the inside of a fixed part, though not the inside of one character. So a fixed part that breaks a rule makes the target impossible, as the prefix "../" would above.
- **`never_first` and `never_last` apply to the drawn characters only.** A lone one is both first and last, and if nothing is drawn they're met.
- **Unless neighbors may merge, nothing merges across a join, and the guard on spelling holds there.** With `&amp;` supplied, `p` never follows the prefix `&am`. With "." and "..." supplied, a drawn "." never comes before the suffix ".txt". The guard doesn't apply inside a fixed part, so "..." doesn't rule out the prefix "../".

### A list of different texts
Short texts repeat, so use `draw_distinct` to fill a column that has to be unique.

```stet
letters = Alphabet.new([(:range('a', 'z'), 1)])
target = Target { characters: 16, suffix: "@example.com" }
var rng = random.new(1)
addresses = exacttext.draw_distinct(letters, target, 1000, edit rng)
```

- **Two texts are the same only if their bytes are,** so "a" and "A" are different.
- **The list is in the order drawn.** If that many draws from a plan would have no repeat, the list is just those texts, and the generator ends up as it would have.
- **A repeat is dropped.** So a list that takes most of the likely texts has more rare characters than their weights give, with no warning. It may have every text that there is, however unlikely some are.
- **A list is mostly repeats once it has dropped more than four for each text that it has.** Its remaining texts aren't shuffled, so forced characters tend to come last in them, or farthest from the boundary. Such a list is the one thing that a seed may give differently in a later version.
- **If there aren't enough texts,** it fails with `TooFewTexts { available }`, which says how many there are. Above, that's 456,976.

## Limits
A plan usually takes milliseconds, and a list of 100,000 short texts takes up to a few seconds. But a plan never gives up, however long it takes, and some inputs take from seconds to minutes or more:
- A plan takes exponential time if rules restrict every character of many sizes, even with just one count and a straddle. It's also slow with large clusters of many sizes, and takes gigabytes if thousands of characters have rules of their own.
- A draw is slow from thousands of words if the target is far from their weights. So is a text that's mostly emoji clusters, with rules and a straddle.
- A list is slower if it's mostly repeats, above all with long texts and a straddle. Finding that there are too few texts can take half a minute.

[SPEED.md](SPEED.md) has the measurements for each of these. To work on the package itself, begin with [ARCHITECTURE.md](ARCHITECTURE.md).

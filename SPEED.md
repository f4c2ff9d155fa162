# How fast it is
These times are for a built program. Under `stet test`, a list may take up to four times as long.

With four scripts, 25 emoji clusters, three counts and a straddle, a plan takes about 10 ms, whether it's for 60 characters or a million. Drawing 60 takes 0.1 ms, and drawing a million takes 0.2 s. Making an alphabet takes about 1 µs for each code point, which is a second for all of Unicode.

Fixed parts take about 0.1 µs for each character to plan for, and more with many rules or clusters. If the suffix could be across the boundary and there's no count of bytes, a plan takes a few times as long and a draw up to twice as long. With 50,000 places for the boundary, such a plan took up to 0.2 s.

| A list of | Takes |
|-|-|
| 100,000 texts of 20 letters | 0.2 s, and 9 s for 5 million |
| 100,000 texts of 64 bytes, from 1,000 words | 2 s |
| 100,000 texts of 20 characters, from 305 that may not come twice in a row | 1 s |
| 100,000 texts of 3 characters, from letters and a table of 20,000 ideographs | 1.5 s |
| 1,000 texts of 20 characters that have to be mostly emoji clusters, with a straddle | 0.7 s, and 20 s for 100,000 |

A list's draws share what they work out about a straddle, in up to about 100 MB. So with that last target, a list is much quicker than as many draws from a plan.

## Slow plans
- **The time grows exponentially if rules restrict every character of many sizes,** each size differently. With several counts, forbidding each of 10 clusters to touch itself takes 1 or 2 s, 13 take half a minute, and 25 are out of reach. Five rules between scripts and emoji can take 8 s.
- **One count and a straddle are enough for that.** With a to z and 14 emoji that may not touch themselves, a plan for 60 characters and `:code_point(255)` takes 90 s or more.
- **Large clusters of many sizes are slow,** even without rules. A plan for 50 letters with up to 100 accents each takes 6 to 12 s. One huge cluster is no trouble: a draw with a straddle from "a" and an "e" with 30,000 accents takes 0.4 s.
- **A plan's memory grows with the square of the number of characters that have rules of their own.** For 5,000 that may not come twice in a row, it takes 1 s and 2 GB.

## Slow draws
- **Thousands of words are slow if the target is far from what the weights give.** Asking for 20 characters in 50 bytes can take 10 ms for each text.
- **Rules and a straddle are slow in a text that's mostly emoji clusters.** A draw has taken 0.5 s for 60 characters, and 15 s for 100,000.

## Slow lists
- **Finding that there are too few texts can be slow,** though it usually takes under a second. Asking for 2^56 texts of ten letters takes 30 s and 1 GB, and asking for two texts of 16 MB from "x" alone takes 30 s. With ".", ".." and "..." that may merge, asking for two texts of 2,000 characters in 4,000 bytes takes 15 s.
- **A list that's mostly repeats is slower than others.** All 456,976 texts of four letters take 5 s, and all of Unicode's 1.1 million code points take 20 s. If one letter outweighs the rest by a trillion to one, 100,000 texts of 20 characters take 1 s, and texts of 255 characters take 6 s and 380 MB. If two letters outweigh 305 characters that may not come twice in a row, 100,000 texts of 20 take 25 s.
- **It's slower still with long texts and a straddle.** Take flags, Arabic, a few emoji clusters and "x" at weight 10^9. With 4,096 bytes and a character across byte 4,000, a list of 1,000 takes 40 s.

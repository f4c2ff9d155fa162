# Notes

## Open questions
None.

## Rules that always hold
1. My text begins with my prefix and ends with my suffix, and the two never overlap.
2. The whole text has exactly the bytes, code units and characters that I asked for.
3. It's valid Unicode. The drawn part is made only of code points from my ranges and of my clusters, each one whole.
4. Forbidden neighbors never touch, anywhere in the text, and the drawn part never begins or ends with what I've barred there.
5. If I choose a byte boundary, cutting the whole text there cuts a character in two.
6. A list has exactly as many texts as I asked for. No two have the same bytes, and each keeps every promise that a single text does. A repeat is dropped, and the weights decide among the texts that are left, with no warning.
7. I'm told that my target is impossible when no text can meet it, and only then. If it has texts, but too few for my list, I get `TooFewTexts`, which says how many there are.
8. A refusal leaves my random generator as it was.
9. A seed gives the text or list that it always has, and leaves my generator where it always has. Only a list that's mostly repeats may come out differently after a change, and it still follows the weights.
10. A program that uses any of the package's calls as README.md shows can be released.

## Other rules
- A weight of 0 leaves a source out, even if a target needs it. A rule may still name it. Where sources overlap, their weights add up.
- A range gives its controls, noncharacters and unassigned code points like any others.
- Rules on neighbors can make a character fit at one place though it didn't at an earlier one. It gets its weight there too. But one that has failed to fit 16 times is left out until near the end of the drawn part, or of its side of the boundary, unless it's the only way on. The end is near when the character would leave at most 64 to go in every measure.
- Nothing can straddle byte 0, a join, the end of the text or any byte past it, so such a target is impossible. That holds for a join even if neighbors may merge.
- A drawn character across the boundary is picked by its weight, once for each place inside it where the boundary could fall. So at equal weights, an emoji of four bytes is three times as likely there as a letter of two. The text before it is drawn next, and each side is shuffled by itself, so the characters that a target forces tend to come after the boundary.
- If the target has no count of bytes and the suffix could be across the boundary, a trial text is first drawn without the straddle. If its drawn part runs past the boundary, a drawn character goes across it, where one can. Otherwise the suffix does, after a drawn part whose size is as near to the trial's as it can be. So a place in the suffix that only an unlikely mixture reaches is seldom chosen.

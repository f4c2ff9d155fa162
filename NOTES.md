# Notes

## Open questions
None.

## Rules that always hold
1. My text begins with my prefix and ends with my suffix, and the two never overlap.
2. The whole text has exactly the bytes, code units and characters that I asked for.
3. It's valid Unicode. The drawn part is made only of code points from my ranges and of my clusters, each one whole.
4. The drawn part never begins or ends with what I've barred there.
5. Forbidden neighbors never touch, anywhere in the text.
6. If I choose a byte boundary, cutting the whole text there cuts a character in two.
7. I'm told that my targets are impossible when no text can meet them, and only then.
8. A refusal leaves my random generator as it was.
9. A list has exactly as many texts as I asked for, and no two have the same bytes.
10. Each text in a list keeps every promise that a single text does.
11. A list of more texts than there are fails with `TooFewTexts`, which says how many there are. `:impossible` is only for a target that no text meets.
12. A repeat is dropped, and the weights decide among the texts that are left, with no warning.
13. A seed gives the text or list that it always has, and leaves my generator where it always has. Only a list that's mostly repeats may come out differently after a change, and it still follows the weights.
14. A program that uses any of the package's calls as README.md shows can be released.

## Other rules
- A plan never gives up, however long it takes.
- Forbidden neighbors are the pairs that the tester lists, and also any pair that would merge into one character and so spoil the count. The second kind can be turned off.
- A weight belongs to a whole range, so that 20,000 ideographs don't drown 26 letters.
- A cluster needn't be one visible character. "ch" counts as one if it's supplied as a cluster, though Unicode counts two.
- The tester chooses whether the boundary may fall between two code points of a cluster.
- Targets come before weights. Characters are drawn by weight for as long as the text can still finish on target, and the rest are whatever the target needs. They are then shuffled. So valid texts aren't all equally likely.
- Forced characters may bunch where rules keep them from the others. If "a" and "é" may only meet across a space, and the target forces 3,000 more of "é" than its weight gives, they come last in one run.
- Rules on neighbors can make a character fit at one place though it didn't at an earlier one. It gets its weight there too. But one that has failed to fit 16 times is left out until near the end of the drawn part, or of its side of the boundary, unless it's the only way on. The end is near when the character would leave at most 64 to go in every measure.
- If a drawn character is across the boundary, the text before it is drawn first and each side is shuffled by itself, so the characters that a target forces tend to come after the boundary.
- A drawn character across the boundary is picked by its weight, once for each place inside it where the boundary could fall. So at equal weights, an emoji of four bytes is three times as likely there as a letter of two.
- If the target has no count of bytes and the suffix could be across the boundary, a trial text is first drawn without the straddle. If its drawn part runs past the boundary, a drawn character goes across it, where one can. Otherwise the suffix does, after a drawn part whose size is as near to the trial's as it can be. So a place in the suffix that only an unlikely mixture reaches is seldom chosen.
- A weight of 0 leaves a source out, even if a target needs it. A rule may still name it. Where sources overlap, their weights add up.
- A range gives every code point in it but the surrogates, including controls, noncharacters and unassigned ones.
- Nothing can straddle byte 0, a join, the end of the text or any byte past it, so such a target is impossible. That holds for a join even if neighbors may merge.
- A fixed part is counted from its left, by itself. The longest run of its whole graphemes that spells a supplied cluster of weight above 0 is one character, and otherwise one grapheme is, even if neighbors may merge. Rules on neighbors see those characters, and don't look inside one.
- Never first and never last apply to the first and last drawn character, and not to a fixed one. A lone drawn character is both, and if nothing is drawn they're met. Elsewhere such a character keeps its weight.
- Unless neighbors may merge, the text reads back, from the left and longest first, as it was made. A cluster's letters may still appear if they begin inside another character: with "xc", "h" and "ch" supplied, "xch" can be drawn, and is two characters.
- To that end, if a drawn character, or the prefix's last characters, spell the start of a cluster of several graphemes, the cluster's next code point never follows. With "&amp;" supplied, "&" never comes before "a", and with "." and "..." supplied, ".." is impossible. This guard doesn't apply inside a fixed part.
- The guard on spelling holds where the suffix joins. With "." and "..." supplied, a drawn "." never comes before the suffix ".txt", though it would spell no cluster.
- If that many draws in a row from a plan would have no repeat, a list is just those texts, and the generator ends up as it would have.
- A target that a single draw refuses is refused for a list in the same way, even for a list of none.
- A list is given whenever there are enough texts, however unlikely the weights make some of them. Two rows of characters with the same bytes are one text.
- A list is mostly repeats once it has dropped more than four repeats for each text that it has. The rest are drawn by weight from the texts that are left. Those aren't shuffled, so the characters that a target forces tend to come last in them, or farthest from the boundary.

# Notes

## Open questions
- **Is it acceptable that some alphabets take minutes or more to plan for?** README.md gives the cases. Here a plan always decides exactly, however long that takes. It could instead give up after a set amount of work, with a third kind of refusal. Making those cases fast would need a new solver.
- **Should ".." be drawn if "." and "..." are supplied?** Here it isn't, though it spells no cluster, and a target that only it meets is called impossible. Allowing it would mean looking further back than one neighbor, which makes plans slower.
- **Must forced characters be spread out when rules keep them from the others?** Here they needn't be. If "a" and "é" may only meet across a space, and the target forces 3,000 more of "é" than its weight gives, they come last in one run. Spreading them would mean drawing more spaces than their weight gives.
- **What are "forbidden neighbors"?** SPEC.md doesn't say who forbids them. Here they are the pairs that the tester lists, and also any pair that would merge into one character and so spoil the count. The second kind can be turned off.
- **Does a weight belong to a range, or to each code point in it?** Here it belongs to the whole range, so that 20,000 ideographs don't drown 26 letters.
- **Must a cluster be one visible character?** Here it needn't be. "ch" counts as one character if it's supplied as a cluster, though Unicode counts two.
- **May the chosen byte boundary fall between two code points of a cluster?** The tester chooses.
- **Is a cluster spelled by accident if its letters begin inside another cluster?** Here it isn't. With "xc", "h" and "ch" supplied, "xch" can be drawn, and is two characters. Reading from the left, and taking the longest character that fits, always gives the characters that were drawn, unless neighbors may merge.

## Rules that always hold
1. My text has exactly the bytes, code units and characters that I asked for.
2. It's valid Unicode, made only of code points from my ranges and of my clusters, each one whole.
3. Forbidden neighbors never touch.
4. If I choose a byte boundary, cutting the text there cuts a character in two.
5. I'm told that my targets are impossible when no text can meet them, and only then.
6. A refusal leaves my random generator as it was.

## Other rules
- Targets come before weights. Characters are drawn by weight for as long as the text can still finish on target, and the rest are whatever the target needs. They are then shuffled. So valid texts aren't all equally likely.
- Rules on neighbors can make a character fit at one place though it didn't at an earlier one. It gets its weight there too. But one that has failed to fit 16 times is left out until near the end of the text, or of its side of the boundary, unless it's the only way on. The end is near when the character would leave at most 64 to go in every measure.
- With a straddle, the text before the boundary is drawn first and each side is shuffled by itself, so the characters that a target forces tend to come after the boundary.
- The character across the boundary is picked by its weight, once for each place inside it where the boundary could fall. So at equal weights, an emoji of four bytes is three times as likely there as a letter of two.
- A weight of 0 leaves a source out, even if a target needs it. A rule may still name it. Where sources overlap, their weights add up.
- A range gives every code point in it but the surrogates, including controls, noncharacters and unassigned ones.
- Nothing can straddle byte 0, the end of the text or any byte past it, so such a target is impossible.
- Unless neighbors may merge, a cluster of several graphemes is never spelled by accident. A character that is the start of such a cluster is never followed by the cluster's next code point: with "&amp;" supplied, "&" never comes before "a".

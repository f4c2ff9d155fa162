# How the code fits together
Begin with exacttext.stet, which has the calls, and drawing/promise.stet, which has what they promise of a text. Then read plan.stet, course.stet and filler.stet in drawing/, in that order. You can leave solver/ and drawing/lists/ until you need them.

| Folder | Its job |
|-|-|
| alphabet/ | Sorts the tester's characters into kinds, and works out which kinds may touch. |
| solver/ | Decides which budgets a walk through a graph can spend exactly. It knows nothing of text. |
| drawing/ | Plans for a target, and draws one text. |
| drawing/lists/ | Draws a list of different texts. Nothing else in drawing/ imports it. |
| tests/ | Tests the package as a caller sees it. model.tests is the slow model, which shares no code with the package. |
| test/ | Has the scripts, which try large inputs, time limits, seeds and a caller's release. |

## One text
A **kind** is a group of characters that have the same size and obey the same rules. A text is drawn as a list of kinds, and its characters are picked last. A **row** is a list of characters.

`Plan.new` uses no randomness. It makes these in turn:
1. The **remainder** is what the target leaves for the drawn part, once the prefix and suffix have been counted.
2. The **frame** has the kinds, and says which may touch and which may stand at each end.
3. A **course** is a frame with a target for the drawn part. It says which steps are allowed from a position, and what each costs.
4. The course's **reach** asks the solver whether a draw can still finish on target from a position. If it can't from the start, the target is impossible.
5. A **filler** is a course with its reach, which is all that's needed to draw.

Most plans have one filler. If the suffix could be across the boundary and there's no count of bytes, the plan has a **crossing**, which picks among several fillers for each text.

To draw, the filler guesses many kinds by weight, asks the reach about them, and keeps those before the first dead end. Its **odds** make the guesses, and learn from the dead ends. Then it shuffles the kinds and writes a character for each, and the plan adds the prefix and the suffix.

## A list
distinct.stet draws from the plan and drops the repeats. It only needs the other modules in drawing/lists/ once there's been a repeat.
- A filler's **tree** has one path for each of its texts, so it can count them. It reads the characters from a **lexicon**.
- A filler's **stock** finishes a list that's mostly repeats. It walks the tree, and its **urn** sees that no path is taken twice.
- The proofs don't follow that walk, so checking.stet checks each text that a stock gives.

## What a seed depends on
A seed has to keep its text (NOTES.md), so a change mustn't add, drop or reorder any use of the generator. These decide how it's used:
- The order and the weights of the kinds and of their members, and `Kind.write`.
- `Crossing.choose`, all of filler.stet, odds.stet and shuffling.stet, and their constants.
- Which states the solver gives the same stand-in, since the odds share what they learn between those.
- The wheel, which has to pick just as `Rng.weighted` does.

These only save time, and may change freely: the kept wheel, the memo, and how the solver finds its answers. The tree's branches, the stock and the urn only affect a list that's mostly repeats.

test/seeds.stet, tests/seeds.tests and tests/examples.tests pin what seeds give.

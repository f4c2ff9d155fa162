// Draws sequences of weighted choices without replacement. Each has the chance that it would have
// if repeats were thrown away, but no time is spent on them.
//
// The same earlier choices always have to be followed by the same weights.
import random { Rng }

// `stems` is a tree of the sequences so far, with its root first. `steps` is the one being drawn.
internal type Urn { stems: List<Stem>, steps: List<Step> }

// The start that some sequences share, which ends in `choice`. `left` is the share of their weight
// that hasn't been drawn. It's 0 only if none is left.
data Stem { choice: Int, left: F64 = 1.0, first_child: Size? = none, next_sibling: Size? = none }

// `chance` is that of choosing `stem` in a full urn, and `others` is what's left of its siblings.
data Step { stem: Size, chance: F64, others: F64 }

// A wide choice is made in rounds of at most this many options.
internal const widest = 32

internal fn Urn.new() -> Urn { Urn { stems: [Stem { choice: 0 }], steps: [] } }

internal fn Urn.is_empty(self) -> Bool { @stems[0].left == 0.0 }

// Every option counts as possible, even if its weight has been rounded to 0.
internal fn Urn.choose(edit self, weights: [F64], edit rng: Rng) -> Int {
  if weights.size == 1 { return 0 }

  parent = @steps.last()?.stem else 0
  total = weights.sum(weight => above_zero(weight))
  var shares = weights.map(weight => above_zero(weight / total))
  var child = @stems[parent].first_child
  while child is some(at) {
    stem = @stems[at]
    shares[stem.choice] = part_of(shares[stem.choice], stem.left)
    child = stem.next_sibling
  }

  choice = rng.weighted(shares) else panic("the urn isn't empty")
  shares[choice] = 0.0
  stem = @child_of(parent, choice)
  @steps.push(Step { stem, chance: above_zero(weights[choice] / total), others: shares.sum() })
  choice
}

// Chooses a number from 0 to `count - 1`, each with the same weight.
internal fn Urn.choose_below(edit self, count: Int, edit rng: Rng) -> Int {
  var start = 0, size = count
  while size > 1 {
    width = size.ceil_div(widest)
    sizes = List.filled_by(size.ceil_div(width), at => min(width, size - at * width))
    part = @choose(sizes.map(each => F64(each)), edit rng)
    start += part * width
    size = sizes[part]
  }

  start
}

// Ends the sequence, which won't be drawn again. What's left is added up afresh, since subtracting
// a likely sequence would lose the unlikely ones to rounding.
internal fn Urn.finish(edit self) {
  var left = 0.0
  while @steps.pop() is some(step) {
    @stems[step.stem].left = left
    left = step.others + part_of(step.chance, left)
  }

  @stems[0].left = left
}

// Adds the child if it's new.
fn Urn.child_of(edit self, parent: Size, choice: Int) -> Size {
  var child = @stems[parent].first_child
  while child is some(at) {
    if @stems[at].choice == choice { return at }
    child = @stems[at].next_sibling
  }

  added = @stems.size
  @stems.push(Stem { choice, next_sibling: @stems[parent].first_child })
  @stems[parent].first_child = added
  added
}

fn part_of(chance: F64, left: F64) -> F64 {
  if left == 0.0 { 0.0 } else { above_zero(chance * left) }
}

// A product of many small chances would round to 0, and what's only unlikely would seem impossible.
internal fn above_zero(chance: F64) -> F64 { max(chance, 1e-300) }

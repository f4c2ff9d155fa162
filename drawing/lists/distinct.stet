// Draws a list of different texts from a plan.
import random { Rng }
import ../../solver/joint { Memo }
import ../plan { Plan }
import ./stock { Stock }
import ./tree { Tree }

pub data TooFewTexts { available: Size }

pub TooFewTexts is Shown {
  fn text(self) -> Text {
    "the target has only {@available.with_noun("text", "different texts")}"
  }
}

// A plan may need billions of draws to give an unlikely text, and may never give some. So the rest
// of a list comes from stock once it has dropped more than this many repeats for each text.
const most_repeats_per_text = 4

pub fn draw(plan: Plan, count: Size, edit rng: Rng) -> List<Text> fails TooFewTexts {
  claim if succeeds { result.size == count }
  claim if succeeds {
    every j in 0..result.size {
      every i in 0..j { result[i] != result[j] }
    }
  }

  claim if succeeds {
    every text in result { plan.is_met_by(text) }
  }

  claim if fails { identical(rng, old rng) }

  rng_at_start = rng
  var texts = Set<Text>(), memo = Memo.new()

  // Draw up to the first repeat.
  while texts.size < count {
    if not texts.add(plan.draw_with(edit memo, edit rng)) { break }
  }

  if texts.size == count { return texts.keys() }

  // Only now are the plan's texts counted, since that can be slow with a large alphabet.
  available = count_up_to(plan, count, edit memo)
  if available < count {
    rng = rng_at_start
    fail TooFewTexts { available }
  }

  // There are enough, so draw on until the list is full or is mostly repeats.
  var repeats = 1
  while texts.size < count and repeats <= most_repeats_per_text * texts.size {
    if not texts.add(plan.draw_with(edit memo, edit rng)) { repeats += 1 }
  }

  fill_from_stock(plan, edit texts, count, edit memo, edit rng)
  texts.keys()
}

// There have to be `count` texts. A stock gives each just once, so this takes at most `count`
// draws.
fn fill_from_stock(plan: Plan, edit texts: Set<Text>, count: Size, edit memo: Memo, edit rng: Rng) {
  proved require texts.size <= count, every text in texts { plan.is_met_by(text) }
  claim texts.size == count and every text in texts { plan.is_met_by(text) }

  // Each filler has a stock, which is found by the bytes that its target asks for.
  var stocks = Map<Size?, Stock>()
  while texts.size < count {
    invariant every _, stock in stocks { plan.is_completed_by(stock.tree.filler.course) }

    filler = plan.choose(edit rng, target => {
      not (stocks.get(target.bytes) is some(stock) and stock.is_empty())
    })

    bytes = filler.course.target.bytes
    edit stock = stocks.get_or_insert_by(bytes, () => Stock.of(filler, edit memo))
    middle = stock.draw(edit memo, edit rng)
    _ = texts.add(plan.whole_text(stock.tree.filler.course, middle))
  }
}

// How many texts meet the plan's target, or `limit` if there are more.
fn count_up_to(plan: Plan, limit: Size, edit memo: Memo) -> Size {
  var total: Size = 0
  for filler in plan.fillers() {
    total += Tree.of(filler, edit memo).count_up_to(limit - total, edit memo)
    if total == limit { break }
  }

  total
}

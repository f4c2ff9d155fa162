// Decides whether two walks can spend a budget between them: a head, which spends all of the lead,
// and a tail, which spends none.
//
// One graph could hold both walks, but it would have a family for every pair of theirs, and those
// take minutes to list. Here a pair is only looked at when a question needs it.
import ./amount { Amount }
import ./cone { Cone }
import ./endings { Endings }
import ./sums { Sums }

// `cone` is around every loop of both sides.
pub type Joint { pub readonly heads: Endings, pub readonly tails: Endings, cone: Cone }

pub fn Joint.of(take heads: Endings, take tails: Endings) -> Joint {
  cone = Cone.around(heads.loop_costs + tails.loop_costs)
  Joint { heads, tails, cone }
}

pub fn Joint.can_spend(self, head_state: Int, tail_state: Int, budget: Amount) -> Bool {
  tails = @tails.families_of(tail_state)
  if tails.is_empty() { return false }
  room_for_tail = @cone.moved_to(tails.flat_map(tail => tail.costs))
  for head in @heads.families_of(head_state) {
    rests = head.costs.map(cost => budget.minus(cost)).filter(rest => room_for_tail.has(rest))
    if rests.is_empty() { continue }
    for tail in tails {
      amounts = @left_for_loops(rests, tail.costs)
      if @can_make_any(@heads.sums(head.loops), @tails.sums(tail.loops), amounts) { return true }
    }
  }

  false
}

// Each of `budgets` less each of `costs`, apart from those that no loops could make.
fn Joint.left_for_loops(self, budgets: [Amount], costs: [Amount]) -> List<Amount> {
  var amounts = List<Amount>()
  for budget in budgets {
    for cost in costs {
      if @cone.has(budget.minus(cost)) { amounts.push(budget.minus(cost)) }
    }
  }

  amounts
}

fn Joint.can_make_any(self, head: Sums, tail: Sums, amounts: [Amount]) -> Bool {
  if amounts.is_empty() { return false }
  cone = if @cone.is_spanned_by(head.cone, tail.cone) { @cone } else { head.cone.joined(tail.cone) }
  var search = Search { head, tail, cone }
  amounts.any(amount => search.start_round(amount))
}

// This halves an amount as Sums does, but each round takes off one leftover from each side. The
// sets hold what each half of a round has been given, which there's no use in trying again.
type Search {
  head: read Sums,
  tail: read Sums,
  cone: read Cone,
  tried_on_head: Set<Amount> = Set(),
  tried_on_tail: Set<Amount> = Set(),
}

fn Search.start_round(edit self, amount: Amount) -> Bool {
  if amount.is_zero() { return true }
  if not @cone.has(amount) or not @tried_on_head.add(amount) { return false }
  head = @head
  for leftovers in head.leftovers_by_parity {
    for leftover in leftovers {
      rest = amount.minus(leftover)

      // allow(may-not-terminate): each round halves the amount, so there are at most 57.
      if leftover.fits_in(amount) and rest.lead % 2 == 0 and @finish_round(rest) { return true }
    }
  }

  false
}

fn Search.finish_round(edit self, amount: Amount) -> Bool {
  if not @cone.has(amount) or not @tried_on_tail.add(amount) { return false }
  tail = @tail
  for leftover in tail.leftovers_by_parity[amount.parity()] {
    if leftover.fits_in(amount) and @start_round(amount.minus(leftover).halved()) { return true }
  }

  false
}

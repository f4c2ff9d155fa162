// Decides whether two walks can spend a budget between them: a head, which spends all of the lead,
// and a tail, which spends none.
//
// One graph could hold both walks, but it would have a family for every pair of theirs, and those
// take minutes to list. Here a pair is only looked at when a question needs it.
import ./amount { Amount }
import ./cone { Cone }
import ./endings { Endings }
import ./pool { SumsId }
import ./sums { Sums }

pub type Joint { heads: Endings, pub readonly tails: Endings, cones: Map<(SumsId, SumsId), Cone> }

pub fn Joint.of(take heads: Endings, take tails: Endings) -> Joint {
  var cones = Map<(SumsId, SumsId), Cone>()
  tail_loops = tails.loops_in_use()
  for head in heads.loops_in_use() {
    for tail in tail_loops {
      cones[(head, tail)] = heads.sums(head).cone.joined(tails.sums(tail).cone)
    }
  }

  Joint { heads, tails, cones }
}

pub fn Joint.can_spend(self, head_state: Int, tail_state: Int, budget: Amount) -> Bool {
  for head, head_costs in @heads.families_of(head_state) {
    for tail, tail_costs in @tails.families_of(tail_state) {
      cone = @cones.get((head, tail)) else panic("each pair of loop sets has a cone")
      var search = Search { head: @heads.sums(head), tail: @tails.sums(tail), cone }
      if search.completes_any(head_costs, tail_costs, budget) { return true }
    }
  }

  false
}

// This halves an amount as Sums does, but each round takes off one leftover from each side. The
// sets hold what each half of a round has been given, which there's no use in trying again.
type Search {
  head: read Sums,
  tail: read Sums,
  cone: read Cone,
  tried_on_head: Set<Amount> = Set(),
  tried_on_tail: Set<Amount> = Set(),
}

fn Search.completes_any(
  edit self,
  head_costs: [Amount],
  tail_costs: [Amount],
  total: Amount,
) -> Bool {
  for head_cost in head_costs {
    rest = total.minus(head_cost)
    for tail_cost in tail_costs {
      if tail_cost.fits_in(rest) and @start_round(rest.minus(tail_cost)) { return true }
    }
  }

  false
}

fn Search.start_round(edit self, amount: Amount) -> Bool {
  if amount.is_zero() { return true }
  if not @cone.has(amount) or not @tried_on_head.add(amount) { return false }
  head = @head
  for leftovers in head.leftovers_by_parity {
    for leftover in leftovers {
      rest = amount.minus(leftover)
      if leftover.fits_in(amount) and rest.lead % 2 == 0 and @finish_round(rest) { return true }
    }
  }

  false
}

fn Search.finish_round(edit self, amount: Amount) -> Bool {
  if not @cone.has(amount) or not @tried_on_tail.add(amount) { return false }
  tail = @tail
  for leftover in tail.leftovers_by_parity[amount.parity()] {
    if leftover.fits_in(amount) and @start_round(amount.minus(leftover).halved()) { return true }
  }

  false
}

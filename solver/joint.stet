// Decides whether two walks can spend a budget between them: a head, which spends all of the lead,
// and a tail, which spends none.
//
// One graph could hold both walks, but it would have a family for every pair of theirs, and those
// take minutes to list. Here a pair is only looked at when a question needs it.
import ./amount { Amount }
import ./cone { Cone }
import ./endings { Endings }
import ./pool { SumsId }
import ./sums { Sums }

// `cone` is around every loop of both sides.
pub type Joint { pub readonly heads: Endings, pub readonly tails: Endings, cone: Cone }

pub fn Joint.of(take heads: Endings, take tails: Endings) -> Joint {
  cone = Cone.around(heads.loop_costs + tails.loop_costs)
  Joint { heads, tails, cone }
}

// What one joint's earlier questions have worked out, since draws ask much the same ones. It saves
// time, and changes no answer, so long as no other joint is ever given it.
//
// There's a search for each pair of a head's loops and a tail's, and `size` counts the answers here
// and in those.
pub type Memo {
  answers: Map<(Int, Int, Amount), Bool> = Map(),
  searches: Map<(SumsId, SumsId), PairSearch> = Map(),
  size: Int = 0,
}

// A memo begins again when it outgrows this, at about 100 MB.
const most_answers = 1_000_000

pub fn Memo.new() -> Memo { Memo {} }

pub fn Joint.can_spend(
  self,
  head_state: Int,
  tail_state: Int,
  budget: Amount,
  edit memo: Memo,
) -> Bool {
  question = (@heads.stand_ins[head_state], @tails.stand_ins[tail_state], budget)
  if memo.answers.get(question) is some(known) { return known }
  if memo.size > most_answers { memo = Memo.new() }

  answer = @can_any_pair_spend(head_state, tail_state, budget, edit memo)
  memo.answers[question] = answer
  memo.size += 1
  answer
}

fn Joint.can_any_pair_spend(
  self,
  head_state: Int,
  tail_state: Int,
  budget: Amount,
  edit memo: Memo,
) -> Bool {
  tails = @tails.families_of(tail_state)
  if tails.is_empty() { return false }
  room_for_tail = @cone.moved_to(tails.flat_map(tail => tail.costs))
  for head in @heads.families_of(head_state) {
    rests = head.costs.map(cost => budget.minus(cost)).filter(rest => room_for_tail.has(rest))
    if rests.is_empty() { continue }
    for tail in tails {
      amounts = @left_for_loops(rests, tail.costs)
      if @can_make_any((head.loops, tail.loops), amounts, edit memo) { return true }
    }
  }

  false
}

// Each of `budgets` less each of `costs`, apart from those that no loops could make.
fn Joint.left_for_loops(self, budgets: [Amount], costs: [Amount]) -> List<Amount> {
  var amounts = List<Amount>()
  for budget in budgets {
    for cost in costs {
      if @cone.has(budget.minus(cost)) { amounts.push(budget.minus(cost)) }
    }
  }

  amounts
}

fn Joint.can_make_any(self, loops: (SumsId, SumsId), amounts: [Amount], edit memo: Memo) -> Bool {
  if amounts.is_empty() { return false }
  (head, tail) = (@heads.sums(loops.0), @tails.sums(loops.1))
  edit search =
    memo.searches.get_or_insert_by(loops, () => PairSearch { cone: @cone_of(head, tail) })

  size_before = search.size()
  answer = amounts.any(amount => search.start_round(head, tail, amount))
  memo.size += search.size() - size_before
  answer
}

fn Joint.cone_of(self, head: Sums, tail: Sums) -> Cone {
  if @cone.is_spanned_by(head.cone, tail.cone) { @cone } else { head.cone.joined(tail.cone) }
}

// This halves an amount as Sums does, but each round takes off one leftover from each side. The
// maps have the answer for each amount that either half of a round has been given.
type PairSearch {
  cone: Cone,
  on_head: Map<Amount, Bool> = Map(),
  on_tail: Map<Amount, Bool> = Map(),
}

fn PairSearch.size(self) -> Int { @on_head.size + @on_tail.size }

fn PairSearch.start_round(edit self, head: Sums, tail: Sums, amount: Amount) -> Bool {
  if amount.is_zero() { return true }
  if not @cone.has(amount) { return false }
  if @on_head.get(amount) is some(known) { return known }

  answer = head.leftovers_by_parity.any(leftovers => leftovers.any(leftover => {
    rest = amount.minus(leftover)

    // allow(may-not-terminate): each round halves the amount, so there are at most 57.
    leftover.fits_in(amount) and rest.lead % 2 == 0 and @finish_round(head, tail, rest)
  }))

  @on_head[amount] = answer
  answer
}

fn PairSearch.finish_round(edit self, head: Sums, tail: Sums, amount: Amount) -> Bool {
  if not @cone.has(amount) { return false }
  if @on_tail.get(amount) is some(known) { return known }

  answer = tail.leftovers_by_parity[amount.parity()].any(leftover => {
    leftover.fits_in(amount) and @start_round(head, tail, amount.minus(leftover).halved())
  })

  @on_tail[amount] = answer
  answer
}

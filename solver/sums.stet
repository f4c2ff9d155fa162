// Decides which amounts are sums of some given parts, each used any number of times.
//
// In any sum, the parts pair off with at most one of each left over. So every sum is a small
// leftover plus twice another sum, and an amount can be tested by taking off a leftover and halving
// what remains, again and again. That takes 20 rounds for a megabyte, where a table of all the sums
// would have some 10^18 entries.
import ./amount { Amount, parity_count }
import ./cone { Cone }

pub type Sums {
  // In ascending order, and without any that's a sum of the others, so equal sets have equal parts.
  pub readonly parts: List<Amount>,

  // Leftovers with lead are kept apart from those without, and a round takes off one of each. A
  // single list would have to hold every pair.
  with_lead: List<Amount>,
  without_lead_by_parity: List<List<Amount>>,
  cone: Cone,
}

// The result only knows of the sums that fit in `limit`.
pub fn Sums.of(parts: [Amount], limit: Amount) -> Sums {
  var usable = parts.filter(part => part.fits_in(limit)).sorted()
  usable.dedup()
  var sums = Sums {
    parts: [],
    with_lead: [Amount {}],
    without_lead_by_parity: List.filled(parity_count, List<Amount>()),
    cone: Cone.around(usable),
  }

  sums.add_leftover(Amount {})

  // A sum becomes a leftover if the smaller leftovers can't make it. Once every leftover plus every
  // part can be made, so can every sum.
  var waiting = Heap<Amount>(), compounds = Set<Amount>()
  for part in usable { waiting.push(part, (a, b) => a < b) }
  while waiting.pop((a, b) => a < b) is some(sum) {
    if sums.has(sum) { continue }
    sums.add_leftover(sum)
    if not compounds.has(sum) { sums.parts.push(sum) }
    for part in usable {
      if (part.lead > 0) != (sum.lead > 0) { continue }
      larger = sum.plus(part)
      if larger.fits_in(limit) and compounds.add(larger) { waiting.push(larger, (a, b) => a < b) }
    }
  }

  sums
}

fn Sums.add_leftover(edit self, sum: Amount) {
  if sum.lead > 0 { @with_lead.push(sum) } else { @without_lead_by_parity[sum.parity()].push(sum) }
}

pub fn Sums.has(self, amount: Amount) -> Bool { @completes_any([Amount {}], amount) }

// Whether `total` is one of `starts` plus a sum.
pub fn Sums.completes_any(self, starts: [Amount], total: Amount) -> Bool {
  var tried = Tried {}
  starts.any(start => start.fits_in(total) and @search(total.minus(start), edit tried))
}

// The amounts that each half of a round has been given. Since the first success ends a search,
// there's no use in trying one again.
data Tried { rounds: Set<Amount> = Set(), halvings: Set<Amount> = Set() }

fn Sums.search(self, amount: Amount, edit tried: Tried) -> Bool {
  if amount.is_zero() { return true }
  if not @cone.has(amount) or not tried.rounds.add(amount) { return false }
  @with_lead.any(leftover => {
    leftover.fits_in(amount)
      and (amount.lead - leftover.lead) % 2 == 0
      and @halve(amount.minus(leftover), edit tried)
  })
}

// Finishes a round, for an amount whose lead is even.
fn Sums.halve(self, amount: Amount, edit tried: Tried) -> Bool {
  if not @cone.has(amount) or not tried.halvings.add(amount) { return false }
  @without_lead_by_parity[amount.parity()].any(leftover => {
    leftover.fits_in(amount) and @search(amount.minus(leftover).halved(), edit tried)
  })
}

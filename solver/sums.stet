// Decides which amounts are sums of some given parts, each used any number of times.
//
// In any sum, the parts pair off with at most one of each left over. So every sum is a small
// leftover plus twice another sum, and an amount can be tested by taking off a leftover and halving
// what remains, again and again. That takes 20 rounds for a megabyte, where a table of all the sums
// would have some 10^18 entries.
import ./amount { Amount, parity_count }
import ./cone { Cone }

pub type Sums {
  // In ascending order, and without any that's a sum of the others, so equal sets have equal parts.
  pub readonly parts: List<Amount>,
  pub readonly leftovers_by_parity: List<List<Amount>>,
  pub readonly cone: Cone,
}

// The result only knows of the sums that fit in `limit`.
pub fn Sums.of(parts: [Amount], limit: Amount) -> Sums {
  var usable = parts.filter(part => part.fits_in(limit)).sorted()
  usable.dedup()
  var sums = Sums {
    parts: [],
    leftovers_by_parity: List.filled(parity_count, List<Amount>()),
    cone: Cone.around(usable),
  }

  sums.leftovers_by_parity[0].push(Amount {})

  // A sum becomes a leftover if the smaller leftovers can't make it. Once every leftover plus every
  // part can be made, so can every sum.
  var waiting = Heap<Amount>(), compounds = Set<Amount>()
  for part in usable { waiting.push(part, (a, b) => a < b) }
  while waiting.pop((a, b) => a < b) is some(sum) {
    if sums.has(sum) { continue }
    sums.leftovers_by_parity[sum.parity()].push(sum)
    if not compounds.has(sum) { sums.parts.push(sum) }
    for part in usable {
      larger = sum.plus(part)
      if larger.fits_in(limit) and compounds.add(larger) { waiting.push(larger, (a, b) => a < b) }
    }
  }

  sums
}

pub fn Sums.has(self, amount: Amount) -> Bool { @completes_any([Amount {}], amount) }

// Whether `total` is one of `starts` plus a sum.
pub fn Sums.completes_any(self, starts: [Amount], total: Amount) -> Bool {
  var dead_ends = Set<Amount>()
  starts.any(start => start.fits_in(total) and @search(total.minus(start), edit dead_ends))
}

fn Sums.search(self, amount: Amount, edit dead_ends: Set<Amount>) -> Bool {
  if amount.is_zero() { return true }
  if not @cone.has(amount) or dead_ends.has(amount) { return false }
  for leftover in @leftovers_by_parity[amount.parity()] {
    // allow(may-not-terminate): each round halves the amount, so there are at most 57.
    if leftover.fits_in(amount) and @search(amount.minus(leftover).halved(), edit dead_ends) {
      return true
    }
  }

  _ = dead_ends.add(amount)
  false
}

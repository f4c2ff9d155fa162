// Works out which mixtures can finish on a target, and draws among them.
import random { Rng }
import /alphabet/alphabet { Alphabet, kinds_of }
import /alphabet/kind { Kind }
import /solver/amount { Amount }
import /solver/sums { Sums }
import ./target { Target }

pub type Refusal = impossible | no_size

pub Refusal is Shown {
  fn text(self) -> Text {
    match self {
      :impossible => "no mixture of these characters can meet the target"
      :no_size => "a target needs a count of bytes, code units or characters"
    }
  }
}

// A plan only exists for a target that can be met, so drawing from one can't fail.
pub type Plan { kinds: List<Kind>, target: Target, sums: Sums }

pub fn Plan.new(alphabet: Alphabet, target: Target) -> Plan fails Refusal {
  if not target.has_size() { fail :no_size }
  kinds = kinds_of(alphabet)
  sums = Sums.of(kinds.map(kind => target.cost(kind.size)), target.budget())
  if not sums.has(target.budget()) { fail :impossible }
  Plan { kinds, target, sums }
}

pub fn Plan.draw(self, edit rng: Rng) -> Text {
  var text = "", budget = @target.budget()
  while not budget.is_zero() {
    kind = @kinds[@next_kind(budget, edit rng)]
    kind.write(edit text, edit rng)
    budget = budget.minus(@target.cost(kind.size))
  }

  text
}

// Picks by weight among the kinds after which the rest of the budget can be spent exactly.
fn Plan.next_kind(self, budget: Amount, edit rng: Rng) -> Int {
  var weights = @kinds.map(kind => kind.weight)
  loop {
    kind = rng.weighted(weights) else panic("a draw always has a way to finish")
    if @sums.has(budget.minus(@target.cost(@kinds[kind].size))) { return kind }
    weights[kind] = 0.0
  }
}

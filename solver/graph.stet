// A text is a walk through a graph. A state stands for what may come next, and each edge for a
// character with its cost. A walk has to end at a state that allows it.
import ./amount { Amount }

pub data Graph { states: List<State> }
pub data State { edges: List<Edge>, may_end: Bool = true }

// A cost is never zero, and none of its measures is negative.
pub data Edge { cost: Amount, to: Int }

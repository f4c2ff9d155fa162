// A text is a walk through a graph. A state stands for what may come next, and each edge for a
// character with its cost. A walk may end at any state.
import ./amount { Amount }

pub data Graph { states: List<State> }
pub data State { edges: List<Edge> }

// A cost is never zero, and none of its measures is negative.
pub data Edge { cost: Amount, to: Int }

// A call as a value, so that a claim can be about any of them. Nothing here ever runs.

part of fog

// The calls that change a game between ticks.
type Call =
  | add_scout(ScoutId, Cell, u8)
  | remove_scout(ScoutId)
  | order(ScoutId, Cell)
  | order_to_scout(ScoutId, ScoutId)
  | set_alliance(u32, u32, Bool)

spec fn Call.is_by(self, side: u8) -> Bool {
  match self {
    :add_scout(id, _, _) | :remove_scout(id) | :order(id, _) | :order_to_scout(id, _) =>
      id.side == side
    :set_alliance(a, b, _) => a == side or b == side
  }
}

// Returns why a call was refused, if it was.
fn World.make(edit self, call: Call) -> Problem? {
  {
    match call {
      :add_scout(id, cell, range) => @add_scout(id, cell, range)
      :remove_scout(id) => @remove_scout(id)
      :order(id, goal) => @order(id, goal)
      :order_to_scout(id, target) => @order_to_scout(id, target)
      :set_alliance(a, b, are_allied) => @set_alliance(a, b, are_allied)
    }
  } catch problem {
    return problem
  }

  none
}

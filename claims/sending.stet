// A scout that's sent to a target walks just as if it had been ordered to the cell that `goal`
// gives.
//
// Nothing calls the function here. It makes the real calls so that its claim can be proved.

part of fog

// The two games are then the very same, so all that follows is too. With no goal, the order is the
// one that halts the scout.
fn send_and_order(edit sent: World, edit ordered: World, id: ScoutId, target: ScoutId)
    fails Problem {
  proved require identical(sent, ordered)
  claim succeeds == ((old sent).is_alive(id) and (old sent).knows_of(id.side, target))
  claim identical(sent, ordered)

  sent.order_to_scout(id, target)
  goal = sent.goal(id)
  ordered.order(id, if goal.is_some { goal.value } else { sent.scouts[id].cell })
}

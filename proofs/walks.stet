// Why a side's walks depend only on its own scouts and its chart.

part of walks

spec fn goes_before(a: Errand, b: Errand) -> Bool {
  (a.goal.y, a.goal.x, a.id.number) < (b.goal.y, b.goal.x, b.id.number)
}

// Whether these are just the errands of a side's scouts, in turn.
spec fn are_turns(turns: [Errand], scouts: Map<ScoutId, Scout>, side: Int) -> Bool {
  turns.strictly_sorted(goes_before) and every errand: Errand {
    turns.has(errand) == (errand.id.side == side and scouts.get(errand.id)?.goal == errand.goal)
  }
}

proof fn turns_differ(turns: [Errand], scouts: Map<ScoutId, Scout>, side: Int) {
  require are_turns(turns, scouts, side)
  claim every turn in turns {
    turn.id.side == side and scouts.get(turn.id)?.goal == turn.goal
  }

  claim turns.all_distinct(turn => turn.id)
}

spec fn is_walk(scout: Scout, was: Scout, chart: Chart) -> Bool {
  scout.has_walked(was, chart) and scout.has_planned_on(chart) and every terrain: Terrain {
    if chart.fits(terrain) { is_move(terrain, was.cell, scout.cell) }
  }
}

spec fn is_done(
  scout: Scout,
  id: ScoutId,
  before: Map<ScoutId, Scout>,
  chart: Chart,
  terrain: Terrain,
) -> Bool {
  before.get(id) is some(was)
    and scout.has_walked(was, chart)
    and scout.has_planned_on(chart)
    and is_move(terrain, was.cell, scout.cell)
    and has_taken_turn(scout, id, before, chart)
}

// A side's errands and its scouts that have them, in turn, and one scout's place among those.
spec data Turn { errands: List<Errand>, party: List<Scout>, place: Int }

// Whether a scout is just what `walk_together` made of it, among its side's scouts in turn.
spec fn has_taken_turn(
  scout: Scout,
  id: ScoutId,
  before: Map<ScoutId, Scout>,
  chart: Chart,
) -> Bool {
  opaque
  any turn: Turn { is_turn(scout, turn, id, before, chart) }
}

spec fn is_turn(
  scout: Scout,
  turn: Turn,
  id: ScoutId,
  before: Map<ScoutId, Scout>,
  chart: Chart,
) -> Bool {
  are_turns(turn.errands, before, id.side)
    and turn.errands.get(turn.place)?.id == id
    and turn.party.size == turn.errands.size <= 1 << 48
    and (every i, was in turn.party {
      identical(before.get(turn.errands[i].id), some(was)) and was.has_planned_on(chart)
    })
    and after_walks(turn.party, chart) is some(walked)
    and identical(walked.get(turn.place), some(scout))
}

// The same walks, for claims. It's optional since a proof takes a call that doesn't return as none.
fn after_walks(party: [Scout], chart: Chart) -> List<Scout>? {
  proved require every scout in party { scout.has_planned_on(chart) }
  claim never panics
  claim terminates

  walk_together(party, chart)
}

pub spec fn are_same_for(side: u8, a: Map<ScoutId, Scout>, b: Map<ScoutId, Scout>) -> Bool {
  every id: ScoutId {
    if id.side == side { identical(a.get(id), b.get(id)) }
  }
}

pub proof fn walks_are_alike(
  a: Map<ScoutId, Scout>,
  b: Map<ScoutId, Scout>,
  old_a: Map<ScoutId, Scout>,
  old_b: Map<ScoutId, Scout>,
  ours: [Memory],
  theirs: [Memory],
  side: u8,
) {
  require have_walked(a, old_a, ours), have_walked(b, old_b, theirs)
  require side < ours.size == theirs.size, identical(ours[side].chart, theirs[side].chart)
  require are_same_for(side, old_a, old_b)
  claim are_same_for(side, a, b)

  prove every id: ScoutId {
    if id.side == side and old_a.get(id)?.goal is not none { identical(a.get(id), b.get(id)) }
  } by {
    if id.side == side and old_a.get(id)?.goal is not none {
      scouts_are_alike(a[id], b[id], id, old_a, old_b, ours[side].chart, side)
    }
  }
}

proof fn scouts_are_alike(
  a: Scout,
  b: Scout,
  id: ScoutId,
  old_a: Map<ScoutId, Scout>,
  old_b: Map<ScoutId, Scout>,
  chart: Chart,
  side: u8,
) {
  require has_taken_turn(a, id, old_a, chart), has_taken_turn(b, id, old_b, chart)
  require id.side == side, are_same_for(side, old_a, old_b)
  claim identical(a, b)

  unfold has_taken_turn(a, id, old_a, chart)
  unfold has_taken_turn(b, id, old_b, chart)
  prove every ours: Turn {
    every theirs: Turn {
      if is_turn(a, ours, id, old_a, chart) and is_turn(b, theirs, id, old_b, chart) {
        identical(a, b)
      }
    }
  } by {
    if is_turn(a, ours, id, old_a, chart) and is_turn(b, theirs, id, old_b, chart) {
      same_members_sorted(ours.errands, theirs.errands, goes_before)
      turns_differ(ours.errands, old_a, side)
      prove ours.place == theirs.place
      prove every i in 0..ours.party.size { identical(ours.party[i], theirs.party[i]) }
      prove identical(ours.party, theirs.party)
    }
  }
}

// Why plans stay good as charts grow, and a side's walks depend only on its own scouts and chart.

part of walks

pub proof fn plans_still_hold(scouts: Map<ScoutId, Scout>, known: [Memory], earlier: [Memory]) {
  require have_planned(scouts, earlier), known.size == earlier.size
  require every side in 0..known.size { known[side].chart.keeps(earlier[side].chart) }
  claim have_planned(scouts, known)

  prove every id, each in scouts { each.has_planned_on(known[id.side].chart) } by {
    scout.plan_still_holds(each, known[id.side].chart, earlier[id.side].chart)
  }
}

proof fn one_errand_each(errands: [Errand], scouts: Map<ScoutId, Scout>, side: Int) {
  require are_errands_of(errands, scouts, side)
  claim every errand in errands {
    errand.id.side == side and scouts.get(errand.id)?.goal == errand.goal
  }

  claim errands.all_distinct(errand => errand.id)
}

pub proof fn walks_are_alike(
  a: Map<ScoutId, Scout>,
  b: Map<ScoutId, Scout>,
  old_a: Map<ScoutId, Scout>,
  old_b: Map<ScoutId, Scout>,
  ours: [Memory],
  theirs: [Memory],
  side: u8,
) {
  require have_walked(a, old_a, ours), have_walked(b, old_b, theirs)
  require side < ours.size == theirs.size, identical(ours[side].chart, theirs[side].chart)
  require have_same_scouts(old_a, old_b, side)
  claim have_same_scouts(a, b, side)

  prove every id: ScoutId {
    if id.side == side and old_a.get(id)?.goal is not none { identical(a.get(id), b.get(id)) }
  } by {
    if id.side == side and old_a.get(id)?.goal is not none {
      scouts_are_alike(a[id], b[id], id, old_a, old_b, ours[side].chart, side)
    }
  }
}

// The side has the same errands in both games, so both replays are of the same party.
proof fn scouts_are_alike(
  a: Scout,
  b: Scout,
  id: ScoutId,
  old_a: Map<ScoutId, Scout>,
  old_b: Map<ScoutId, Scout>,
  chart: Chart,
  side: u8,
) {
  require is_decided_by_own_side(a, id, old_a, chart), is_decided_by_own_side(b, id, old_b, chart)
  require id.side == side, have_same_scouts(old_a, old_b, side)
  claim identical(a, b)

  unfold is_decided_by_own_side(a, id, old_a, chart)
  unfold is_decided_by_own_side(b, id, old_b, chart)
  prove every ours: Replay {
    every theirs: Replay {
      if ours.gives(a, id, old_a, chart) and theirs.gives(b, id, old_b, chart) { identical(a, b) }
    }
  } by {
    if ours.gives(a, id, old_a, chart) and theirs.gives(b, id, old_b, chart) {
      same_members_sorted(ours.errands, theirs.errands, goes_before)
      one_errand_each(ours.errands, old_a, side)
      prove ours.place == theirs.place
      prove every i in 0..ours.party.size { identical(ours.party[i], theirs.party[i]) }
      prove identical(ours.party, theirs.party)
    }
  }
}

// The words that the claims about walks use. Two things are claimed of a scout's walk: that it's
// legal, and that it's decided by the scout's own side.

part of walks

// Whether each scout's plan suits its side's chart.
pub spec fn have_planned(scouts: Map<ScoutId, Scout>, known: [Memory]) -> Bool {
  every id, scout in scouts {
    id.side < known.size and scout.has_planned_on(known[id.side].chart)
  }
}

// Whether each scout has walked as it should, and as it would in any game in which its side had the
// same scouts and chart.
pub spec fn have_walked(
  scouts: Map<ScoutId, Scout>,
  before: Map<ScoutId, Scout>,
  known: [Memory],
) -> Bool {
  every id: ScoutId {
    if before.get(id) is some(was) {
      id.side < known.size
        and scouts.get(id) is some(scout)
        and scout.has_walked(was, known[id.side].chart)
        and if was.goal is none {
          identical(scout, was)
        } else {
          is_decided_by_own_side(scout, id, before, known[id.side].chart)
        }
    } else {
      not scouts.has(id)
    }
  }
}

// Whether a side has the same scouts in two games, with the same orders and routes.
pub spec fn have_same_scouts(a: Map<ScoutId, Scout>, b: Map<ScoutId, Scout>, side: u8) -> Bool {
  every id: ScoutId {
    if id.side == side { identical(a.get(id), b.get(id)) }
  }
}

// Whether a scout has followed its order, by a move that the real ground allows. Any of the
// shortest routes will do.
spec fn is_legal_walk(scout: Scout, was: Scout, chart: Chart) -> Bool {
  scout.has_walked(was, chart) and scout.has_planned_on(chart) and every terrain: Terrain {
    if chart.fits(terrain) { is_move(terrain, was.cell, scout.cell) }
  }
}

// Whether its side's scouts and chart alone settle which route it took, since walking them again by
// themselves gives this very scout.
spec fn is_decided_by_own_side(
  scout: Scout,
  id: ScoutId,
  before: Map<ScoutId, Scout>,
  chart: Chart,
) -> Bool {
  opaque
  any replay: Replay { replay.gives(scout, id, before, chart) }
}

// What it takes to walk a side again: its errands, the scouts that have them, and one scout's place
// among those.
spec data Replay { errands: List<Errand>, party: List<Scout>, place: Int }

// Stet's limit on the size of a list in code. A list in a proof has none, so it has to be within
// this before it's passed to code.
const longest_list = 1 << 48

// Whether it's a true copy of a scout's side as it was before, and walking it gives that scout.
spec fn Replay.gives(
  self,
  scout: Scout,
  id: ScoutId,
  before: Map<ScoutId, Scout>,
  chart: Chart,
) -> Bool {
  are_errands_of(@errands, before, id.side)
    and @errands.get(@place)?.id == id
    and @party.size == @errands.size <= longest_list
    and (every i, was in @party {
      identical(before.get(@errands[i].id), some(was)) and was.has_planned_on(chart)
    })
    and walked_again(@party, chart) is some(walked)
    and identical(walked.get(@place), some(scout))
}

// The same walks, for claims. It's optional since a proof takes a call that doesn't return as none.
fn walked_again(party: [Scout], chart: Chart) -> List<Scout>? {
  proved require every scout in party { scout.has_planned_on(chart) }
  claim never panics
  claim terminates

  walk_party(party, chart)
}

// Whether these are just the errands of a side's scouts, in walking order.
spec fn are_errands_of(errands: [Errand], scouts: Map<ScoutId, Scout>, side: Int) -> Bool {
  errands.strictly_sorted(goes_before) and every errand: Errand {
    errands.has(errand) == (errand.id.side == side and scouts.get(errand.id)?.goal == errand.goal)
  }
}

spec fn goes_before(a: Errand, b: Errand) -> Bool {
  (a.goal.y, a.goal.x, a.id.number) < (b.goal.y, b.goal.x, b.id.number)
}

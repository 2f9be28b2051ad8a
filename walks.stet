// Moves every scout in a tick. A side's scouts with the same goal share the work of finding routes,
// and different sides share nothing.

part claims/walks, proofs/walks

import ./chart { Chart }
import ./map/grid { Cell }
import ./map/terrain { Terrain, is_move }
import ./memory { Memory }
import ./planner { Planner }
import ./scout { Scout, ScoutId }

pub fn walk_all(edit scouts: Map<ScoutId, Scout>, known: [Memory], terrain: ProofOnly<Terrain>) {
  proved require every memory in known { memory.chart.fits(terrain) }
  proved require have_planned(scouts, known)
  claim have_planned(scouts, known) and have_walked(scouts, old scouts, known)
  claim every id: ScoutId { scouts.has(id) == (old scouts).has(id) }
  claim every id, scout in scouts { is_move(terrain, (old scouts)[id].cell, scout.cell) }
  claim every id, was in old scouts {
    if was.has_fallen { identical(scouts[id], was) }
  }

  errands = errands_of(scouts)
  for side, memory in known {
    invariant every id: ScoutId {
      if id.side < side and (old scouts).get(id)?.goal is not none {
        scouts.get(id) is some(scout)
          and is_legal_walk(scout, (old scouts)[id], known[id.side].chart)
          and is_decided_by_own_side(scout, id, old scouts, known[id.side].chart)
      } else {
        identical(scouts.get(id), (old scouts).get(id))
      }
    }

    walk_side(
      edit scouts,
      in_walking_order(errands, side),
      memory.chart,
      proof_only(side),
      proof_only(old scouts),
    )
  }
}

// A scout that has somewhere to go.
data Errand { id: ScoutId, goal: Cell }

fn errands_of(scouts: Map<ScoutId, Scout>) -> List<Errand> {
  claim every errand: Errand {
    result.has(errand) == (scouts.get(errand.id)?.goal == errand.goal)
  }

  claim result.all_distinct(errand => errand.id)

  var errands = List<Errand>()
  for id, scout in scouts {
    invariant every errand: Errand {
      errands.has(errand)
        == (not _rest.has(errand.id) and scouts.get(errand.id)?.goal == errand.goal)
    }

    if scout.goal is some(goal) { errands.push(Errand { id, goal }) }
  }

  errands
}

// Returns a side's errands, with those to one goal together. A scout's route may depend on who went
// before it, so nothing but the side's own orders may decide this order.
fn in_walking_order(errands: [Errand], side: Int) -> List<Errand> {
  proved require errands.all_distinct(errand => errand.id)
  claim every errand: Errand {
    result.has(errand) == (errands.has(errand) and errand.id.side == side)
  }

  claim result.strictly_sorted(goes_before)

  var own = errands.filter(errand => errand.id.side == side)
  own.sort_by(errand => (errand.goal.y, errand.goal.x, errand.id.number))
  own
}

// Walks the scouts that have a side's errands. `before` is all the scouts as the tick began.
//
// They're copied into a party and then put back, so that `walk_party` is given nothing but the
// side's own scouts and chart. That's how the proof of rule 1 knows that no rival sways a walk.
fn walk_side(
  edit scouts: Map<ScoutId, Scout>,
  errands: [Errand],
  chart: Chart,
  side: ProofOnly<Int>,
  before: ProofOnly<Map<ScoutId, Scout>>,
) {
  proved require are_errands_of(errands, before, side)
  proved require every id, was in before {
    if id.side == side {
      identical(scouts.get(id), some(was)) and was.has_planned_on(chart)
    }
  }

  claim every id: ScoutId {
    if id.side == side and before.get(id)?.goal is not none {
      scouts.get(id) is some(scout)
        and is_legal_walk(scout, before[id], chart)
        and is_decided_by_own_side(scout, id, before, chart)
    } else {
      identical(scouts.get(id), (old scouts).get(id))
    }
  }

  proof one_errand_each(errands, before, side)
  party = errands.map(errand => scouts[errand.id])
  spec unwalked = party
  walked = walk_party(party, chart)
  prove every place in 0..errands.size {
    is_decided_by_own_side(walked[place], errands[place].id, before, chart)
  } by {
    replay = Replay { errands, party: unwalked, place }
    prove replay.gives(walked[place], errands[place].id, before, chart)
    unfold is_decided_by_own_side(walked[place], errands[place].id, before, chart)
  }

  put_back(edit scouts, errands, walked)
  prove every id: ScoutId {
    if id.side == side and before.get(id)?.goal is some(goal) { errands.has(Errand { id, goal }) }
  }
}

// Returns some of a side's scouts, once they have walked one after another.
fn walk_party(take party: List<Scout>, chart: Chart) -> List<Scout> {
  proved require every scout in party { scout.has_planned_on(chart) }
  claim result.size == (old party).size
  claim every i, scout in result { is_legal_walk(scout, (old party)[i], chart) }

  var planner = Planner()
  for edit scout in party {
    invariant planner.is_on(chart)

    scout.walk(chart, edit planner)
  }

  party
}

fn put_back(edit scouts: Map<ScoutId, Scout>, errands: [Errand], take party: List<Scout>) {
  proved require party.size == errands.size, errands.all_distinct(errand => errand.id)
  claim every i, errand in errands { identical(scouts.get(errand.id), some((old party)[i])) }
  claim every id: ScoutId {
    errands.any(errand => errand.id == id) or identical(scouts.get(id), (old scouts).get(id))
  }

  for i, scout in take party { scouts[errands[i].id] = scout }
}

// Moves every scout in a tick. A side's scouts with the same goal share the work of finding routes,
// and different sides share nothing.

part proofs/walks

import ./chart { Chart }
import ./map/grid { Cell }
import ./map/terrain { Terrain, is_move }
import ./memory { Memory }
import ./route { Planner }
import ./scout { Scout, ScoutId }

pub fn walk_all(edit scouts: Map<ScoutId, Scout>, known: [Memory], terrain: ProofOnly<Terrain>) {
  proved require every memory in known { memory.chart.fits(terrain) }
  proved require have_planned(scouts, known)
  claim have_planned(scouts, known) and have_walked(scouts, old scouts, known)
  claim every id: ScoutId { scouts.has(id) == (old scouts).has(id) }
  claim every id, scout in scouts { is_move(terrain, (old scouts)[id].cell, scout.cell) }
  claim every id, was in old scouts {
    if was.has_fallen { identical(scouts[id], was) }
  }

  errands = errands_of(scouts)
  for side, memory in known {
    invariant every id: ScoutId {
      if id.side < side and (old scouts).get(id)?.goal is not none {
        scouts.get(id) is some(scout)
          and is_done(scout, id, old scouts, known[id.side].chart, terrain)
      } else {
        identical(scouts.get(id), (old scouts).get(id))
      }
    }

    walk_side(
      edit scouts,
      in_turn(errands, side),
      memory.chart,
      proof_only(side),
      proof_only(old scouts),
      terrain,
    )
  }
}

data Errand { id: ScoutId, goal: Cell }

fn errands_of(scouts: Map<ScoutId, Scout>) -> List<Errand> {
  claim every errand: Errand {
    result.has(errand) == (scouts.get(errand.id)?.goal == errand.goal)
  }

  claim result.all_distinct(errand => errand.id)

  var errands = List<Errand>()
  for id, scout in scouts {
    invariant every errand: Errand {
      errands.has(errand)
        == (not _rest.has(errand.id) and scouts.get(errand.id)?.goal == errand.goal)
    }

    if scout.goal is some(goal) { errands.push(Errand { id, goal }) }
  }

  errands
}

// Returns a side's errands, with those to one goal together. A scout's route may depend on who went
// before it, so nothing but the side's own orders may decide this order.
fn in_turn(errands: [Errand], side: Int) -> List<Errand> {
  proved require errands.all_distinct(errand => errand.id)
  claim every errand: Errand {
    result.has(errand) == (errands.has(errand) and errand.id.side == side)
  }

  claim result.strictly_sorted(goes_before)

  var turns = errands.filter(errand => errand.id.side == side)
  turns.sort_by(errand => (errand.goal.y, errand.goal.x, errand.id.number))
  turns
}

// `before` is all the scouts as they were when the tick began.
fn walk_side(
  edit scouts: Map<ScoutId, Scout>,
  turns: [Errand],
  chart: Chart,
  side: ProofOnly<Int>,
  before: ProofOnly<Map<ScoutId, Scout>>,
  terrain: ProofOnly<Terrain>,
) {
  proved require are_turns(turns, before, side), chart.fits(terrain)
  proved require every id, was in before {
    if id.side == side {
      identical(scouts.get(id), some(was)) and was.has_planned_on(chart)
    }
  }

  claim every id: ScoutId {
    if id.side == side and before.get(id)?.goal is not none {
      scouts.get(id) is some(scout) and is_done(scout, id, before, chart, terrain)
    } else {
      identical(scouts.get(id), (old scouts).get(id))
    }
  }

  proof turns_differ(turns, before, side)
  party = turns.map(turn => scouts[turn.id])
  spec unwalked = party
  walked = walk_together(party, chart)
  prove every i in 0..turns.size { is_done(walked[i], turns[i].id, before, chart, terrain) } by {
    prove is_turn(
      walked[i],
      Turn { errands: turns, party: unwalked, place: i },
      turns[i].id,
      before,
      chart,
    )
    unfold has_taken_turn(walked[i], turns[i].id, before, chart)
  }

  put_back(edit scouts, turns, walked)
  prove every id: ScoutId {
    if id.side == side and before.get(id)?.goal is some(goal) { turns.has(Errand { id, goal }) }
  }
}

// Returns some of a side's scouts, once each has walked in turn.
fn walk_together(take party: List<Scout>, chart: Chart) -> List<Scout> {
  proved require every scout in party { scout.has_planned_on(chart) }
  claim result.size == (old party).size
  claim every i, scout in result { is_walk(scout, (old party)[i], chart) }

  var planner = Planner()
  for edit scout in party {
    invariant planner.is_on(chart)

    scout.walk(chart, edit planner)
  }

  party
}

fn put_back(edit scouts: Map<ScoutId, Scout>, turns: [Errand], take party: List<Scout>) {
  proved require party.size == turns.size, turns.all_distinct(turn => turn.id)
  claim every i, turn in turns { identical(scouts.get(turn.id), some((old party)[i])) }
  claim every id: ScoutId {
    turns.any(turn => turn.id == id) or identical(scouts.get(id), (old scouts).get(id))
  }

  for done, scout in take party { scouts[turns[done].id] = scout }
}

pub spec fn have_planned(scouts: Map<ScoutId, Scout>, known: [Memory]) -> Bool {
  every id, scout in scouts {
    id.side < known.size and scout.has_planned_on(known[id.side].chart)
  }
}

pub proof fn plans_still_hold(scouts: Map<ScoutId, Scout>, known: [Memory], earlier: [Memory]) {
  require have_planned(scouts, earlier), known.size == earlier.size
  require every side in 0..known.size { known[side].chart.keeps(earlier[side].chart) }
  claim have_planned(scouts, known)

  prove every id, each in scouts { each.has_planned_on(known[id.side].chart) } by {
    scout.plan_still_holds(each, known[id.side].chart, earlier[id.side].chart)
  }
}

// Whether each scout has walked as it should, and as it would in any game in which its side had the
// same scouts and chart.
pub spec fn have_walked(
  scouts: Map<ScoutId, Scout>,
  before: Map<ScoutId, Scout>,
  known: [Memory],
) -> Bool {
  every id: ScoutId {
    if before.get(id) is some(was) {
      id.side < known.size
        and scouts.get(id) is some(scout)
        and scout.has_walked(was, known[id.side].chart)
        and if was.goal is none {
          identical(scout, was)
        } else {
          has_taken_turn(scout, id, before, known[id.side].chart)
        }
    } else {
      not scouts.has(id)
    }
  }
}

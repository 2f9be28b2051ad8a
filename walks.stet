// Moves every scout in a tick. A side's scouts with the same goal share the work of finding routes,
// and different sides share nothing.

import ./chart { Chart }
import ./map/grid { Cell }
import ./map/terrain { Terrain, is_move }
import ./memory { Memory }
import ./route { Planner }
import ./scout { Scout, ScoutId }

pub fn walk_all(edit scouts: Map<ScoutId, Scout>, known: [Memory], terrain: ProofOnly<Terrain>) {
  proved require every memory in known { memory.chart.fits(terrain) }
  proved require have_planned(scouts, known)
  claim have_planned(scouts, known) and have_walked(scouts, old scouts, known)
  claim every id: ScoutId { scouts.has(id) == (old scouts).has(id) }
  claim every id, scout in scouts { is_move(terrain, (old scouts)[id].cell, scout.cell) }

  errands = errands_of(scouts)
  for side, memory in known {
    turns = in_turn(errands, side)
    party = walk_together(turns.map(turn => scouts[turn.id]), memory.chart)
    for i, scout in take party { scouts[turns[i].id] = scout }
  }
}

data Errand { id: ScoutId, goal: Cell }

fn errands_of(scouts: Map<ScoutId, Scout>) -> List<Errand> {
  scouts.filter_map((id, scout) => Errand { id, goal: try scout.goal })
}

// Returns a side's errands, with those to one goal together. A scout's route may depend on who went
// before it, so nothing but the side's own orders may decide this order.
fn in_turn(errands: [Errand], side: Int) -> List<Errand> {
  errands
    .filter(errand => errand.id.side == side)
    .sorted_by(errand => (errand.goal.y, errand.goal.x, errand.id.number))
}

// Returns some of a side's scouts, once each has walked in turn.
fn walk_together(take party: List<Scout>, chart: Chart) -> List<Scout> {
  proved require every scout in party { scout.has_planned_on(chart) }

  var planner = Planner()
  for edit scout in party { scout.walk(chart, edit planner) }
  party
}

pub spec fn have_planned(scouts: Map<ScoutId, Scout>, known: [Memory]) -> Bool {
  every id, scout in scouts {
    id.side < known.size and scout.has_planned_on(known[id.side].chart)
  }
}

pub proof fn plans_still_hold(scouts: Map<ScoutId, Scout>, known: [Memory], earlier: [Memory]) {
  require have_planned(scouts, earlier), known.size == earlier.size
  require every side in 0..known.size { known[side].chart.keeps(earlier[side].chart) }
  claim have_planned(scouts, known)

  prove every id, each in scouts { each.has_planned_on(known[id.side].chart) } by {
    scout.plan_still_holds(each, known[id.side].chart, earlier[id.side].chart)
  }
}

// Whether each scout has walked as it should, and as it would in any game in which its side had the
// same scouts and chart.
pub spec fn have_walked(
  scouts: Map<ScoutId, Scout>,
  before: Map<ScoutId, Scout>,
  known: [Memory],
) -> Bool {
  (every id: ScoutId {
    if before.get(id) is some(was) {
      id.side < known.size
        and scouts.get(id) is some(scout)
        and scout.has_walked(was, known[id.side].chart)
    } else {
      not scouts.has(id)
    }
  })
    and every side, memory in known {
      have_taken_turns(scouts, before, in_turn(errands_of(before), side), memory.chart)
    }
}

spec fn have_taken_turns(
  scouts: Map<ScoutId, Scout>,
  before: Map<ScoutId, Scout>,
  turns: [Errand],
  chart: Chart,
) -> Bool {
  (every turn in turns {
    scouts.has(turn.id) and before.get(turn.id) is some(was) and was.has_planned_on(chart)
  })
    and identical(
      some(turns.map(turn => scouts[turn.id])),
      after_walks(turns.map(turn => before[turn.id]), chart),
    )
}

// The same walks, for claims. It's optional since a proof takes a call that doesn't return as none.
fn after_walks(party: [Scout], chart: Chart) -> List<Scout>? {
  proved require every scout in party { scout.has_planned_on(chart) }
  claim never panics
  claim terminates

  walk_together(party, chart)
}

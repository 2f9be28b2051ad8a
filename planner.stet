// Finds routes, by a search from each end.

import ./chart { Chart }
import ./map/grid { Cell }
import ./route { Route, Ways, hoped, is_answer, mapped, turned_around, way_back_is_no_shorter }
import ./search { Search, finished_search_is_cut_off }

// Finds routes on one chart, which mustn't change meanwhile. It keeps the search that went back
// from the last goal, so routes to one goal share that work if they're asked for together.
pub type Planner { back_by_hoped: Search? = none, back_by_mapped: Search? = none }

pub fn Planner.new() -> Planner {
  claim every chart: Chart { result.is_on(chart) }

  Planner {}
}

// Whether all that it has kept is true of a chart.
pub spec fn Planner.is_on(self, chart: Chart) -> Bool {
  is_kept(@back_by_hoped, hoped(chart)) and is_kept(@back_by_mapped, mapped(chart))
}

spec fn is_kept(kept: Search?, ways: Ways) -> Bool {
  if kept is some(search) { search.is_valid(ways) }
}

// Returns a shortest route of steps that are allowed, or none if there's no such route.
pub fn Planner.shortest(edit self, ways: Ways, from: Cell, goal: Cell) -> Route? {
  proved require @is_on(ways.chart), ways.extent().has(from), ways.extent().has(goal), from != goal
  claim @is_on(ways.chart) and is_answer(result, ways, from, goal)

  edit kept = if ways.must_be_mapped { @back_by_mapped } else { @back_by_hoped }
  if edit kept is some(back) and back.from == goal {
    back.aim_at(from, proof_only(ways))
    return search_both_ways(ways, edit back, is_shared: true)
  }

  var back = Search(ways, goal, from)
  route = search_both_ways(ways, edit back, is_shared: false)
  kept = back
  route
}

// Finds a route from the cell that `back` is aimed at to the one that it began in.
//
// For one scout, the search back only rules out an island without covering all the rest of the map.
// It gets a turn for every eight of the scout's own, which adds little to a long search. Once it's
// shared it gets one for every two, and gives the route to each scout that it reaches first. Each
// still searches for itself too, since that's far quicker if it has just a pond to go around.
fn search_both_ways(ways: Ways, edit back: Search, is_shared: Bool) -> Route? {
  proved require back.is_valid(ways), back.from != back.goal
  claim back.is_valid(ways) and is_answer(result, ways, old back.goal, old back.from)

  (from, goal) = (back.goal, back.from)
  var search = Search(ways, from, goal), credit = 0
  var has_met = back.entered_by.at(from) is not none
  while not (has_met and is_shared) {
    // Each search has entered its cells by shortest ways, and each step out of them is waiting.
    invariant search.is_valid(ways) and (search.from, search.goal) == (from, goal)
    invariant back.is_valid(ways) and (back.from, back.goal) == (goal, from)
    invariant not search.has_entered(goal) and has_met == back.has_entered(from)
    decreases search.work_left()

    if search.is_finished() {
      proof finished_search_is_cut_off(search, ways)
      return none
    }

    if search.advance(ways) {
      proof way_back_is_no_shorter(search.length_to(goal), ways, goal, from)
      return search.traced_back(proof_only(ways))
    }

    if has_met { continue }
    credit += if is_shared { 4 } else { 1 }
    if credit < back.price_of_turn() { continue }
    credit = 0
    if back.is_finished() {
      // It has entered every cell that has a way to the goal, and this scout's wasn't one of them.
      proof finished_search_is_cut_off(back, ways)
      return none
    }

    has_met = back.advance(ways)
  }

  turned_around(back.traced_back(proof_only(ways)), proof_only(ways), proof_only((goal, from)))
}

// Finds routes, by two searches that take turns. One goes forward from the scout, and the other
// goes back from its goal.

import ./chart { Chart }
import ./map/grid { Cell }
import ./route {
  Route, Ways, hoped, is_answer, is_cut_off, mapped, turned_around, way_back_is_no_shorter,
}
import ./search { Search, finished_search_is_cut_off }

// Finds routes on one chart, which mustn't change meanwhile. It keeps the search that went back
// from the last goal, so routes to one goal share that work if they're asked for together.
pub type Planner { back_by_hoped: Search? = none, back_by_mapped: Search? = none }

pub fn Planner.new() -> Planner {
  claim every chart: Chart { result.is_on(chart) }

  Planner {}
}

// Whether all that it has kept is true of a chart.
pub spec fn Planner.is_on(self, chart: Chart) -> Bool {
  is_kept(@back_by_hoped, hoped(chart)) and is_kept(@back_by_mapped, mapped(chart))
}

spec fn is_kept(kept: Search?, ways: Ways) -> Bool {
  if kept is some(search) { search.is_valid(ways) }
}

// Returns a shortest route of steps that are allowed, or none if there's no such route.
pub fn Planner.shortest(edit self, ways: Ways, from: Cell, goal: Cell) -> Route? {
  proved require @is_on(ways.chart), ways.extent().has(from), ways.extent().has(goal), from != goal
  claim @is_on(ways.chart) and is_answer(result, ways, from, goal)

  edit kept = if ways.must_be_mapped { @back_by_mapped } else { @back_by_hoped }
  if edit kept is some(back) and back.start == goal {
    return later_route(edit back, ways, from, goal)
  }

  var back = Search(ways, start: goal, target: from)
  route = first_route(edit back, ways, from, goal)
  kept = back
  route
}

// Each turn forward earns the search back some credit, and it takes a turn when it can pay for one.
const usual_price = 8
const credit_for_first_route = usual_price / 8  // It gets a turn for every eight forward.
const credit_for_later_route = usual_price / 2  // It gets a turn for every two.

// A turn that has to go through all the detours costs more. Otherwise a search that's often aimed
// elsewhere could take far more time than the ones that it's meant to save.
fn price_of_turn(back: Search) -> Int { usual_price + back.detours_to_sort() / 2 }

// Finds the first route to a goal, which is always the forward search's. The search back is only
// there to rule out an island without covering all the rest of the map, so it gets few turns.
fn first_route(edit back: Search, ways: Ways, from: Cell, goal: Cell) -> Route? {
  proved require is_under_way(back, ways, goal, from)
  claim back.is_valid(ways) and is_answer(result, ways, from, goal)

  var forward = Search(ways, start: from, target: goal)
  match take_turns(edit forward, edit back, ways, credit_for_first_route) {
    :forward_arrived => forward.traced_back(proof_only(ways))
    :back_arrived => finish_alone(edit forward, ways)
    :cut_off => none
  }
}

// Finds another route to the same goal, from whichever search arrives first. The search back
// carries on from all the ground that it has covered. The scout still searches for itself too,
// since that's far quicker if it has just a pond to go around.
fn later_route(edit back: Search, ways: Ways, from: Cell, goal: Cell) -> Route? {
  proved require back.is_valid(ways), back.start == goal, ways.extent().has(from), from != goal
  claim back.is_valid(ways) and is_answer(result, ways, from, goal)

  back.aim_at(from, proof_only(ways))
  if not back.has_arrived() {
    var forward = Search(ways, start: from, target: goal)
    match take_turns(edit forward, edit back, ways, credit_for_later_route) {
      :forward_arrived => return forward.traced_back(proof_only(ways))
      :back_arrived => {}
      :cut_off => return none
    }
  }

  way_back = back.traced_back(proof_only(ways))
  proof way_back_is_no_shorter(way_back.size, ways, goal, from)
  turned_around(way_back, proof_only(ways), proof_only((goal, from)))
}

type Outcome = forward_arrived | back_arrived | cut_off

// Advances two searches toward each other's starts, until either arrives or has nowhere to go.
inline fn take_turns(
  edit forward: Search,
  edit back: Search,
  ways: Ways,
  credit_per_turn: u8,
) -> Outcome {
  spec from = old forward.start
  spec goal = old back.start
  proved require is_under_way(forward, ways, forward.start, back.start)
  proved require is_under_way(back, ways, back.start, forward.start)
  claim is_between(forward, ways, from, goal) and is_between(back, ways, goal, from)
  claim forward.has_entered(goal) == (result == :forward_arrived)
  claim back.has_entered(from) == (result == :back_arrived)
  claim if result == :cut_off { is_cut_off(ways, from, goal) }

  var credit = 0
  loop {
    invariant is_under_way(forward, ways, from, goal) and is_under_way(back, ways, goal, from)
    decreases forward.work_left()

    if forward.is_finished() {
      proof finished_search_is_cut_off(forward, ways)
      return :cut_off
    }

    if forward.advance(ways) { return :forward_arrived }

    credit += credit_per_turn
    if credit < price_of_turn(back) { continue }
    credit = 0
    if back.is_finished() {
      // It has entered every cell that has a way to the goal, and this scout's wasn't one of them.
      proof finished_search_is_cut_off(back, ways)
      return :cut_off
    }

    if back.advance(ways) { return :back_arrived }
  }
}

fn finish_alone(edit search: Search, ways: Ways) -> Route? {
  proved require is_under_way(search, ways, search.start, search.target)
  claim is_answer(result, ways, old search.start, old search.target)

  while not search.is_finished() {
    decreases search.work_left()

    if search.advance(ways) { return search.traced_back(proof_only(ways)) }
  }

  proof finished_search_is_cut_off(search, ways)
  none
}

// Whether a search is a valid one from one cell to another.
spec fn is_between(search: Search, ways: Ways, start: Cell, target: Cell) -> Bool {
  search.is_valid(ways) and (search.start, search.target) == (start, target)
}

// Whether it also has yet to arrive.
spec fn is_under_way(search: Search, ways: Ways, start: Cell, target: Cell) -> Bool {
  is_between(search, ways, start, target) and not search.has_entered(target)
}

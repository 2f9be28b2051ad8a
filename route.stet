// Finds routes on a side's chart. A route that was found on the real terrain would give it away, by
// steering around a lake that nobody had seen.

part proofs/route

import ./chart { Chart }
import ./map/grid { Cell, Direction, Extent, is_near_a_map, neighbor, opposite }
import ./map/sparse_grid { SparseGrid }

// The steps on a chart that a route may take. The claims about routes are in terms of these, so
// it's those of `hoped` and `mapped` that tie them to the chart.
pub type Ways { pub readonly chart: read Chart, must_be_mapped: Bool }

// Every step that the chart doesn't rule out.
pub fn hoped(chart: Chart) -> Ways {
  claim result.extent() == chart.extent() and every from: Cell {
    every way: Direction {
      if chart.extent().has(from) { result.allow(from, way) == chart.may_walk(from, way) }
    }
  }

  Ways { chart, must_be_mapped: false }
}

// Just the steps that the chart shows to be possible.
pub fn mapped(chart: Chart) -> Ways {
  claim result.extent() == chart.extent() and every from: Cell {
    every way: Direction {
      if chart.extent().has(from) { result.allow(from, way) == chart.shows_way(from, way) }
    }
  }

  Ways { chart, must_be_mapped: true }
}

pub fn Ways.extent(self) -> Extent { @chart.extent() }

pub inline fn Ways.allow(self, from: Cell, direction: Direction) -> Bool {
  proved require is_near_a_map(from)

  @chart.may_walk(from, direction) and (not @must_be_mapped or @chart.shows_way(from, direction))
}

// The steps that are left to take, with the next one last.
pub type Route = List<Direction>

// A route of any length, for proofs.
pub spec data AnyRoute { steps: List<Direction> }

// Whether a route gets from one cell to another, by steps that are allowed.
pub spec fn leads(route: [Direction], ways: Ways, from: Cell, goal: Cell) -> Bool {
  way = route.last() else return from == goal
  ways.extent().has(from)
    and ways.allow(from, way)
    and leads(route[..route.size - 1], ways, neighbor(from, way), goal)
}

// Whether no route of fewer than `steps` steps is allowed.
pub spec fn takes_at_least(steps: Int, ways: Ways, from: Cell, goal: Cell) -> Bool {
  opaque
  every route: AnyRoute {
    if leads(route.steps, ways, from, goal) { route.steps.size >= steps }
  }
}

pub spec fn is_cut_off(ways: Ways, from: Cell, goal: Cell) -> Bool {
  opaque
  every route: AnyRoute { not leads(route.steps, ways, from, goal) }
}

// Whether a route gets from one cell to another, whatever is in its way.
pub spec fn heads_for(route: [Direction], x: Int, y: Int, goal: Cell) -> Bool {
  way = route.last() else return (x, y) == (goal.x, goal.y)
  heads_for(route[..route.size - 1], x + way.dx, y + way.dy, goal)
}

// Returns whether every step of a route is still allowed.
pub fn is_open(route: Route, ways: Ways, from: Cell) -> Bool {
  proved require ways.extent().has(from)
  claim every goal: Cell {
    if heads_for(route, from.x, from.y, goal) { result == leads(route, ways, from, goal) }
  }

  var cell = from
  for left, direction in reverse route {
    invariant ways.extent().has(cell)
    invariant every goal: Cell {
      heads_for(route, from.x, from.y, goal) == heads_for(route[..left], cell.x, cell.y, goal)
        and leads(route, ways, from, goal) == leads(route[..left], ways, cell, goal)
    }

    if not ways.allow(cell, direction) { return false }
    cell = neighbor(cell, direction)
  }

  true
}

// Finds routes on one chart, which mustn't change meanwhile. It keeps the search that went back
// from the last goal, so routes to one goal share that work if they're asked for together.
pub type Planner { back_by_hoped: Search? = none, back_by_mapped: Search? = none }

pub fn Planner.new() -> Planner {
  claim every chart: Chart { result.is_on(chart) }

  Planner {}
}

// Whether all that it has kept is true of a chart.
pub spec fn Planner.is_on(self, chart: Chart) -> Bool {
  is_kept(@back_by_hoped, hoped(chart)) and is_kept(@back_by_mapped, mapped(chart))
}

// Returns a shortest route of steps that are allowed, or none if there's no such route.
pub fn Planner.shortest(edit self, ways: Ways, from: Cell, goal: Cell) -> Route? {
  proved require @is_on(ways.chart), ways.extent().has(from), ways.extent().has(goal), from != goal
  claim @is_on(ways.chart) and is_answer(result, ways, from, goal)

  edit kept = if ways.must_be_mapped { @back_by_mapped } else { @back_by_hoped }
  if edit kept is some(back) and back.from == goal {
    back.aim_at(from, proof_only(ways))
    return search_both_ways(ways, edit back, is_shared: true)
  }

  var back = Search(ways, goal, from)
  route = search_both_ways(ways, edit back, is_shared: false)
  kept = back
  route
}

// Whether it's a shortest route, or none because there's no route.
pub spec fn is_answer(answer: Route?, ways: Ways, from: Cell, goal: Cell) -> Bool {
  route = answer else return is_cut_off(ways, from, goal)
  leads(route, ways, from, goal) and takes_at_least(route.size, ways, from, goal)
}

// Finds a route from the cell that `back` is aimed at to the one that it began in.
//
// For one scout, the search back only rules out an island without covering all the rest of the map.
// It gets a turn for every eight of the scout's own, which adds little to a long search. Once it's
// shared it gets one for every two, and gives the route to each scout that it reaches first. Each
// still searches for itself too, since that's far quicker if it has just a pond to go around.
fn search_both_ways(ways: Ways, edit back: Search, is_shared: Bool) -> Route? {
  proved require back.is_valid(ways), back.from != back.goal
  claim back.is_valid(ways) and is_answer(result, ways, old back.goal, old back.from)

  (from, goal) = (back.goal, back.from)
  var search = Search(ways, from, goal), credit = 0
  var has_met = back.entered_by.at(from) is not none
  while not (has_met and is_shared) {
    // Each search has entered its cells by shortest ways, and each step out of them is waiting.
    invariant search.is_valid(ways) and (search.from, search.goal) == (from, goal)
    invariant back.is_valid(ways) and (back.from, back.goal) == (goal, from)
    invariant not search.has_entered(goal) and has_met == back.has_entered(from)
    decreases search.work_left()

    if search.is_finished() {
      proof finished_search_is_cut_off(search, ways)
      return none
    }

    if search.advance(ways) {
      proof way_back_is_no_shorter(search.length_to(goal), ways, goal, from)
      return search.traced_back(proof_only(ways))
    }

    if has_met { continue }
    credit += if is_shared { 4 } else { 1 }
    if credit < back.price_of_turn() { continue }
    credit = 0
    if back.is_finished() {
      // It has entered every cell that has a way to the goal, and this scout's wasn't one of them.
      proof finished_search_is_cut_off(back, ways)
      return none
    }

    has_met = back.advance(ways)
  }

  turned_around(back.traced_back(proof_only(ways)), proof_only(ways), proof_only((goal, from)))
}

// Returns the same way, from its end to its start.
fn turned_around(route: Route, ways: ProofOnly<Ways>, ends: ProofOnly<(Cell, Cell)>) -> Route {
  proved require leads(route, ways, ends.0, ends.1)
  claim leads(result, ways, ends.1, ends.0) and result.size == route.size

  var back = Route()
  spec var cell = ends.0
  for left, direction in reverse route {
    invariant leads(route[..left], ways, cell, ends.1) and leads(back, ways, cell, ends.0)

    back.push(opposite(direction))
    spec cell = neighbor(cell, direction)
  }

  back
}

// `walked` is how far the search has come to the cell that the step leaves.
data Step { to: Cell, direction: Direction, walked: u32 }

// This is A*, which enters each cell by a shortest way from `from`. That holds whatever its goal
// is, so it can be aimed at another and carry on.
//
// Two stacks do the job of a priority queue. `direct` has steps of the least cost, and a step that
// nears the goal costs no more than the one before it. The rest wait in `detours`.
type Search {
  from: Cell,
  goal: Cell,
  entered_by: SparseGrid<Direction>,
  direct: List<Step> = [],
  detours: List<Step> = [],
  lengths: ProofOnly<Lengths>,
}

fn Search.new(ways: Ways, from: Cell, goal: Cell) -> Search {
  proved require ways.extent().has(from), ways.extent().has(goal), from != goal
  claim result.is_valid(ways) and (result.from, result.goal) == (from, goal)
  claim not result.has_entered(goal)

  var search = Search {
    from,
    goal,
    entered_by: SparseGrid<Direction>.blank(ways.extent()),
    lengths: proof_only(
      Lengths { to: SpecMap<Cell, u32>().with_entry(from, 0), best: gap(from, goal) }
    ),
  }

  search.add_steps_from(from, 0, ways)
  search
}

fn Search.aim_at(edit self, goal: Cell, ways: ProofOnly<Ways>) {
  proved require @is_valid(ways), ways.extent().has(goal)
  claim @is_valid(ways) and (@from, @goal) == (old @from, goal)

  @goal = goal
  @detours.extend(@direct)
  @direct.clear()
  @lengths = proof_only(Lengths { ..@lengths, best: 0 })
}

fn Search.is_finished(self) -> Bool { @direct.is_empty() and @detours.is_empty() }

// A turn that has to go through all the detours costs more. Otherwise a search that's often aimed
// elsewhere could take far more time than the ones that it's meant to save.
fn Search.price_of_turn(self) -> Int {
  if @direct.is_empty() { 8 + @detours.size / 2 } else { 8 }
}

// Tries the most promising step, and returns whether that entered the goal.
inline fn Search.advance(edit self, ways: Ways) -> Bool {
  proved require @is_valid(ways), not @is_finished(), not @has_entered(@goal)
  claim @is_valid(ways) and (@from, @goal) == (old @from, old @goal)
  claim result == @has_entered(@goal) and 0 <= @work_left() < (old self).work_left()

  if @direct.is_empty() { @turn_to_best_detours(proof_only(ways)) }
  proof entered_cells_fit(self, ways)
  spec before = self
  step = @direct.pop() else return false
  if @entered_by.at(step.to) is not none {
    proof step_is_spare(self, before, step, ways)
    return false
  }

  walked = step.walked + 1
  @entered_by.set(step.to, step.direction)
  @lengths = proof_only(Lengths { ..@lengths, to: @lengths.to.with_entry(step.to, walked) })
  proof step_is_taken(self, before, step, walked, ways)
  proof entered_cells_fit(self, ways)
  @add_steps_from(step.to, walked, ways)
  step.to == @goal
}

// Makes the detours of the least cost direct, and drops any into a cell that has been entered.
fn Search.turn_to_best_detours(edit self, ways: ProofOnly<Ways>) {
  proved require @is_valid(ways), @direct.is_empty(), not @detours.is_empty()
  claim @is_valid(ways) and @has_same_cells(old self) and @goal == old @goal
  claim @direct.size + @detours.size <= old @detours.size and @detours.size < old @detours.size

  best = least_cost(@detours, @goal)
  var worse = List<Step>()
  for done, step in @detours {
    invariant every each: Step {
      (@direct.has(each) or worse.has(each))
        == (@detours[..done].has(each) and not @has_entered(each.to))
    }

    // A step of the least cost is never put back, so each turn leaves fewer detours.
    invariant worse.size < done or every i in 0..done { @detours[i].cost_to(@goal) > best }

    if @entered_by.at(step.to) is not none { continue }
    if cost(step, @goal) == best { @direct.push(step) } else { worse.push(step) }
  }

  // This keeps the list's memory for the next detours.
  @detours.clear()
  @detours.extend(worse)
  @lengths = proof_only(Lengths { ..@lengths, best })
  proof steps_are_regrouped(self, old self, ways)
}

inline fn Search.add_steps_from(edit self, cell: Cell, walked: u32, ways: Ways) {
  proved require @is_at(cell, walked, ways)
  claim identical(self, Search { ..old self, direct: @direct, detours: @detours })
  claim @is_valid(ways) and @direct.size + @detours.size <= old @direct.size + old @detours.size + 4

  // The last step is tried first, so a scout closes the longer of its two distances. They're
  // written out since a step is much quicker to add when its direction is a constant.
  if (@goal.x - cell.x).abs() >= (@goal.y - cell.y).abs() {
    @add_step(cell, :north, walked, ways)
    @add_step(cell, :south, walked, ways)
    @add_step(cell, :west, walked, ways)
    @add_step(cell, :east, walked, ways)
  } else {
    @add_step(cell, :west, walked, ways)
    @add_step(cell, :east, walked, ways)
    @add_step(cell, :north, walked, ways)
    @add_step(cell, :south, walked, ways)
  }
}

inline fn Search.add_step(edit self, cell: Cell, direction: Direction, walked: u32, ways: Ways) {
  proved require @is_at(cell, walked, ways)
  claim identical(self, Search { ..old self, direct: @direct, detours: @detours })
  claim @is_at(cell, walked, ways) and @covers(cell, direction, ways)
  claim @direct.size + @detours.size <= old @direct.size + old @detours.size + 1
  claim every way: Direction {
    if (old self).covers(cell, way, ways) { @covers(cell, way, ways) }
  }

  to = neighbor(cell, direction)
  if not @entered_by.extent.has(to) or @entered_by.at(to) is not none { return }
  if to == @from or not ways.allow(cell, direction) { return }
  step = Step { to, direction, walked }
  if leads_toward(@goal, cell, direction) { @direct.push(step) } else { @detours.push(step) }
}

fn Search.traced_back(self, ways: ProofOnly<Ways>) -> Route {
  proved require @is_sound(ways), @has_entered(@goal)
  claim leads(result, ways, @from, @goal) and result.size == @length_to(@goal)

  var route = Route(), cell = @goal
  while @entered_by.at(cell) is some(direction) {
    invariant @has_entered(cell) and leads(route, ways, cell, @goal)
    invariant route.size + @length_to(cell) == @length_to(@goal)
    decreases @length_to(cell)

    route.push(direction)
    cell = neighbor(cell, opposite(direction))
  }

  route
}

fn least_cost(steps: [Step], goal: Cell) -> Int {
  proved require not steps.is_empty(), is_near_a_map(goal)
  proved require every step in steps { is_near_a_map(step.to) }
  claim every step in steps { step.cost_to(goal) >= result }
  claim any step in steps { step.cost_to(goal) == result }

  var least = cost(steps[0], goal)
  for step in steps { least = min(least, cost(step, goal)) }
  least
}

// The length of a route that takes a step, if nothing is in the way after that.
inline fn cost(step: Step, goal: Cell) -> Int {
  proved require is_near_a_map(step.to), is_near_a_map(goal)

  Int(step.walked) + 1 + (goal.x - step.to.x).abs() + (goal.y - step.to.y).abs()
}

inline fn leads_toward(goal: Cell, from: Cell, direction: Direction) -> Bool {
  match direction {
    :north => goal.y < from.y
    :east => goal.x > from.x
    :south => goal.y > from.y
    :west => goal.x < from.x
  }
}

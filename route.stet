// Finds routes on a side's chart. A route that was found on the real terrain would give it away, by
// steering around a lake that nobody had seen.

part proofs/route

import ./chart { Chart }
import ./map/grid { Cell, Direction, Grid, is_near_a_map, neighbor, opposite }

// The steps that are left to take, with the next one last.
pub type Route = List<Direction>

// A route of any length, for proofs.
pub spec data AnyRoute { steps: List<Direction> }

// Whether a route gets from one cell to another, by steps that the chart doesn't rule out.
pub spec fn leads(route: [Direction], chart: Chart, from: Cell, goal: Cell) -> Bool {
  way = route.last() else return from == goal
  chart.extent().has(from)
    and chart.may_walk(from, way)
    and leads(route[..route.size - 1], chart, neighbor(from, way), goal)
}

// Whether the chart rules out every route of fewer than `steps` steps.
pub spec fn takes_at_least(steps: Int, chart: Chart, from: Cell, goal: Cell) -> Bool {
  opaque
  every route: AnyRoute {
    if leads(route.steps, chart, from, goal) { route.steps.size >= steps }
  }
}

pub spec fn is_cut_off(chart: Chart, from: Cell, goal: Cell) -> Bool {
  opaque
  every route: AnyRoute { not leads(route.steps, chart, from, goal) }
}

// Whether a route gets from one cell to another, whatever is in its way.
pub spec fn heads_for(route: [Direction], x: Int, y: Int, goal: Cell) -> Bool {
  way = route.last() else return (x, y) == (goal.x, goal.y)
  heads_for(route[..route.size - 1], x + way.dx, y + way.dy, goal)
}

// Returns whether every step of a route may still be possible.
pub fn is_open(route: Route, chart: Chart, from: Cell) -> Bool {
  proved require chart.extent().has(from)
  claim every goal: Cell {
    if heads_for(route, from.x, from.y, goal) { result == leads(route, chart, from, goal) }
  }

  var cell = from
  for left, direction in reverse route {
    invariant chart.extent().has(cell)
    invariant every goal: Cell {
      heads_for(route, from.x, from.y, goal) == heads_for(route[..left], cell.x, cell.y, goal)
        and leads(route, chart, from, goal) == leads(route[..left], chart, cell, goal)
    }

    if not chart.may_walk(cell, direction) { return false }
    cell = neighbor(cell, direction)
  }

  true
}

// Returns a shortest route that may be possible, or none if the chart rules them all out.
pub fn shortest(chart: Chart, from: Cell, goal: Cell) -> Route? {
  proved require chart.extent().has(from), chart.extent().has(goal), from != goal
  claim if result is some(route) {
    leads(route, chart, from, goal) and takes_at_least(route.size, chart, from, goal)
  } else {
    is_cut_off(chart, from, goal)
  }

  // A second search goes back from the goal, so that an island is ruled out without covering all
  // the rest of the map. It gets one turn in eight, which adds little to a long search.
  var search = Search(chart, from, goal), cell = from
  var back = Search(chart, goal, from), back_cell = goal, turn = 0
  while cell != goal {
    // Each cell has been entered by a shortest way, and each step out of the others is dealt with.
    invariant search.is_at(cell, chart) and search.from == from and search.goal == goal
    invariant cell == goal or not search.has_entered(goal)
    invariant back.is_at(back_cell, chart) and back.from == goal and back.goal == from
    invariant back_cell == from or not back.has_entered(from)
    decreases search.unentered()

    search.add_steps_from(cell, chart)
    cell = search.enter_next(proof_only(chart)) else {
      proof finished_search_is_cut_off(search, chart)
      return none
    }

    turn = (turn + 1) % 8
    if turn != 0 or back_cell == from { continue }
    back.add_steps_from(back_cell, chart)
    back_cell = back.enter_next(proof_only(chart)) else {
      proof finished_search_is_cut_off(back, chart)
      return none
    }
  }

  proof no_route_is_shorter(search, chart)
  search.traced_back(proof_only(chart))
}

data Step { to: Cell, direction: Direction }

// This is A*. A step either nears the goal or makes the route two steps longer, so two stacks do
// the job of its priority queue.
type Search {
  from: Cell,
  goal: Cell,
  entered_by: Grid<Direction?>,
  direct: List<Step> = [],
  detours: List<Step> = [],
  lengths: ProofOnly<Lengths>,
}

fn Search.new(chart: Chart, from: Cell, goal: Cell) -> Search {
  proved require chart.extent().has(from), chart.extent().has(goal), from != goal
  claim result.is_at(from, chart)
    and result.from == from
    and result.goal == goal
    and not result.has_entered(goal)

  Search {
    from,
    goal,
    entered_by: Grid<Direction?>.filled(chart.extent(), none),
    lengths: proof_only(
      Lengths {
        to: SpecMap<Cell, Length>().with_entry(from, Length { steps: 0 }),
        best: gap(from, goal),
      }
    ),
  }
}

inline fn Search.add_steps_from(edit self, cell: Cell, chart: Chart) {
  proved require @is_at(cell, chart)
  claim identical(self, Search { ..old self, direct: @direct, detours: @detours })
  claim @is_sound(chart) and @covers_all(chart)

  for done, direction in worst_first(cell, @goal) {
    invariant identical(self, Search { ..old self, direct: @direct, detours: @detours })
    invariant @is_at(cell, chart)
    invariant every i in 0..done { @covers(cell, worst_first(cell, @goal)[i], chart) }

    @add_step(cell, direction, chart)
  }
}

inline fn Search.add_step(edit self, cell: Cell, direction: Direction, chart: Chart) {
  proved require @is_at(cell, chart)
  claim identical(self, Search { ..old self, direct: @direct, detours: @detours })
  claim @is_at(cell, chart) and @covers(cell, direction, chart)
  claim every way: Direction {
    if (old self).covers(cell, way, chart) { @covers(cell, way, chart) }
  }

  to = neighbor(cell, direction)
  if not chart.may_walk(cell, direction) or to == @from or @entered_by.at(to) is not none { return }
  step = Step { to, direction }
  if distance(to, @goal) < distance(cell, @goal) { @direct.push(step) } else { @detours.push(step) }
}

// Takes the most promising step into a cell that hasn't been entered, and returns that cell.
inline fn Search.enter_next(edit self, chart: ProofOnly<Chart>) -> Cell? {
  proved require @is_sound(chart), @covers_all(chart)
  claim @from == old @from and @goal == old @goal
  claim every cell: Cell {
    @has_entered(cell) == ((old self).has_entered(cell) or result == cell)
  }

  claim if result is some(cell) {
    @is_at(cell, chart) and 0 <= @unentered() < (old self).unentered()
  } else {
    @is_sound(chart) and @covers_all(chart) and @direct.is_empty() and @detours.is_empty()
  }

  loop {
    invariant @is_sound(chart) and @covers_all(chart)
    decreases @direct.size + @detours.size

    if @direct.is_empty() { @turn_to_detours(chart) }
    spec before = self
    step = try @direct.pop()
    if @entered_by.at(step.to) is not none {
      proof step_is_spare(self, before, step, chart)
      continue
    }

    prove before.is_step(step.to, step.direction, @lengths.best - 1 - gap(step.to, @goal), chart)
    enter(edit @entered_by, step)
    @lengths = proof_only(
      Lengths {
        ..@lengths,
        to: @lengths.to.with_entry(step.to, Length { steps: @lengths.best - gap(step.to, @goal) }),
      }
    )
    proof step_is_taken(self, before, step, chart)
    return step.to
  }
}

inline fn enter(edit entered_by: Grid<Direction?>, step: Step) {
  proved require entered_by.extent.has(step.to), entered_by.at(step.to) is none
  claim entered_by.items.count(way => way is none)
    < (old entered_by).items.count(way => way is none)

  entered_by.set(step.to, step.direction)
}

inline fn Search.turn_to_detours(edit self, chart: ProofOnly<Chart>) {
  proved require @is_sound(chart), @covers_all(chart), @direct.is_empty()
  claim @from == old @from and @goal == old @goal and identical(@entered_by, old @entered_by)
  claim @is_sound(chart) and @covers_all(chart) and @direct == old @detours and @detours.is_empty()

  swap(edit @direct, edit @detours)
  @lengths = proof_only(Lengths { ..@lengths, best: @lengths.best + 2 })
}

fn Search.traced_back(self, chart: ProofOnly<Chart>) -> Route {
  proved require @is_sound(chart), @has_entered(@goal)
  claim leads(result, chart, @from, @goal) and result.size == @length_to(@goal)

  var route = Route(), cell = @goal
  while @entered_by.at(cell) is some(direction) {
    invariant @has_entered(cell) and leads(route, chart, cell, @goal)
    invariant route.size + @length_to(cell) == @length_to(@goal)
    decreases @length_to(cell)

    route.push(direction)
    cell = neighbor(cell, opposite(direction))
  }

  route
}

fn distance(a: Cell, b: Cell) -> Int {
  proved require is_near_a_map(a), is_near_a_map(b)

  (a.x - b.x).abs() + (a.y - b.y).abs()
}

// The last direction is tried first, so a scout closes the longer of its two distances.
fn worst_first(from: Cell, goal: Cell) -> [Direction; 4] {
  proved require is_near_a_map(from), is_near_a_map(goal)

  if (goal.x - from.x).abs() >= (goal.y - from.y).abs() {
    [:north, :south, :west, :east]
  } else {
    [:west, :east, :north, :south]
  }
}

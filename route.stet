// Finds routes on a side's chart. A route that was found on the real terrain would give it away, by
// steering around a lake that nobody had seen.

part proofs/route

import ./chart { Chart }
import ./map/grid { Cell, Direction, Extent, is_near_a_map, neighbor, opposite }
import ./map/sparse_grid { SparseGrid }

// The steps on a chart that a route may take. The claims about routes are in terms of these, so
// it's those of `hoped` and `mapped` that tie them to the chart.
pub type Ways { chart: read Chart, must_be_mapped: Bool }

// Every step that the chart doesn't rule out.
pub fn hoped(chart: Chart) -> Ways {
  claim result.extent() == chart.extent() and every from: Cell {
    every way: Direction {
      if chart.extent().has(from) { result.allow(from, way) == chart.may_walk(from, way) }
    }
  }

  Ways { chart, must_be_mapped: false }
}

// Just the steps that the chart shows to be possible.
pub fn mapped(chart: Chart) -> Ways {
  claim result.extent() == chart.extent() and every from: Cell {
    every way: Direction {
      if chart.extent().has(from) { result.allow(from, way) == chart.shows_way(from, way) }
    }
  }

  Ways { chart, must_be_mapped: true }
}

pub fn Ways.extent(self) -> Extent { @chart.extent() }

pub inline fn Ways.allow(self, from: Cell, direction: Direction) -> Bool {
  proved require is_near_a_map(from)

  @chart.may_walk(from, direction) and (not @must_be_mapped or @chart.shows_way(from, direction))
}

// The steps that are left to take, with the next one last.
pub type Route = List<Direction>

// A route of any length, for proofs.
pub spec data AnyRoute { steps: List<Direction> }

// Whether a route gets from one cell to another, by steps that are allowed.
pub spec fn leads(route: [Direction], ways: Ways, from: Cell, goal: Cell) -> Bool {
  way = route.last() else return from == goal
  ways.extent().has(from)
    and ways.allow(from, way)
    and leads(route[..route.size - 1], ways, neighbor(from, way), goal)
}

// Whether no route of fewer than `steps` steps is allowed.
pub spec fn takes_at_least(steps: Int, ways: Ways, from: Cell, goal: Cell) -> Bool {
  opaque
  every route: AnyRoute {
    if leads(route.steps, ways, from, goal) { route.steps.size >= steps }
  }
}

pub spec fn is_cut_off(ways: Ways, from: Cell, goal: Cell) -> Bool {
  opaque
  every route: AnyRoute { not leads(route.steps, ways, from, goal) }
}

// Whether a route gets from one cell to another, whatever is in its way.
pub spec fn heads_for(route: [Direction], x: Int, y: Int, goal: Cell) -> Bool {
  way = route.last() else return (x, y) == (goal.x, goal.y)
  heads_for(route[..route.size - 1], x + way.dx, y + way.dy, goal)
}

// Returns whether every step of a route is still allowed.
pub fn is_open(route: Route, ways: Ways, from: Cell) -> Bool {
  proved require ways.extent().has(from)
  claim every goal: Cell {
    if heads_for(route, from.x, from.y, goal) { result == leads(route, ways, from, goal) }
  }

  var cell = from
  for left, direction in reverse route {
    invariant ways.extent().has(cell)
    invariant every goal: Cell {
      heads_for(route, from.x, from.y, goal) == heads_for(route[..left], cell.x, cell.y, goal)
        and leads(route, ways, from, goal) == leads(route[..left], ways, cell, goal)
    }

    if not ways.allow(cell, direction) { return false }
    cell = neighbor(cell, direction)
  }

  true
}

// Returns a shortest route of steps that are allowed, or none if there's no such route.
pub fn shortest(ways: Ways, from: Cell, goal: Cell) -> Route? {
  proved require ways.extent().has(from), ways.extent().has(goal), from != goal
  claim if result is some(route) {
    leads(route, ways, from, goal) and takes_at_least(route.size, ways, from, goal)
  } else {
    is_cut_off(ways, from, goal)
  }

  // A second search goes back from the goal, so that an island is ruled out without covering all
  // the rest of the map. It gets one turn in eight, which adds little to a long search.
  var search = Search(ways, from, goal), cell = from
  var back = Search(ways, goal, from), back_cell = goal, turn = 0
  while cell != goal {
    // Each cell has been entered by a shortest way, and each step out of the others is dealt with.
    invariant search.is_at(cell, ways) and search.from == from and search.goal == goal
    invariant cell == goal or not search.has_entered(goal)
    invariant back.is_at(back_cell, ways) and back.from == goal and back.goal == from
    invariant back_cell == from or not back.has_entered(from)
    decreases search.unentered()

    search.add_steps_from(cell, ways)
    cell = search.enter_next(proof_only(ways)) else {
      proof finished_search_is_cut_off(search, ways)
      return none
    }

    turn = (turn + 1) % 8
    if turn != 0 or back_cell == from { continue }
    back.add_steps_from(back_cell, ways)
    back_cell = back.enter_next(proof_only(ways)) else {
      proof finished_search_is_cut_off(back, ways)
      return none
    }
  }

  proof no_route_is_shorter(search, ways)
  search.traced_back(proof_only(ways))
}

data Step { to: Cell, direction: Direction }

// This is A*. A step either nears the goal or makes the route two steps longer, so two stacks do
// the job of its priority queue.
type Search {
  from: Cell,
  goal: Cell,
  entered_by: SparseGrid<Direction>,
  direct: List<Step> = [],
  detours: List<Step> = [],
  lengths: ProofOnly<Lengths>,
}

fn Search.new(ways: Ways, from: Cell, goal: Cell) -> Search {
  proved require ways.extent().has(from), ways.extent().has(goal), from != goal
  claim result.is_at(from, ways)
    and result.from == from
    and result.goal == goal
    and not result.has_entered(goal)

  Search {
    from,
    goal,
    entered_by: SparseGrid<Direction>.blank(ways.extent()),
    lengths: proof_only(
      Lengths {
        to: SpecMap<Cell, Length>().with_entry(from, Length { steps: 0 }),
        best: gap(from, goal),
      }
    ),
  }
}

inline fn Search.add_steps_from(edit self, cell: Cell, ways: Ways) {
  proved require @is_at(cell, ways)
  claim identical(self, Search { ..old self, direct: @direct, detours: @detours })
  claim @is_sound(ways) and @covers_all(ways)

  // The last step is tried first, so a scout closes the longer of its two distances. They're
  // written out since a step is much quicker to add when its direction is a constant.
  if (@goal.x - cell.x).abs() >= (@goal.y - cell.y).abs() {
    @add_step(cell, :north, ways)
    @add_step(cell, :south, ways)
    @add_step(cell, :west, ways)
    @add_step(cell, :east, ways)
  } else {
    @add_step(cell, :west, ways)
    @add_step(cell, :east, ways)
    @add_step(cell, :north, ways)
    @add_step(cell, :south, ways)
  }
}

inline fn Search.add_step(edit self, cell: Cell, direction: Direction, ways: Ways) {
  proved require @is_at(cell, ways)
  claim identical(self, Search { ..old self, direct: @direct, detours: @detours })
  claim @is_at(cell, ways) and @covers(cell, direction, ways)
  claim every way: Direction {
    if (old self).covers(cell, way, ways) { @covers(cell, way, ways) }
  }

  to = neighbor(cell, direction)
  if not ways.allow(cell, direction) or to == @from or @entered_by.at(to) is not none { return }
  step = Step { to, direction }
  if leads_toward(@goal, cell, direction) { @direct.push(step) } else { @detours.push(step) }
}

// Takes the most promising step into a cell that hasn't been entered, and returns that cell.
inline fn Search.enter_next(edit self, ways: ProofOnly<Ways>) -> Cell? {
  proved require @is_sound(ways), @covers_all(ways)
  claim @from == old @from and @goal == old @goal
  claim every cell: Cell {
    @has_entered(cell) == ((old self).has_entered(cell) or result == cell)
  }

  claim if result is some(cell) {
    @is_at(cell, ways) and 0 <= @unentered() < (old self).unentered()
  } else {
    @is_sound(ways) and @covers_all(ways) and @direct.is_empty() and @detours.is_empty()
  }

  loop {
    invariant @is_sound(ways) and @covers_all(ways)
    decreases @direct.size + @detours.size

    if @direct.is_empty() { @turn_to_detours(ways) }
    spec before = self
    step = try @direct.pop()
    if @entered_by.at(step.to) is not none {
      proof step_is_spare(self, before, step, ways)
      continue
    }

    prove before.is_step(step.to, step.direction, @lengths.best - 1 - gap(step.to, @goal), ways)
    @entered_by.set(step.to, step.direction)
    @lengths = proof_only(
      Lengths {
        ..@lengths,
        to: @lengths.to.with_entry(step.to, Length { steps: @lengths.best - gap(step.to, @goal) }),
      }
    )
    proof step_is_taken(self, before, step, ways)
    return step.to
  }
}

inline fn Search.turn_to_detours(edit self, ways: ProofOnly<Ways>) {
  proved require @is_sound(ways), @covers_all(ways), @direct.is_empty()
  claim @from == old @from and @goal == old @goal and identical(@entered_by, old @entered_by)
  claim @is_sound(ways) and @covers_all(ways) and @direct == old @detours and @detours.is_empty()

  swap(edit @direct, edit @detours)
  @lengths = proof_only(Lengths { ..@lengths, best: @lengths.best + 2 })
}

fn Search.traced_back(self, ways: ProofOnly<Ways>) -> Route {
  proved require @is_sound(ways), @has_entered(@goal)
  claim leads(result, ways, @from, @goal) and result.size == @length_to(@goal)

  var route = Route(), cell = @goal
  while @entered_by.at(cell) is some(direction) {
    invariant @has_entered(cell) and leads(route, ways, cell, @goal)
    invariant route.size + @length_to(cell) == @length_to(@goal)
    decreases @length_to(cell)

    route.push(direction)
    cell = neighbor(cell, opposite(direction))
  }

  route
}

inline fn leads_toward(goal: Cell, from: Cell, direction: Direction) -> Bool {
  match direction {
    :north => goal.y < from.y
    :east => goal.x > from.x
    :south => goal.y > from.y
    :west => goal.x < from.x
  }
}

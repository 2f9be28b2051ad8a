// Why the search finds a shortest route, and gives up only if there's none.

part of route

// `to` has the length of the way found to each cell that has been entered. No step that's waiting
// costs less than `best`.
spec data Lengths { to: SpecMap<Cell, u32>, best: Int }

spec fn gap(a: Cell, b: Cell) -> Int { max(a.x - b.x, b.x - a.x) + max(a.y - b.y, b.y - a.y) }

spec fn Search.has_entered(self, cell: Cell) -> Bool {
  @entered_by.extent.has(cell) and (cell == @from or @entered_by.at(cell) is not none)
}

spec fn Search.length_to(self, cell: Cell) -> u32 { @lengths.to.get(cell) else 0 }

// Entering a cell adds four steps at most.
spec fn Search.work_left(self) -> Int {
  4 * (@entered_by.extent.area() - @lengths.to.size()) + @direct.size + @detours.size
}

// Whether a step is an open one, from an entered cell that's `length` steps from the start.
spec fn Search.is_step(self, to: Cell, way: Direction, length: Int, ways: Ways) -> Bool {
  ways.extent().has(to)
    and to != @from
    and @has_entered(neighbor(to, opposite(way)))
    and ways.allow(neighbor(to, opposite(way)), way)
    and @length_to(neighbor(to, opposite(way))) == length
}

// Whether each entered cell was entered by a shortest way, and each waiting step is in its stack.
spec fn Search.is_sound(self, ways: Ways) -> Bool {
  @entered_by.extent == ways.extent()
    and ways.extent().has(@from)
    and ways.extent().has(@goal)
    and @entered_by.at(@from) is none
    and @length_to(@from) == 0
    and (every cell: Cell { @lengths.to.has(cell) == @has_entered(cell) })
    and every cell: Cell {
      if @has_entered(cell) {
        @length_to(cell) < @lengths.to.size()
          and takes_at_least(@length_to(cell), ways, cell, @from)
          and if @entered_by.at(cell) is some(way) {
            @is_step(cell, way, Int(@length_to(cell)) - 1, ways)
          }
      }
    }
    and every step in @direct {
      @is_step(step.to, step.direction, step.walked, ways)
        and step.walked + 1 + gap(step.to, @goal) == @lengths.best
    }
    and every step in @detours {
      @is_step(step.to, step.direction, step.walked, ways)
        and step.walked + 1 + gap(step.to, @goal) >= @lengths.best
    }
}

// Whether a step from an entered cell is ruled out, leads to another, or is waiting.
spec fn Search.covers(self, cell: Cell, way: Direction, ways: Ways) -> Bool {
  if @has_entered(cell) and ways.allow(cell, way) {
    step = Step { to: neighbor(cell, way), direction: way, walked: @length_to(cell) }
    @has_entered(step.to) or @direct.has(step) or @detours.has(step)
  }
}

spec fn Search.covers_all(self, ways: Ways) -> Bool {
  every cell: Cell {
    every way: Direction { @covers(cell, way, ways) }
  }
}

spec fn Search.is_valid(self, ways: Ways) -> Bool { @is_sound(ways) and @covers_all(ways) }

spec fn is_kept(kept: Search?, ways: Ways) -> Bool {
  if kept is some(search) { search.is_valid(ways) }
}

// Whether a search has just entered a cell, and has dealt with the steps from all the others.
spec fn Search.is_at(self, latest: Cell, walked: u32, ways: Ways) -> Bool {
  @is_sound(ways)
    and @has_entered(latest)
    and @length_to(latest) == walked
    and walked + gap(latest, @goal) == @lengths.best
    and every cell: Cell {
      every way: Direction { cell == latest or @covers(cell, way, ways) }
    }
}

// A step is open both ways or neither, so no route leaves a finished search, or gets into it.
proof fn finished_search_is_cut_off(search: Search, ways: Ways) {
  require search.is_sound(ways), search.covers_all(ways), not search.has_entered(search.goal)
  require search.direct.is_empty(), search.detours.is_empty()
  claim is_cut_off(ways, search.from, search.goal) and is_cut_off(ways, search.goal, search.from)

  prove every route: AnyRoute { not leads(route.steps, ways, search.from, search.goal) } by {
    route_keeps_to_one_side(search, ways, route.steps, search.from, search.goal)
  }

  prove every route: AnyRoute { not leads(route.steps, ways, search.goal, search.from) } by {
    route_keeps_to_one_side(search, ways, route.steps, search.goal, search.from)
  }
}

proof fn route_keeps_to_one_side(
  search: Search,
  ways: Ways,
  route: [Direction],
  cell: Cell,
  end: Cell,
) {
  require search.covers_all(ways), search.direct.is_empty(), search.detours.is_empty()
  require leads(route, ways, cell, end)
  claim search.has_entered(cell) == search.has_entered(end)

  if route.last() is some(way) {
    route_keeps_to_one_side(search, ways, route[..route.size - 1], neighbor(cell, way), end)

    // If either end of this step had been entered, the search would have crossed it.
    prove search.covers(cell, way, ways)
    prove search.covers(neighbor(cell, way), opposite(way), ways)
  }
}

pub proof fn open_route_heads_for_goal(route: [Direction], ways: Ways, from: Cell, goal: Cell) {
  require leads(route, ways, from, goal)
  claim heads_for(route, from.x, from.y, goal)

  if route.last() is some(way) {
    open_route_heads_for_goal(route[..route.size - 1], ways, neighbor(from, way), goal)
  }
}

// What's left of a shortest route is a shortest route.
pub proof fn rest_is_shortest(steps: Int, ways: Ways, from: Cell, way: Direction, goal: Cell) {
  require takes_at_least(steps, ways, from, goal), ways.extent().has(from), ways.allow(from, way)
  claim takes_at_least(steps - 1, ways, neighbor(from, way), goal)

  prove every route: AnyRoute {
    if leads(route.steps, ways, neighbor(from, way), goal) { route.steps.size >= steps - 1 }
  } by {
    prove leads(route.steps + [way], ways, from, goal)
  }
}

// A chart never loses an obstacle, so no route gets shorter.
pub proof fn no_short_cut_appears(
  steps: Int,
  chart: Chart,
  earlier: Chart,
  from: Cell,
  goal: Cell,
) {
  require chart.keeps(earlier), takes_at_least(steps, hoped(earlier), from, goal)
  claim takes_at_least(steps, hoped(chart), from, goal)

  prove every route: AnyRoute {
    if leads(route.steps, hoped(chart), from, goal) {
      leads(route.steps, hoped(earlier), from, goal)
    }
  } by {
    route_was_open(route.steps, chart, earlier, from, goal)
  }
}

proof fn route_was_open(route: [Direction], chart: Chart, earlier: Chart, from: Cell, goal: Cell) {
  require chart.keeps(earlier), leads(route, hoped(chart), from, goal)
  claim leads(route, hoped(earlier), from, goal)

  if route.last() is some(way) {
    route_was_open(route[..route.size - 1], chart, earlier, neighbor(from, way), goal)
  }
}

pub proof fn no_steps_are_left(steps: Int, ways: Ways, goal: Cell) {
  require takes_at_least(steps, ways, goal, goal)
  claim steps <= 0
}

pub proof fn unmapped_goal_is_cut_off(chart: Chart, from: Cell, goal: Cell) {
  require chart.tile(goal) is none, from != goal
  claim is_cut_off(mapped(chart), from, goal)

  prove every route: AnyRoute { not leads(route.steps, mapped(chart), from, goal) } by {
    if leads(route.steps, mapped(chart), from, goal) {
      mapped_route_ends_on_map(route.steps, chart, from, goal)
    }
  }
}

proof fn mapped_route_ends_on_map(route: [Direction], chart: Chart, from: Cell, goal: Cell) {
  require leads(route, mapped(chart), from, goal)
  claim from == goal or chart.tile(goal) is not none

  if route.last() is some(way) {
    mapped_route_ends_on_map(route[..route.size - 1], chart, neighbor(from, way), goal)
  }
}

// A chart never loses any ground, so a mapped route is one for good.
pub proof fn mapped_route_stays_open(
  route: [Direction],
  chart: Chart,
  earlier: Chart,
  from: Cell,
  goal: Cell,
) {
  require chart.keeps(earlier), leads(route, mapped(earlier), from, goal)
  claim leads(route, mapped(chart), from, goal)

  if route.last() is some(way) {
    mapped_route_stays_open(route[..route.size - 1], chart, earlier, neighbor(from, way), goal)
  }
}

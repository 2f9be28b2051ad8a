// Why the search finds a shortest route, and gives up only if there's none.

part of route

// `to` has the length of the way found to each cell that has been entered. No step that's waiting
// costs less than `best`.
spec data Lengths { to: SpecMap<Cell, u32>, best: Int }

spec fn gap(a: Cell, b: Cell) -> Int { max(a.x - b.x, b.x - a.x) + max(a.y - b.y, b.y - a.y) }

spec fn Step.cost_to(self, goal: Cell) -> Int { @walked + 1 + gap(@to, goal) }

spec fn Search.has_entered(self, cell: Cell) -> Bool {
  @entered_by.extent.has(cell) and (cell == @from or @entered_by.at(cell) is not none)
}

spec fn Search.length_to(self, cell: Cell) -> u32 { @lengths.to.get(cell) else 0 }

// Entering a cell adds four steps at most.
spec fn Search.work_left(self) -> Int {
  4 * (@entered_by.extent.area() - @lengths.to.size()) + @direct.size + @detours.size
}

// Whether a step is an open one, from an entered cell that's `length` steps from the start.
spec fn Search.is_step(self, to: Cell, way: Direction, length: Int, ways: Ways) -> Bool {
  ways.extent().has(to)
    and to != @from
    and @has_entered(neighbor(to, opposite(way)))
    and ways.allow(neighbor(to, opposite(way)), way)
    and @length_to(neighbor(to, opposite(way))) == length
}

// Whether each entered cell was entered by a shortest way, and each waiting step is in its stack.
spec fn Search.is_sound(self, ways: Ways) -> Bool {
  @entered_by.extent == ways.extent()
    and ways.extent().has(@from)
    and ways.extent().has(@goal)
    and @entered_by.at(@from) is none
    and @length_to(@from) == 0
    and (every cell: Cell { @lengths.to.has(cell) == @has_entered(cell) })
    and every cell: Cell {
      if @has_entered(cell) {
        @length_to(cell) < @lengths.to.size()
          and takes_at_least(@length_to(cell), ways, cell, @from)
          and if @entered_by.at(cell) is some(way) {
            @is_step(cell, way, Int(@length_to(cell)) - 1, ways)
          }
      }
    }
    and every step in @direct {
      @is_step(step.to, step.direction, step.walked, ways) and step.cost_to(@goal) == @lengths.best
    }
    and every step in @detours {
      @is_step(step.to, step.direction, step.walked, ways) and step.cost_to(@goal) >= @lengths.best
    }
}

// Whether a step from an entered cell is ruled out, leads to another, or is waiting.
spec fn Search.covers(self, cell: Cell, way: Direction, ways: Ways) -> Bool {
  if @has_entered(cell) and ways.allow(cell, way) {
    step = Step { to: neighbor(cell, way), direction: way, walked: @length_to(cell) }
    @has_entered(step.to) or @direct.has(step) or @detours.has(step)
  }
}

spec fn Search.covers_all(self, ways: Ways) -> Bool {
  every cell: Cell {
    every way: Direction { @covers(cell, way, ways) }
  }
}

spec fn Search.is_valid(self, ways: Ways) -> Bool { @is_sound(ways) and @covers_all(ways) }

spec fn is_kept(kept: Search?, ways: Ways) -> Bool {
  if kept is some(search) { search.is_valid(ways) }
}

// Whether a search has just entered a cell, and has dealt with the steps from all the others.
spec fn Search.is_at(self, latest: Cell, walked: u32, ways: Ways) -> Bool {
  @is_sound(ways)
    and @has_entered(latest)
    and @length_to(latest) == walked
    and walked + gap(latest, @goal) == @lengths.best
    and every cell: Cell {
      every way: Direction { cell == latest or @covers(cell, way, ways) }
    }
}

spec fn Search.has_same_cells(self, other: Search) -> Bool {
  @from == other.from
    and identical(@entered_by, other.entered_by)
    and identical(@lengths.to, other.lengths.to)
}

// So a search ends, and the length of each way fits in a u32.
proof fn entered_cells_fit(search: Search, ways: Ways) {
  require search.is_sound(ways)
  claim search.lengths.to.size() <= ways.extent().area() <= 65_535 * 65_535

  cells_fit(search.lengths.to.keys(), ways.extent())
}

proof fn cells_fit(cells: [Cell], extent: Extent) {
  require cells.all_distinct(cell => cell), every cell in cells { extent.has(cell) }
  claim cells.size <= extent.area()

  pigeonhole_in_range(cells, cell => cell.y * extent.width + cell.x, 0, extent.area())
}

proof fn steps_are_regrouped(search: Search, before: Search, ways: Ways) {
  require before.is_valid(ways), before.direct.is_empty()
  require search.has_same_cells(before), search.goal == before.goal
  require every step: Step {
    (search.direct.has(step) or search.detours.has(step))
      == (before.detours.has(step) and not before.has_entered(step.to))
  }

  require every step in search.direct { step.cost_to(search.goal) == search.lengths.best }

  require every step in search.detours { step.cost_to(search.goal) > search.lengths.best }

  claim search.is_valid(ways)
}

proof fn step_is_spare(search: Search, before: Search, step: Step, ways: Ways) {
  require before.is_valid(ways), before.has_entered(step.to)
  require identical(before, Search { ..search, direct: before.direct }),
    before.direct == search.direct + [step]
  claim search.is_valid(ways)
}

proof fn step_is_taken(search: Search, before: Search, step: Step, walked: u32, ways: Ways) {
  require before.is_valid(ways), not before.has_entered(step.to), walked == step.walked + 1
  require search.from == before.from,
    search.goal == before.goal,
    search.lengths.best == before.lengths.best
  require before.direct == search.direct + [step], search.detours == before.detours
  require search.entered_by.extent == before.entered_by.extent
  require every cell: Cell {
    if ways.extent().has(cell) {
      search.entered_by.at(cell)
        == if cell == step.to { some(step.direction) } else { before.entered_by.at(cell) }
    }
  }

  require identical(search.lengths.to, before.lengths.to.with_entry(step.to, walked))
  claim search.is_at(step.to, walked, ways)
  claim search.lengths.to.size() == before.lengths.to.size() + 1

  prove before.is_step(step.to, step.direction, step.walked, ways)
  prove walked + gap(step.to, before.goal) == before.lengths.best

  no_route_is_shorter(before, step.to, ways)
  prove every cell: Cell {
    search.has_entered(cell) == (cell == step.to or before.has_entered(cell))
      and search.length_to(cell) == if cell == step.to { walked } else { before.length_to(cell) }
  }

  prove search.is_sound(ways)
  prove every cell: Cell {
    every way: Direction { cell == step.to or search.covers(cell, way, ways) }
  } by {
    prove before.covers(cell, way, ways)
  }
}

// No route from a cell to where the search began has fewer steps than this.
spec fn Search.least_length(self, cell: Cell) -> Int {
  if @has_entered(cell) { @length_to(cell) } else { @lengths.best - gap(cell, @goal) }
}

proof fn no_route_is_shorter(search: Search, cell: Cell, ways: Ways) {
  require search.is_valid(ways)
  claim takes_at_least(search.least_length(cell), ways, cell, search.from)

  prove every route: AnyRoute {
    if leads(route.steps, ways, cell, search.from) { route.steps.size >= search.least_length(cell) }
  } by {
    route_is_no_shorter(search, ways, route.steps, cell)
  }
}

proof fn route_is_no_shorter(search: Search, ways: Ways, route: [Direction], cell: Cell) {
  require search.is_valid(ways), leads(route, ways, cell, search.from)
  claim route.size >= search.least_length(cell)

  if not search.has_entered(cell) and route.last() is some(way) {
    route_is_no_shorter(search, ways, route[..route.size - 1], neighbor(cell, way))

    // If the next cell has been entered, the step from there to this one is waiting.
    prove search.covers(neighbor(cell, way), opposite(way), ways)
    prove search.least_length(cell) <= search.least_length(neighbor(cell, way)) + 1
  }
}

proof fn way_back_is_no_shorter(steps: Int, ways: Ways, from: Cell, goal: Cell) {
  require takes_at_least(steps, ways, from, goal)
  claim takes_at_least(steps, ways, goal, from)

  prove every route: AnyRoute {
    if leads(route.steps, ways, goal, from) { route.steps.size >= steps }
  } by {
    halves_are_no_shorter(steps, ways, route.steps, [], goal, from, goal)
  }
}

// One half leads from a cell to `from`, and the other to `goal`.
proof fn halves_are_no_shorter(
  steps: Int,
  ways: Ways,
  half: [Direction],
  other: [Direction],
  cell: Cell,
  from: Cell,
  goal: Cell,
) {
  require takes_at_least(steps, ways, from, goal)
  require leads(half, ways, cell, from), leads(other, ways, cell, goal)
  claim half.size + other.size >= steps
  decreases half.size

  if half.last() is some(way) {
    (rest, longer) = (half[..half.size - 1], other + [opposite(way)])
    halves_are_no_shorter(steps, ways, rest, longer, neighbor(cell, way), from, goal)
  }
}

// A step is open both ways or neither, so no route leaves a finished search, or gets into it.
proof fn finished_search_is_cut_off(search: Search, ways: Ways) {
  require search.is_sound(ways), search.covers_all(ways), not search.has_entered(search.goal)
  require search.direct.is_empty(), search.detours.is_empty()
  claim is_cut_off(ways, search.from, search.goal) and is_cut_off(ways, search.goal, search.from)

  prove every route: AnyRoute { not leads(route.steps, ways, search.from, search.goal) } by {
    route_keeps_to_one_side(search, ways, route.steps, search.from, search.goal)
  }

  prove every route: AnyRoute { not leads(route.steps, ways, search.goal, search.from) } by {
    route_keeps_to_one_side(search, ways, route.steps, search.goal, search.from)
  }
}

proof fn route_keeps_to_one_side(
  search: Search,
  ways: Ways,
  route: [Direction],
  cell: Cell,
  end: Cell,
) {
  require search.covers_all(ways), search.direct.is_empty(), search.detours.is_empty()
  require leads(route, ways, cell, end)
  claim search.has_entered(cell) == search.has_entered(end)

  if route.last() is some(way) {
    route_keeps_to_one_side(search, ways, route[..route.size - 1], neighbor(cell, way), end)

    // If either end of this step had been entered, the search would have crossed it.
    prove search.covers(cell, way, ways)
    prove search.covers(neighbor(cell, way), opposite(way), ways)
  }
}

pub proof fn open_route_heads_for_goal(route: [Direction], ways: Ways, from: Cell, goal: Cell) {
  require leads(route, ways, from, goal)
  claim heads_for(route, from.x, from.y, goal)

  if route.last() is some(way) {
    open_route_heads_for_goal(route[..route.size - 1], ways, neighbor(from, way), goal)
  }
}

// What's left of a shortest route is a shortest route.
pub proof fn rest_is_shortest(steps: Int, ways: Ways, from: Cell, way: Direction, goal: Cell) {
  require takes_at_least(steps, ways, from, goal), ways.extent().has(from), ways.allow(from, way)
  claim takes_at_least(steps - 1, ways, neighbor(from, way), goal)

  prove every route: AnyRoute {
    if leads(route.steps, ways, neighbor(from, way), goal) { route.steps.size >= steps - 1 }
  } by {
    prove leads(route.steps + [way], ways, from, goal)
  }
}

// A chart never loses an obstacle, so no route gets shorter.
pub proof fn no_short_cut_appears(
  steps: Int,
  chart: Chart,
  earlier: Chart,
  from: Cell,
  goal: Cell,
) {
  require chart.keeps(earlier), takes_at_least(steps, hoped(earlier), from, goal)
  claim takes_at_least(steps, hoped(chart), from, goal)

  prove every route: AnyRoute {
    if leads(route.steps, hoped(chart), from, goal) {
      leads(route.steps, hoped(earlier), from, goal)
    }
  } by {
    route_was_open(route.steps, chart, earlier, from, goal)
  }
}

proof fn route_was_open(route: [Direction], chart: Chart, earlier: Chart, from: Cell, goal: Cell) {
  require chart.keeps(earlier), leads(route, hoped(chart), from, goal)
  claim leads(route, hoped(earlier), from, goal)

  if route.last() is some(way) {
    route_was_open(route[..route.size - 1], chart, earlier, neighbor(from, way), goal)
  }
}

pub proof fn no_steps_are_left(steps: Int, ways: Ways, goal: Cell) {
  require takes_at_least(steps, ways, goal, goal)
  claim steps <= 0
}

pub proof fn unmapped_goal_is_cut_off(chart: Chart, from: Cell, goal: Cell) {
  require chart.tile(goal) is none, from != goal
  claim is_cut_off(mapped(chart), from, goal)

  prove every route: AnyRoute { not leads(route.steps, mapped(chart), from, goal) } by {
    if leads(route.steps, mapped(chart), from, goal) {
      mapped_route_ends_on_map(route.steps, chart, from, goal)
    }
  }
}

proof fn mapped_route_ends_on_map(route: [Direction], chart: Chart, from: Cell, goal: Cell) {
  require leads(route, mapped(chart), from, goal)
  claim from == goal or chart.tile(goal) is not none

  if route.last() is some(way) {
    mapped_route_ends_on_map(route[..route.size - 1], chart, neighbor(from, way), goal)
  }
}

// A chart never loses any ground, so a mapped route is one for good.
pub proof fn mapped_route_stays_open(
  route: [Direction],
  chart: Chart,
  earlier: Chart,
  from: Cell,
  goal: Cell,
) {
  require chart.keeps(earlier), leads(route, mapped(earlier), from, goal)
  claim leads(route, mapped(chart), from, goal)

  if route.last() is some(way) {
    mapped_route_stays_open(route[..route.size - 1], chart, earlier, neighbor(from, way), goal)
  }
}

// Why the search finds a shortest route, and gives up only if there's none.

part of route

// `to` has the length of the way found to each cell that has been entered. No route to the goal is
// shorter than `best`.
spec data Lengths { to: SpecMap<Cell, Length>, best: Int }
spec data Length { steps: Int }

spec fn gap(a: Cell, b: Cell) -> Int { max(a.x - b.x, b.x - a.x) + max(a.y - b.y, b.y - a.y) }

spec fn Search.has_entered(self, cell: Cell) -> Bool {
  @entered_by.extent.has(cell) and (cell == @from or @entered_by.at(cell) is not none)
}

spec fn Search.unentered(self) -> Int { @entered_by.extent.area() - @lengths.to.size() }

spec fn Search.length_to(self, cell: Cell) -> Int { @lengths.to.get(cell)?.steps else 0 }

// The length of a route through a cell, if nothing is in the way after that.
spec fn Search.length_through(self, cell: Cell) -> Int { @length_to(cell) + gap(cell, @goal) }

// Whether a step is an open one, from an entered cell that's `length` steps from the start.
spec fn Search.is_step(self, to: Cell, way: Direction, length: Int, ways: Ways) -> Bool {
  ways.extent().has(to)
    and to != @from
    and @has_entered(neighbor(to, opposite(way)))
    and ways.allow(neighbor(to, opposite(way)), way)
    and @length_to(neighbor(to, opposite(way))) == length
}

// Whether each entered cell and each waiting step has the length that it should.
spec fn Search.is_sound(self, ways: Ways) -> Bool {
  @entered_by.extent == ways.extent()
    and ways.extent().has(@from)
    and ways.extent().has(@goal)
    and @entered_by.at(@from) is none
    and @length_to(@from) == 0
    and every cell: Cell {
      if @has_entered(cell) {
        0 <= @length_to(cell)
          and @length_through(cell) <= @lengths.best
          and if @entered_by.at(cell) is some(way) {
            @is_step(cell, way, @length_to(cell) - 1, ways)
          }
      }
    }
    and every step in @direct {
      @is_step(step.to, step.direction, @lengths.best - 1 - gap(step.to, @goal), ways)
    }
    and every step in @detours {
      @is_step(step.to, step.direction, @lengths.best + 1 - gap(step.to, @goal), ways)
    }
}

// Whether a step from an entered cell is ruled out, is no short cut, or is waiting.
spec fn Search.covers(self, cell: Cell, way: Direction, ways: Ways) -> Bool {
  if @has_entered(cell) and ways.allow(cell, way) {
    to = neighbor(cell, way)
    if @has_entered(to) {
      @length_to(to) <= @length_to(cell) + 1
    } else {
      @direct.has(Step { to, direction: way }) or @detours.has(Step { to, direction: way })
    }
  }
}

spec fn Search.covers_all(self, ways: Ways) -> Bool {
  every cell: Cell {
    every way: Direction { @covers(cell, way, ways) }
  }
}

// Whether a search has just entered a cell, and has dealt with the steps from all the others.
spec fn Search.is_at(self, latest: Cell, ways: Ways) -> Bool {
  @is_sound(ways)
    and @has_entered(latest)
    and @length_through(latest) == @lengths.best
    and every cell: Cell {
      every way: Direction { cell == latest or @covers(cell, way, ways) }
    }
}

proof fn step_is_spare(search: Search, before: Search, step: Step, ways: Ways) {
  require before.is_sound(ways), before.covers_all(ways), before.has_entered(step.to)
  require identical(before, Search { ..search, direct: before.direct }),
    before.direct == search.direct + [step]
  claim search.is_sound(ways) and search.covers_all(ways)
}

proof fn step_is_taken(search: Search, before: Search, step: Step, ways: Ways) {
  require before.is_sound(ways), before.covers_all(ways), not before.has_entered(step.to)
  require search.from == before.from,
    search.goal == before.goal,
    search.lengths.best == before.lengths.best
  require before.direct == search.direct + [step], search.detours == before.detours
  require search.entered_by.extent == before.entered_by.extent
  require every cell: Cell {
    if ways.extent().has(cell) {
      search.entered_by.at(cell)
        == if cell == step.to { some(step.direction) } else { before.entered_by.at(cell) }
    }
  }

  require every cell: Cell {
    search.length_to(cell)
      == if cell == step.to {
        before.lengths.best - gap(cell, before.goal)
      } else {
        before.length_to(cell)
      }
  }

  claim search.is_at(step.to, ways)

  prove before.is_step(
    step.to,
    step.direction,
    before.lengths.best - 1 - gap(step.to, before.goal),
    ways,
  )
  prove every cell: Cell {
    search.has_entered(cell) == (cell == step.to or before.has_entered(cell))
  }

  prove search.is_sound(ways)
  prove every cell: Cell {
    every way: Direction { cell == step.to or search.covers(cell, way, ways) }
  } by {
    prove before.covers(cell, way, ways)
  }
}

// No route gets to a cell in fewer steps than this.
spec fn Search.least_length(self, cell: Cell) -> Int {
  if @has_entered(cell) { @length_to(cell) } else { @lengths.best - gap(cell, @goal) }
}

proof fn no_route_is_shorter(search: Search, ways: Ways) {
  require search.is_at(search.goal, ways)
  claim takes_at_least(search.length_to(search.goal), ways, search.from, search.goal)

  prove every route: AnyRoute {
    if leads(route.steps, ways, search.from, search.goal) {
      route.steps.size >= search.length_to(search.goal)
    }
  } by {
    route_is_no_shorter(search, ways, route.steps, search.from)
  }
}

proof fn route_is_no_shorter(search: Search, ways: Ways, route: [Direction], cell: Cell) {
  require search.is_at(search.goal, ways), leads(route, ways, cell, search.goal)
  claim search.least_length(cell) + route.size >= search.length_to(search.goal)

  if route.last() is some(way) {
    route_is_no_shorter(search, ways, route[..route.size - 1], neighbor(cell, way))
    prove cell == search.goal or search.covers(cell, way, ways)
    prove search.least_length(neighbor(cell, way)) <= search.least_length(cell) + 1
  }
}

// A step is open both ways or neither, so no route leaves a finished search, or gets into it.
proof fn finished_search_is_cut_off(search: Search, ways: Ways) {
  require search.is_sound(ways), search.covers_all(ways), not search.has_entered(search.goal)
  require search.direct.is_empty(), search.detours.is_empty()
  claim is_cut_off(ways, search.from, search.goal) and is_cut_off(ways, search.goal, search.from)

  prove every route: AnyRoute { not leads(route.steps, ways, search.from, search.goal) } by {
    route_keeps_to_one_side(search, ways, route.steps, search.from, search.goal)
  }

  prove every route: AnyRoute { not leads(route.steps, ways, search.goal, search.from) } by {
    route_keeps_to_one_side(search, ways, route.steps, search.goal, search.from)
  }
}

proof fn route_keeps_to_one_side(
  search: Search,
  ways: Ways,
  route: [Direction],
  cell: Cell,
  end: Cell,
) {
  require search.covers_all(ways), search.direct.is_empty(), search.detours.is_empty()
  require leads(route, ways, cell, end)
  claim search.has_entered(cell) == search.has_entered(end)

  if route.last() is some(way) {
    route_keeps_to_one_side(search, ways, route[..route.size - 1], neighbor(cell, way), end)

    // If either end of this step had been entered, the search would have crossed it.
    prove search.covers(cell, way, ways)
    prove search.covers(neighbor(cell, way), opposite(way), ways)
  }
}

pub proof fn open_route_heads_for_goal(route: [Direction], ways: Ways, from: Cell, goal: Cell) {
  require leads(route, ways, from, goal)
  claim heads_for(route, from.x, from.y, goal)

  if route.last() is some(way) {
    open_route_heads_for_goal(route[..route.size - 1], ways, neighbor(from, way), goal)
  }
}

// What's left of a shortest route is a shortest route.
pub proof fn rest_is_shortest(steps: Int, ways: Ways, from: Cell, way: Direction, goal: Cell) {
  require takes_at_least(steps, ways, from, goal), ways.extent().has(from), ways.allow(from, way)
  claim takes_at_least(steps - 1, ways, neighbor(from, way), goal)

  prove every route: AnyRoute {
    if leads(route.steps, ways, neighbor(from, way), goal) { route.steps.size >= steps - 1 }
  } by {
    prove leads(route.steps + [way], ways, from, goal)
  }
}

// A chart never loses an obstacle, so no route gets shorter.
pub proof fn no_short_cut_appears(
  steps: Int,
  chart: Chart,
  earlier: Chart,
  from: Cell,
  goal: Cell,
) {
  require chart.keeps(earlier), takes_at_least(steps, hoped(earlier), from, goal)
  claim takes_at_least(steps, hoped(chart), from, goal)

  prove every route: AnyRoute {
    if leads(route.steps, hoped(chart), from, goal) {
      leads(route.steps, hoped(earlier), from, goal)
    }
  } by {
    route_was_open(route.steps, chart, earlier, from, goal)
  }
}

proof fn route_was_open(route: [Direction], chart: Chart, earlier: Chart, from: Cell, goal: Cell) {
  require chart.keeps(earlier), leads(route, hoped(chart), from, goal)
  claim leads(route, hoped(earlier), from, goal)

  if route.last() is some(way) {
    route_was_open(route[..route.size - 1], chart, earlier, neighbor(from, way), goal)
  }
}

pub proof fn no_steps_are_left(steps: Int, ways: Ways, goal: Cell) {
  require takes_at_least(steps, ways, goal, goal)
  claim steps <= 0
}

pub proof fn unmapped_goal_is_cut_off(chart: Chart, from: Cell, goal: Cell) {
  require chart.tile(goal) is none, from != goal
  claim is_cut_off(mapped(chart), from, goal)

  prove every route: AnyRoute { not leads(route.steps, mapped(chart), from, goal) } by {
    if leads(route.steps, mapped(chart), from, goal) {
      mapped_route_ends_on_map(route.steps, chart, from, goal)
    }
  }
}

proof fn mapped_route_ends_on_map(route: [Direction], chart: Chart, from: Cell, goal: Cell) {
  require leads(route, mapped(chart), from, goal)
  claim from == goal or chart.tile(goal) is not none

  if route.last() is some(way) {
    mapped_route_ends_on_map(route[..route.size - 1], chart, neighbor(from, way), goal)
  }
}

// A chart never loses any ground, so a mapped route is one for good.
pub proof fn mapped_route_stays_open(
  route: [Direction],
  chart: Chart,
  earlier: Chart,
  from: Cell,
  goal: Cell,
) {
  require chart.keeps(earlier), leads(route, mapped(earlier), from, goal)
  claim leads(route, mapped(chart), from, goal)

  if route.last() is some(way) {
    mapped_route_stays_open(route[..route.size - 1], chart, earlier, neighbor(from, way), goal)
  }
}

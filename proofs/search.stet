// Why a search finds a shortest route, and gives up only if there's none.

part of search

// So a search ends, and the length of each way fits in a u32.
proof fn entered_cells_fit(search: Search, ways: Ways) {
  require search.is_sound(ways)
  claim search.lengths.to.size() <= ways.extent().area() <= 65_535 * 65_535

  cells_fit(search.lengths.to.keys(), ways.extent())
}

proof fn cells_fit(cells: [Cell], extent: Extent) {
  require cells.all_distinct(cell => cell), every cell in cells { extent.has(cell) }
  claim cells.size <= extent.area()

  pigeonhole_in_range(cells, cell => cell.y * extent.width + cell.x, 0, extent.area())
}

proof fn steps_are_regrouped(search: Search, before: Search, ways: Ways) {
  require before.is_valid(ways), before.direct.is_empty()
  require search.has_same_cells(before), search.target == before.target
  require every step: Step {
    (search.direct.has(step) or search.detours.has(step))
      == (before.detours.has(step) and not before.has_entered(step.to))
  }

  require every step in search.direct { step.cost_to(search.target) == search.lengths.best }

  require every step in search.detours { step.cost_to(search.target) > search.lengths.best }

  claim search.is_valid(ways)
}

proof fn step_is_spare(search: Search, before: Search, step: Step, ways: Ways) {
  require before.is_valid(ways), before.has_entered(step.to)
  require identical(before, Search { ..search, direct: before.direct }),
    before.direct == search.direct + [step]
  claim search.is_valid(ways)
}

proof fn step_is_taken(search: Search, before: Search, step: Step, walked: u32, ways: Ways) {
  require before.is_valid(ways), not before.has_entered(step.to), walked == step.walked + 1
  require search.start == before.start,
    search.target == before.target,
    search.lengths.best == before.lengths.best
  require before.direct == search.direct + [step], search.detours == before.detours
  require search.entered_by.extent == before.entered_by.extent
  require every cell: Cell {
    if ways.extent().has(cell) {
      search.entered_by.at(cell)
        == if cell == step.to { some(step.direction) } else { before.entered_by.at(cell) }
    }
  }

  require identical(search.lengths.to, before.lengths.to.with_entry(step.to, walked))
  claim search.is_at(step.to, walked, ways)
  claim search.lengths.to.size() == before.lengths.to.size() + 1

  prove before.is_step(step.to, step.direction, step.walked, ways)
  prove walked + gap(step.to, before.target) == before.lengths.best

  no_route_is_shorter(before, step.to, ways)
  prove every cell: Cell {
    search.has_entered(cell) == (cell == step.to or before.has_entered(cell))
      and search.length_to(cell) == if cell == step.to { walked } else { before.length_to(cell) }
  }

  prove search.is_sound(ways)
  prove every cell: Cell {
    every way: Direction { cell == step.to or search.covers(cell, way, ways) }
  } by {
    prove before.covers(cell, way, ways)
  }
}

// No route from a cell to where the search began has fewer steps than this.
spec fn Search.least_length(self, cell: Cell) -> Int {
  if @has_entered(cell) { @length_to(cell) } else { @lengths.best - gap(cell, @target) }
}

proof fn no_route_is_shorter(search: Search, cell: Cell, ways: Ways) {
  require search.is_valid(ways)
  claim takes_at_least(search.least_length(cell), ways, cell, search.start)

  prove every route: AnyRoute {
    if leads(route.steps, ways, cell, search.start) {
      route.steps.size >= search.least_length(cell)
    }
  } by {
    route_is_no_shorter(search, ways, route.steps, cell)
  }
}

proof fn route_is_no_shorter(search: Search, ways: Ways, route: [Direction], cell: Cell) {
  require search.is_valid(ways), leads(route, ways, cell, search.start)
  claim route.size >= search.least_length(cell)

  if not search.has_entered(cell) and route.last() is some(way) {
    route_is_no_shorter(search, ways, route[..route.size - 1], neighbor(cell, way))

    // If the next cell has been entered, the step from there to this one is waiting.
    prove search.covers(neighbor(cell, way), opposite(way), ways)
    prove search.least_length(cell) <= search.least_length(neighbor(cell, way)) + 1
  }
}

// A step is open both ways or neither, so no route leaves a finished search, or gets into it.
pub proof fn finished_search_is_cut_off(search: Search, ways: Ways) {
  require search.is_sound(ways), search.covers_all(ways), not search.has_entered(search.target)
  require search.direct.is_empty(), search.detours.is_empty()
  claim is_cut_off(ways, search.start, search.target)
    and is_cut_off(ways, search.target, search.start)

  prove every route: AnyRoute { not leads(route.steps, ways, search.start, search.target) } by {
    // The start has been entered and the target hasn't, so a route would have to get out.
    route_keeps_to_one_side(search, ways, route.steps, search.start, search.target)
  }

  prove every route: AnyRoute { not leads(route.steps, ways, search.target, search.start) } by {
    route_keeps_to_one_side(search, ways, route.steps, search.target, search.start)
  }
}

proof fn route_keeps_to_one_side(
  search: Search,
  ways: Ways,
  route: [Direction],
  cell: Cell,
  end: Cell,
) {
  require search.covers_all(ways), search.direct.is_empty(), search.detours.is_empty()
  require leads(route, ways, cell, end)
  claim search.has_entered(cell) == search.has_entered(end)

  if route.last() is some(way) {
    route_keeps_to_one_side(search, ways, route[..route.size - 1], neighbor(cell, way), end)

    // If either end of this step had been entered, the search would have crossed it.
    prove search.covers(cell, way, ways)
    prove search.covers(neighbor(cell, way), opposite(way), ways)
  }
}

// Facts about routes: how they reverse, shorten and last as a chart grows.

part of route

pub proof fn way_back_is_no_shorter(steps: Int, ways: Ways, from: Cell, goal: Cell) {
  require takes_at_least(steps, ways, from, goal)
  claim takes_at_least(steps, ways, goal, from)

  prove every route: AnyRoute {
    if leads(route.steps, ways, goal, from) { route.steps.size >= steps }
  } by {
    halves_are_no_shorter(steps, ways, route.steps, [], goal, from, goal)
  }
}

// One half leads from a cell to `from`, and the other to `goal`.
proof fn halves_are_no_shorter(
  steps: Int,
  ways: Ways,
  half: [Direction],
  other: [Direction],
  cell: Cell,
  from: Cell,
  goal: Cell,
) {
  require takes_at_least(steps, ways, from, goal)
  require leads(half, ways, cell, from), leads(other, ways, cell, goal)
  claim half.size + other.size >= steps
  decreases half.size

  if half.last() is some(way) {
    (rest, longer) = (half[..half.size - 1], other + [opposite(way)])
    halves_are_no_shorter(steps, ways, rest, longer, neighbor(cell, way), from, goal)
  }
}

pub proof fn open_route_heads_for_goal(route: [Direction], ways: Ways, from: Cell, goal: Cell) {
  require leads(route, ways, from, goal)
  claim heads_for(route, from.x, from.y, goal)

  if route.last() is some(way) {
    open_route_heads_for_goal(route[..route.size - 1], ways, neighbor(from, way), goal)
  }
}

// What's left of a shortest route is a shortest route.
pub proof fn rest_is_shortest(steps: Int, ways: Ways, from: Cell, way: Direction, goal: Cell) {
  require takes_at_least(steps, ways, from, goal), ways.extent().has(from), ways.allow(from, way)
  claim takes_at_least(steps - 1, ways, neighbor(from, way), goal)

  prove every route: AnyRoute {
    if leads(route.steps, ways, neighbor(from, way), goal) { route.steps.size >= steps - 1 }
  } by {
    prove leads(route.steps + [way], ways, from, goal)
  }
}

// A chart never loses an obstacle, so no route gets shorter.
pub proof fn no_short_cut_appears(
  steps: Int,
  chart: Chart,
  earlier: Chart,
  from: Cell,
  goal: Cell,
) {
  require chart.keeps(earlier), takes_at_least(steps, hoped(earlier), from, goal)
  claim takes_at_least(steps, hoped(chart), from, goal)

  prove every route: AnyRoute {
    if leads(route.steps, hoped(chart), from, goal) {
      leads(route.steps, hoped(earlier), from, goal)
    }
  } by {
    route_was_open(route.steps, chart, earlier, from, goal)
  }
}

proof fn route_was_open(route: [Direction], chart: Chart, earlier: Chart, from: Cell, goal: Cell) {
  require chart.keeps(earlier), leads(route, hoped(chart), from, goal)
  claim leads(route, hoped(earlier), from, goal)

  if route.last() is some(way) {
    route_was_open(route[..route.size - 1], chart, earlier, neighbor(from, way), goal)
  }
}

pub proof fn no_steps_are_left(steps: Int, ways: Ways, goal: Cell) {
  require takes_at_least(steps, ways, goal, goal)
  claim steps <= 0
}

pub proof fn unmapped_goal_is_cut_off(chart: Chart, from: Cell, goal: Cell) {
  require chart.tile(goal) is none, from != goal
  claim is_cut_off(mapped(chart), from, goal)

  prove every route: AnyRoute { not leads(route.steps, mapped(chart), from, goal) } by {
    if leads(route.steps, mapped(chart), from, goal) {
      mapped_route_ends_on_map(route.steps, chart, from, goal)
    }
  }
}

proof fn mapped_route_ends_on_map(route: [Direction], chart: Chart, from: Cell, goal: Cell) {
  require leads(route, mapped(chart), from, goal)
  claim from == goal or chart.tile(goal) is not none

  if route.last() is some(way) {
    mapped_route_ends_on_map(route[..route.size - 1], chart, neighbor(from, way), goal)
  }
}

// A chart never loses any ground, so a mapped route is one for good.
pub proof fn mapped_route_stays_open(
  route: [Direction],
  chart: Chart,
  earlier: Chart,
  from: Cell,
  goal: Cell,
) {
  require chart.keeps(earlier), leads(route, mapped(earlier), from, goal)
  claim leads(route, mapped(chart), from, goal)

  if route.last() is some(way) {
    mapped_route_stays_open(route[..route.size - 1], chart, earlier, neighbor(from, way), goal)
  }
}

// What a route is. It goes by a side's chart, since one that was found on the real terrain would
// give that away, by steering around a lake that nobody had seen.

part proofs/route

import ./chart { Chart }
import ./map/grid { Cell, Direction, Extent, is_near_a_map, neighbor, opposite }

// The steps on a chart that a route may take. The claims about routes are in terms of these, so
// it's those of `hoped` and `mapped` that tie them to the chart.
pub type Ways { pub readonly chart: read Chart, pub readonly must_be_mapped: Bool }

// Every step that the chart doesn't rule out.
pub fn hoped(chart: Chart) -> Ways {
  claim result.extent() == chart.extent() and every from: Cell {
    every way: Direction {
      if chart.extent().has(from) { result.allow(from, way) == chart.may_walk(from, way) }
    }
  }

  Ways { chart, must_be_mapped: false }
}

// Just the steps that the chart shows to be possible.
pub fn mapped(chart: Chart) -> Ways {
  claim result.extent() == chart.extent() and every from: Cell {
    every way: Direction {
      if chart.extent().has(from) { result.allow(from, way) == chart.shows_way(from, way) }
    }
  }

  Ways { chart, must_be_mapped: true }
}

pub fn Ways.extent(self) -> Extent { @chart.extent() }

pub inline fn Ways.allow(self, from: Cell, direction: Direction) -> Bool {
  proved require is_near_a_map(from)

  @chart.may_walk(from, direction) and (not @must_be_mapped or @chart.shows_way(from, direction))
}

// The steps that are left to take, with the next one last.
pub type Route = List<Direction>

// A route of any length, for proofs.
pub spec data AnyRoute { steps: List<Direction> }

// Whether a route gets from one cell to another, by steps that are allowed.
pub spec fn leads(route: [Direction], ways: Ways, from: Cell, goal: Cell) -> Bool {
  way = route.last() else return from == goal
  ways.extent().has(from)
    and ways.allow(from, way)
    and leads(route[..route.size - 1], ways, neighbor(from, way), goal)
}

// Whether no route of fewer than `steps` steps is allowed.
pub spec fn takes_at_least(steps: Int, ways: Ways, from: Cell, goal: Cell) -> Bool {
  opaque
  every route: AnyRoute {
    if leads(route.steps, ways, from, goal) { route.steps.size >= steps }
  }
}

pub spec fn is_cut_off(ways: Ways, from: Cell, goal: Cell) -> Bool {
  opaque
  every route: AnyRoute { not leads(route.steps, ways, from, goal) }
}

// Whether it's a shortest route, or none because there's no route.
pub spec fn is_answer(answer: Route?, ways: Ways, from: Cell, goal: Cell) -> Bool {
  route = answer else return is_cut_off(ways, from, goal)
  leads(route, ways, from, goal) and takes_at_least(route.size, ways, from, goal)
}

// Whether a route gets from one cell to another, whatever is in its way.
pub spec fn heads_for(route: [Direction], x: Int, y: Int, goal: Cell) -> Bool {
  way = route.last() else return (x, y) == (goal.x, goal.y)
  heads_for(route[..route.size - 1], x + way.dx, y + way.dy, goal)
}

// Returns whether every step of a route is still allowed.
pub fn is_open(route: Route, ways: Ways, from: Cell) -> Bool {
  proved require ways.extent().has(from)
  claim every goal: Cell {
    if heads_for(route, from.x, from.y, goal) { result == leads(route, ways, from, goal) }
  }

  var cell = from
  for left, direction in reverse route {
    invariant every goal: Cell {
      heads_for(route, from.x, from.y, goal) == heads_for(route[..left], cell.x, cell.y, goal)
        and leads(route, ways, from, goal) == leads(route[..left], ways, cell, goal)
    }

    if not ways.allow(cell, direction) { return false }
    cell = neighbor(cell, direction)
  }

  true
}

// Returns the same way, from its end to its start.
pub fn turned_around(route: Route, ways: ProofOnly<Ways>, ends: ProofOnly<(Cell, Cell)>) -> Route {
  proved require leads(route, ways, ends.0, ends.1)
  claim leads(result, ways, ends.1, ends.0) and result.size == route.size

  var back = Route()
  spec var cell = ends.0
  for left, direction in reverse route {
    invariant leads(route[..left], ways, cell, ends.1) and leads(back, ways, cell, ends.0)

    back.push(opposite(direction))
    spec cell = neighbor(cell, direction)
  }

  back
}

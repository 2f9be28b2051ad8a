// The scouts, as they really are.

import ./chart { Chart }
import ./map/grid { Cell, Direction, neighbor }
import ./map/terrain { Terrain, is_move }
import ./route { AnyRoute, Route, heads_for, is_cut_off, leads, takes_at_least }

// The game chooses each scout's number, which only has to differ from the others on its side. If
// the library counted them out, a number would reveal how many scouts had been added unseen.
//
// `side` is as wide as `number` so that there's no padding between them, which would keep whatever
// was in that memory before.
pub data ScoutId { side: u32, number: u32 }

pub type Scout {
  pub readonly cell: Cell,
  pub readonly sight_range: u8,
  pub readonly goal: Cell? = none,
  // It's empty until the first step toward a goal.
  route: Route = [],
}
  claim @goal != @cell
  claim @route.is_empty() or @goal is some(goal) and heads_for(@route, @cell.x, @cell.y, goal)

// Whether it and its goal are on a chart, which allows no shorter route than the one it has.
pub spec fn Scout.has_planned_on(self, chart: Chart) -> Bool {
  chart.extent().has(@cell)
    and if @goal is some(goal) {
      chart.extent().has(goal)
        and (@route.is_empty() or takes_at_least(@route.size, chart, @cell, goal))
    }
}

pub fn Scout.new(cell: Cell, sight_range: u8) -> Scout { Scout { cell, sight_range } }

pub fn Scout.send_to(edit self, goal: Cell) {
  @goal = if goal == @cell { none } else { goal }
  @route.clear()
}

// Takes up to one step toward its goal, going only by its side's chart. A chart never loses an
// obstacle, so a route that's still open is still a shortest one.
pub fn Scout.walk(edit self, chart: Chart) {
  proved require @has_planned_on(chart)
  claim @has_planned_on(chart) and @has_walked(old self, chart)
  claim every terrain: Terrain {
    if chart.fits(terrain) { is_move(terrain, old @cell, @cell) }
  }

  goal = @goal else return
  if @route.is_empty() or not route.is_open(@route, chart, @cell) {
    @route = route.shortest(chart, @cell, goal) else []
  }

  prove @route.is_empty() and is_cut_off(chart, @cell, goal)
    or begins_shortest_route(@route[@route.size - 1], chart, @cell, goal)

  proof if not @route.is_empty() { route.open_route_heads_for_goal(@route, chart, @cell, goal) }
  direction = @route.last() else {
    @goal = none
    return
  }

  if not chart.shows_way(@cell, direction) { return }
  proof route.rest_is_shortest(@route.size, chart, @cell, direction, goal)
  @cell = neighbor(@cell, direction)
  _ = @route.pop()
  if @cell == goal {
    proof route.no_steps_are_left(@route.size, chart, goal)
    @goal = none
  }
}

// The same walk, for claims. They can then say that it depends only on the scout and the chart.
// It's optional since a proof takes a call that doesn't return as none.
pub fn Scout.after_walk(self, chart: Chart) -> Scout? {
  proved require @has_planned_on(chart)
  claim never panics
  claim terminates

  var scout = copy self
  scout.walk(chart)
  scout
}

// Whether a scout has walked as it should, and as any scout in its place would on that chart.
pub spec fn Scout.is_walk_of(self, before: Scout, chart: Chart) -> Bool {
  opaque
  @has_walked(before, chart)
    and before.has_planned_on(chart)
    and identical(some(self), before.after_walk(chart))
}

// Whether a scout has done as it should in a tick. It gives up just when the chart shows no way.
// Otherwise it takes the first step of a shortest route, unless that ground is unexplored.
pub spec fn Scout.has_walked(self, before: Scout, chart: Chart) -> Bool {
  opaque
  goal = before.goal else return identical(self, before)
  if @sight_range != before.sight_range { return false }
  if is_cut_off(chart, before.cell, goal) { return @cell == before.cell and @goal is none }
  @goal == (if @cell == goal { none } else { some(goal) }) and any way: Direction {
    begins_shortest_route(way, chart, before.cell, goal)
      and @cell
        == if chart.tile(before.cell) is none or chart.tile(neighbor(before.cell, way)) is none {
          before.cell
        } else {
          neighbor(before.cell, way)
        }
  }
}

spec fn begins_shortest_route(way: Direction, chart: Chart, from: Cell, goal: Cell) -> Bool {
  any shortest: AnyRoute {
    is_shortest(shortest, chart, from, goal) and shortest.steps.last() == way
  }
}

spec fn is_shortest(candidate: AnyRoute, chart: Chart, from: Cell, goal: Cell) -> Bool {
  leads(candidate.steps, chart, from, goal)
    and takes_at_least(candidate.steps.size, chart, from, goal)
}

pub proof fn plan_still_holds(scout: Scout, chart: Chart, earlier: Chart) {
  require scout.has_planned_on(earlier), chart.keeps(earlier)
  claim scout.has_planned_on(chart)

  if scout.goal is some(goal) and not scout.route.is_empty() {
    route.no_short_cut_appears(scout.route.size, chart, earlier, scout.cell, goal)
  }
}

// The scouts, as they really are.

part proofs/scout

import ./chart { Chart }
import ./map/grid { Cell, Direction, neighbor }
import ./map/terrain { Terrain, is_move }
import ./planner { Planner }
import ./route {
  AnyRoute, Route, Ways, heads_for, hoped, is_cut_off, leads, mapped, takes_at_least,
}

// The game chooses each scout's number, which only has to differ from the others on its side. If
// the library counted them out, a number would reveal how many scouts had been added unseen.
//
// `side` is as wide as `number` so that there's no padding between them, which would keep whatever
// was in that memory before.
pub data ScoutId { side: u32, number: u32 }

pub type Scout {
  pub readonly cell: Cell,
  pub readonly sight_range: u8,
  pub readonly goal: Cell? = none,
  // This hopes for the best. It's empty until the first step toward a goal, and on a mapped way.
  route: Route = [],
  // If it has, `cell` is where its remains lie.
  pub readonly has_fallen: Bool = false,
}
  claim @goal != @cell
  claim if @has_fallen { @goal is none }
  claim @route.is_empty() or @goal is some(goal) and heads_for(@route, @cell.x, @cell.y, goal)

// Whether it and its goal are on a chart, which allows no shorter route than the one it has.
pub spec fn Scout.has_planned_on(self, chart: Chart) -> Bool {
  chart.extent().has(@cell)
    and if @goal is some(goal) {
      chart.extent().has(goal)
        and (@route.is_empty() or takes_at_least(@route.size, hoped(chart), @cell, goal))
    }
}

pub fn Scout.new(cell: Cell, sight_range: u8) -> Scout { Scout { cell, sight_range } }

pub fn Scout.send_to(edit self, goal: Cell) {
  proved require not @has_fallen

  @goal = if goal == @cell { none } else { goal }
  @route.clear()
}

pub fn Scout.fall(edit self) {
  self = Scout { cell: @cell, sight_range: @sight_range, has_fallen: true }
}

// Takes up to one step toward its goal, going only by its side's chart. A chart never loses an
// obstacle, so a route that's still open is still a shortest one.
pub fn Scout.walk(edit self, chart: Chart, edit planner: Planner) {
  proved require @has_planned_on(chart), planner.is_on(chart)
  claim @has_planned_on(chart) and @has_walked(old self, chart) and planner.is_on(chart)
  claim every terrain: Terrain {
    if chart.fits(terrain) { is_move(terrain, old @cell, @cell) }
  }

  goal = @goal else return

  // A scout that can't explore keeps to mapped ground if it can. That way is found afresh each
  // tick, since new ground may open a shorter one.
  if @sight_range == 0 and first_mapped_step(chart, @cell, goal, edit planner) is some(direction) {
    @cell = neighbor(@cell, direction)
    @route.clear()
    if @cell == goal { @goal = none }
    return
  }

  if @route.is_empty() or not route.is_open(@route, hoped(chart), @cell) {
    @route = planner.shortest(hoped(chart), @cell, goal) else []
  }

  prove @route.is_empty() and is_cut_off(hoped(chart), @cell, goal)
    or begins_shortest_route(@route[@route.size - 1], hoped(chart), @cell, goal)

  proof if not @route.is_empty() {
    route.open_route_heads_for_goal(@route, hoped(chart), @cell, goal)
  }

  direction = @route.last() else {
    @goal = none
    return
  }

  if not chart.shows_way(@cell, direction) { return }
  proof route.rest_is_shortest(@route.size, hoped(chart), @cell, direction, goal)
  @cell = neighbor(@cell, direction)
  _ = @route.pop()
  if @cell == goal {
    proof route.no_steps_are_left(@route.size, hoped(chart), goal)
    @goal = none
  }
}

// Returns how a shortest route over mapped ground begins, or none if there's no such route.
fn first_mapped_step(chart: Chart, from: Cell, goal: Cell, edit planner: Planner) -> Direction? {
  proved require chart.extent().has(from), chart.extent().has(goal), from != goal
  proved require planner.is_on(chart)
  claim planner.is_on(chart)
  claim if result is some(way) {
    begins_shortest_route(way, mapped(chart), from, goal) and chart.shows_way(from, way)
  } else {
    is_cut_off(mapped(chart), from, goal)
  }

  // A scout may wait long for its goal to be seen, and this saves it a search in each of those
  // ticks.
  if chart.tile(goal) is none {
    proof route.unmapped_goal_is_cut_off(chart, from, goal)
    return none
  }

  (try planner.shortest(mapped(chart), from, goal)).last()
}

// Whether a scout has done as it should in a tick. It gives up just when the chart shows no way.
// Otherwise it takes the first step of a shortest route, unless that ground is unexplored. With a
// range of 0, it chooses among the routes over mapped ground, if there are any.
pub spec fn Scout.has_walked(self, before: Scout, chart: Chart) -> Bool {
  opaque
  goal = before.goal else return identical(self, before)
  if @sight_range != before.sight_range or @has_fallen { return false }
  if before.sight_range == 0 and not is_cut_off(mapped(chart), before.cell, goal) {
    return @goal == (if @cell == goal { none } else { some(goal) }) and any way: Direction {
      begins_shortest_route(way, mapped(chart), before.cell, goal)
        and @cell == neighbor(before.cell, way)
    }
  }

  if is_cut_off(hoped(chart), before.cell, goal) { return @cell == before.cell and @goal is none }
  @goal == (if @cell == goal { none } else { some(goal) }) and any way: Direction {
    begins_shortest_route(way, hoped(chart), before.cell, goal)
      and @cell
        == if chart.tile(before.cell) is none or chart.tile(neighbor(before.cell, way)) is none {
          before.cell
        } else {
          neighbor(before.cell, way)
        }
  }
}

spec fn begins_shortest_route(way: Direction, ways: Ways, from: Cell, goal: Cell) -> Bool {
  any shortest: AnyRoute {
    is_shortest(shortest, ways, from, goal) and shortest.steps.last() == way
  }
}

spec fn is_shortest(candidate: AnyRoute, ways: Ways, from: Cell, goal: Cell) -> Bool {
  leads(candidate.steps, ways, from, goal)
    and takes_at_least(candidate.steps.size, ways, from, goal)
}

pub proof fn plan_still_holds(scout: Scout, chart: Chart, earlier: Chart) {
  require scout.has_planned_on(earlier), chart.keeps(earlier)
  claim scout.has_planned_on(chart)

  if scout.goal is some(goal) and not scout.route.is_empty() {
    route.no_short_cut_appears(scout.route.size, chart, earlier, scout.cell, goal)
  }
}

// Whether a scout with range 0 has arrived at a goal, or is going there and the chart shows a way
// of at most `steps` steps over mapped ground.
pub spec fn Scout.is_within(self, steps: Int, goal: Cell, chart: Chart) -> Bool {
  @sight_range == 0
    and @goal == (if @cell == goal { none } else { some(goal) })
    and any way: AnyRoute {
      leads(way.steps, mapped(chart), @cell, goal) and way.steps.size <= steps
    }
}

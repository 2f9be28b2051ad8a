// Why a scout with range 0 gets a step nearer by a mapped way in each tick.

part of scout

pub proof fn stays_within(scout: Scout, steps: Int, goal: Cell, chart: Chart, earlier: Chart) {
  require scout.is_within(steps, goal, earlier), chart.keeps(earlier)
  claim scout.is_within(steps, goal, chart)

  prove every way: AnyRoute {
    if leads(way.steps, mapped(earlier), scout.cell, goal) {
      leads(way.steps, mapped(chart), scout.cell, goal)
    }
  } by {
    route.mapped_route_stays_open(way.steps, chart, earlier, scout.cell, goal)
  }
}

pub proof fn walk_brings_nearer(scout: Scout, before: Scout, steps: Int, goal: Cell, chart: Chart) {
  require before.is_within(steps, goal, chart), scout.has_walked(before, chart), steps > 0
  claim scout.is_within(steps - 1, goal, chart)

  // It has stepped along a shortest mapped route, or else it was already there.
  unfold scout.has_walked(before, chart)
  if before.cell == goal {
    prove leads(AnyRoute { steps: [] }.steps, mapped(chart), scout.cell, goal)
  }
}

// Why a scout with range 0 gets a step nearer by a mapped way in each tick.

part of scout

pub proof fn stays_within(scout: Scout, steps: Int, goal: Cell, chart: Chart, earlier: Chart) {
  require scout.is_within(steps, goal, earlier), chart.keeps(earlier)
  claim scout.is_within(steps, goal, chart)

  prove every way: AnyRoute {
    if leads(way.steps, mapped(earlier), scout.cell, goal) {
      leads(way.steps, mapped(chart), scout.cell, goal)
    }
  } by {
    route.mapped_route_stays_open(way.steps, chart, earlier, scout.cell, goal)
  }
}

pub proof fn walk_brings_nearer(scout: Scout, before: Scout, steps: Int, goal: Cell, chart: Chart) {
  require before.is_within(steps, goal, chart), scout.is_walk_of(before, chart), steps > 0
  claim scout.is_within(steps - 1, goal, chart)

  unfold scout.is_walk_of(before, chart)
  unfold scout.has_walked(before, chart)
  if before.cell == goal {
    prove leads(AnyRoute { steps: [] }.steps, mapped(chart), scout.cell, goal)
  } else {
    prove not is_cut_off(mapped(chart), before.cell, goal)
    prove every best: AnyRoute {
      if is_shortest(best, mapped(chart), before.cell, goal)
          and best.steps.last() is some(way)
          and scout.cell == neighbor(before.cell, way) {
        scout.is_within(steps - 1, goal, chart)
      }
    } by {
      if is_shortest(best, mapped(chart), before.cell, goal)
          and best.steps.last() is some(way)
          and scout.cell == neighbor(before.cell, way) {
        unfold takes_at_least(best.steps.size, mapped(chart), before.cell, goal)
        rest = AnyRoute { steps: best.steps[..best.steps.size - 1] }
        prove leads(rest.steps, mapped(chart), scout.cell, goal) and rest.steps.size < steps
      }
    }
  }
}

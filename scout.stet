// The scouts, as they really are.

import ./chart { Chart }
import ./map/grid { Cell, neighbor }
import ./map/terrain { Terrain, is_move }
import ./route { Route }

// The game chooses each scout's number, which only has to differ from the others on its side. If
// the library counted them out, a number would reveal how many scouts had been added unseen.
pub data ScoutId { side: u8, number: u32 }

pub type Scout {
  pub readonly cell: Cell,
  pub readonly sight_range: u8,
  pub readonly goal: Cell? = none,
  // It's empty until the first step toward a goal.
  route: Route = [],
}

pub fn Scout.new(cell: Cell, sight_range: u8) -> Scout { Scout { cell, sight_range } }

pub fn Scout.send_to(edit self, goal: Cell) {
  @goal = if goal == @cell { none } else { goal }
  @route.clear()
}

// Takes up to one step toward its goal, going only by its side's chart. A chart never loses an
// obstacle, so a route that's still open is still a shortest one.
pub fn Scout.walk(edit self, chart: Chart) {
  claim every terrain: Terrain {
    if chart.fits(terrain) { is_move(terrain, old @cell, @cell) }
  }

  goal = @goal else return
  if @route.is_empty() or not route.is_open(@route, chart, @cell) {
    @route = route.shortest(chart, @cell, goal) else []
  }

  direction = @route.last() else {
    @goal = none
    return
  }

  if not chart.shows_way(@cell, direction) { return }
  @cell = neighbor(@cell, direction)
  _ = @route.pop()
  if @cell == goal { @goal = none }
}

import ./alliances { no_allies }
import ./map/drawn { cell, drawn_terrain }
import ./map/grid { Direction, Extent, Grid }
import ./map/terrain { Ground, Terrain, Tile, can_walk }
import ./report { Report }
import ./sight { Sight }

fn look(edit chart: Chart, terrain: Terrain, from: Cell, range: u8) {
  var sight = Sight.blind(terrain.extent)
  sight.look_around(terrain, from, range)
  chart.advance(Report.of(sight, 0, no_allies(), terrain, Map()))
}

// Returns each cell that a scout enters until it arrives or gives up. It sees only the next cells.
fn walk(terrain: Terrain, take chart: Chart, from: Cell, goal: Cell) -> List<Cell> {
  var scout = Scout(from, 1), known = chart, cells = List<Cell>()
  scout.send_to(goal)
  while scout.goal is not none {
    look(edit known, terrain, scout.cell, 1)
    before = scout.cell
    var planner = Planner()
    scout.walk(known, edit planner)
    if scout.cell != before { cells.push(scout.cell) }
  }

  cells
}

// Returns a walk across unexplored ground as its cells' coordinates.
fn explore(picture: Str, goal: Cell) -> Text {
  require drawn_terrain(picture).extent.has(goal)

  terrain = drawn_terrain(picture)
  walk(terrain, Chart.blank(terrain.extent), cell(0, 0), goal).map(c => "{c.x}{c.y}").join(" ")
}

expect explore("..T2.", cell(4, 0)) == "10 20 30 40"
expect explore("...", cell(0, 0)) == ""

test "a scout heads straight for its goal until it sees what's in the way" {
  expect explore("...~.\n.~~~.\n.....", cell(4, 0)) == "10 20 10 00 01 02 12 22 32 42 41 40"
}

test "a scout gives up only when it has seen that there's no way" {
  expect explore(each("....~.", "....3."), cell(5, 0)) == "10 20 30"
  expect explore(".....~", cell(5, 0)) == "10 20 30 40"
}

test "a scout goes up a slope to get above a cliff" {
  expect explore(".4\n13", cell(1, 0)) == "01 11 10"
}

test "a scout waits until the next cell has been seen" {
  var scout = Scout(cell(0, 0), 1), planner = Planner()
  scout.send_to(cell(1, 0))
  scout.walk(Chart.blank(Extent { width: 2, height: 1 }), edit planner)
  expect scout.cell == cell(0, 0) and scout.goal == cell(1, 0)
}

// A breadth-first search, to compare with.
fn steps_between(terrain: Terrain, from: Cell, goal: Cell) -> Int? {
  var steps = Map.of_pairs([(from, 0)]), next = 0
  while next < steps.size {
    (here, count) = (steps.key_at(next), steps.value_at(next))
    for to in Direction.all.map(direction => neighbor(here, direction)) {
      if terrain.extent.has(to)
          and can_walk(terrain.at(here), terrain.at(to))
          and not steps.has(to) {
        steps[to] = count + 1
      }
    }

    next += 1
  }

  steps.get(goal)
}

type Coordinate = Int where 0 <= it < 6
type Height = u8 where it < 6

test "a scout arrives if there's any way, and by a shortest one if it knows the ground" (
  features: List<(Coordinate, Coordinate, Height, Ground)>,
  x: Coordinate,
  y: Coordinate,
) {
  (from, goal) = (cell(2, 3), cell(x, y))
  var terrain =
    Grid<Tile>.filled(Extent { width: 6, height: 6 }, Tile { height: 0, ground: :grass })
  for (at_x, at_y, height, ground) in features {
    if cell(at_x, at_y) != from { terrain.set(cell(at_x, at_y), Tile { height, ground }) }
  }

  var explored = Chart.blank(terrain.extent)
  for i in 0..36 { look(edit explored, terrain, cell(i % 6, i / 6), 0) }
  steps = steps_between(terrain, from, goal)
  expect walk(terrain, explored, from, goal).size == (steps else 0)

  blind_walk = walk(terrain, Chart.blank(terrain.extent), from, goal)
  expect ((blind_walk.last() else from) == goal) == (steps is not none)
}

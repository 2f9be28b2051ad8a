// Scouts that fall. Each game is on one row, so a cell is given by its x.

import fog { ScoutId, World }
import ../map/drawn { cell }
import ./games { blue, fog_of, red, run, world_of }

// Begins a game of four sides. Each scout is given with its x and its range.
fn game_of(scouts: [(ScoutId, Int, u8)], picture: Str = "............") -> World {
  var world = world_of(picture, side_count: 4)
  for (id, x, range) in scouts { world.add_scout(id, cell(x, 0), range) }
  world
}

fn check_blue_is_refused(edit world: World) {
  expect world.order(blue, cell(8, 0)) fails :no_such_scout
  expect world.order(blue, cell(99, 0)) fails :no_such_scout
  expect world.goal(blue) fails :no_such_scout
  expect world.remove_scout(blue) fails :no_such_scout
  expect world.add_scout(blue, cell(8, 0), 1) fails :number_in_use
}

test "a fallen scout is refused at once, and stops looking from the next tick" {
  var world = game_of([(red, 0, 3), (blue, 2, 3)])
  world.tick()
  world.order(blue, cell(8, 0))
  before = world
  world.remove_scout(blue)
  check_blue_is_refused(edit world)
  for side in [u8(0), 1] {
    expect world.view(side) == before.view(side) and world.map(side) == before.map(side)
    expect world.possible_cells(side, blue) == [cell(2, 0)]
  }

  for ticks in [1, 10] {
    run(edit world, ticks)
    check_blue_is_refused(edit world)
    expect fog_of(world, 1) == "------######"
    expect world.possible_cells(0, blue) == [cell(2, 0)]
  }
}

test "a scout that never existed can't be removed" {
  var world = game_of([(red, 0, 3), (blue, 2, 3)])
  expect world.remove_scout(ScoutId { side: 1, number: 2 }) fails :no_such_scout
  expect world.remove_scout(ScoutId { side: 9, number: 1 }) fails :no_such_scout
}

test "remains block neither sight nor steps" {
  var world = game_of([(red, 0, 3), (blue, 1, 1)])
  world.remove_scout(blue)
  world.tick()
  expect fog_of(world, 0) == "oooo########"
  world.order(red, cell(2, 0))
  run(edit world, 2)
  expect world.possible_cells(0, red) == [cell(2, 0)]
}

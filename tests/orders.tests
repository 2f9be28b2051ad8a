import fog { CellOrNone }
import ../map/drawn { cell }
import ./games { blue, cell_of, fog_of, goal_of, red, run, world_of }

test "a side remembers the ground that its scout has left behind" {
  var world = world_of("........")
  world.add_scout(red, cell(0, 0), 1)
  world.order(red, cell(4, 0))
  run(edit world, 4)
  expect goal_of(world, red) == cell(4, 0)
  run(edit world, 3)
  expect goal_of(world, red) is none
  expect fog_of(world, 0) == "---ooo##"
}

test "a new order replaces the last, and one to a scout's own cell halts it" {
  var world = world_of("........")
  world.add_scout(red, cell(3, 0), 1)
  world.order(red, cell(7, 0))
  run(edit world, 2)
  world.order(red, cell(0, 0))
  run(edit world, 2)
  world.order(red, cell(2, 0))
  run(edit world, 2)
  expect fog_of(world, 0) == "#ooo--##"
}

test "an order into water that nobody has seen is accepted" {
  var world = world_of(".....~")
  world.add_scout(red, cell(0, 0), 1)
  world.order(red, cell(5, 0))
  run(edit world, 3)
  expect goal_of(world, red) == cell(5, 0)
}

test "a bad order leaves the last one standing" {
  var world = world_of("...")
  world.add_scout(red, cell(0, 0), 1)
  world.order(red, cell(2, 0))
  expect world.order(red, cell(3, 0)) fails :off_the_map
  expect world.order(blue, cell(1, 0)) fails :no_such_scout
  expect world.goal(blue) fails :no_such_scout
  expect goal_of(world, red) == cell(2, 0)
}

test "an order to the next cell goes around a cliff" {
  var world = world_of(".4\n13")
  world.add_scout(red, cell(0, 0), 3)
  world.tick()
  world.order(red, cell(1, 0))
  for step in [cell(0, 1), cell(1, 1), cell(1, 0)] {
    world.tick()
    expect cell_of(world, red) == step
  }
}

test "an order to the next cell is given up if that's water" {
  var world = world_of(".~")
  world.add_scout(red, cell(0, 0), 3)
  world.tick()
  world.order(red, cell(1, 0))
  world.tick()
  expect cell_of(world, red) == cell(0, 0) and goal_of(world, red) is none
}

test "only `is_some` tells a goal of (0, 0) from none" {
  var world = world_of("...")
  world.add_scout(red, cell(2, 0), 3)
  world.tick()
  world.order(red, cell(0, 0))
  expect world.goal(red) == CellOrNone { is_some: true, value: cell(0, 0) }
  run(edit world, 2)
  expect cell_of(world, red) == cell(0, 0)
  expect world.goal(red) == CellOrNone { is_some: false, value: cell(0, 0) }
}

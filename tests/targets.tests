// Scouts that are sent to other scouts. Each game is on one row, so a cell is given by its x.

import fog { ScoutId, Sighting, World }
import ../map/drawn { cell }
import ./games { blue, cell_of, goal_of, green, red, row_of, run, second_red }

fn check_scout(world: World, id: ScoutId, x: Int, goal: Int?) {
  expect cell_of(world, id) == cell(x, 0)
  expect goal_of(world, id) == goal.map(goal_x => cell(goal_x, 0))
}

fn check_refused(edit world: World, id: ScoutId, target: ScoutId) {
  before = world
  expect world.order_to_scout(id, target) fails :no_such_scout
  expect world == before
}

test "a scout is sent to a rival in sight, and no map or view changes" {
  var world = row_of([(red, 0, 3), (blue, 3, 3)])
  world.tick()
  before = world
  world.order_to_scout(red, blue)
  expect goal_of(world, red) == cell(3, 0) and goal_of(world, blue) is none
  for side in u32(0)..4 {
    expect world.map(side) == before.map(side) and world.view(side) == before.view(side)
  }

  run(edit world, 3)
  check_scout(world, red, 3, goal: none)
}

test "a scout doesn't follow its target, which keeps its own order" {
  var world = row_of([(red, 0, 3), (blue, 3, 3)])
  world.tick()
  world.order(blue, cell(9, 0))
  world.order_to_scout(red, blue)
  for _ in 2..=3 {
    world.tick()
    expect goal_of(world, red) == cell(3, 0)
  }

  world.tick()
  check_scout(world, red, 3, goal: none)
  check_scout(world, blue, 6, goal: 9)
}

test "a scout is sent to one of its own side before the first tick" {
  var world = row_of([(red, 0, 3), (second_red, 9, 3)])
  world.order_to_scout(red, second_red)
  expect goal_of(world, red) == cell(9, 0)
  world.tick()
  check_scout(world, red, 0, goal: 9)
  run(edit world, 9)
  check_scout(world, red, 9, goal: none)
}

test "a scout is sent to an ally, in place of its earlier order" {
  var world = row_of([(red, 1, 3), (green, 8, 3)])
  world.set_alliance(0, 2, true)
  world.tick()
  world.order(red, cell(0, 0))
  world.order_to_scout(red, green)
  expect goal_of(world, red) == cell(8, 0)
  run(edit world, 7)
  check_scout(world, red, 8, goal: none)
}

test "a scout is sent back to remains that its side found" {
  var world = row_of([(red, 0, 3), (blue, 2, 3)])
  world.tick()
  world.remove_scout(blue)
  world.tick()
  expect world.view(0).fallen.map(fall => (fall.scout, fall.cell)) == [(blue, cell(2, 0))]
  world.order(red, cell(9, 0))
  run(edit world, 9)
  check_scout(world, red, 9, goal: none)
  world.order_to_scout(red, blue)
  expect goal_of(world, red) == cell(2, 0)
  run(edit world, 7)
  check_scout(world, red, 2, goal: none)
}

test "a scout halts if it's sent to one in its own cell, or to itself" {
  var world = row_of([(red, 5, 3), (blue, 5, 3)])
  world.tick()
  for target in [blue, red] {
    world.order(red, cell(9, 0))
    world.order_to_scout(red, target)
    expect goal_of(world, red) is none
  }

  world.tick()
  check_scout(world, red, 5, goal: none)
}

test "a scout gives up on a target that it can't reach" {
  var world = row_of([(red, 0, 3), (blue, 3, 3)], "..~.........")
  world.tick()
  world.order_to_scout(red, blue)
  expect goal_of(world, red) == cell(3, 0)
  world.tick()
  check_scout(world, red, 0, goal: none)
}

test "a missing scout or target is refused, and so is sending one that has fallen" {
  var world = row_of([(red, 0, 3)])
  world.tick()
  world.order(red, cell(9, 0))
  for missing in [ScoutId { side: 0, number: 7 }, ScoutId { side: 9, number: 1 }] {
    check_refused(edit world, red, missing)
    check_refused(edit world, missing, red)
    check_refused(edit world, missing, missing)
  }

  expect goal_of(world, red) == cell(9, 0)
  world.remove_scout(red)
  check_refused(edit world, red, red)
}

test "a target that was removed since the last tick is where it fell" {
  target = each(second_red, blue)
  var world = row_of([(red, 0, 3), (target, 3, 3)])
  world.tick()
  world.remove_scout(target)
  world.order_to_scout(red, target)
  expect goal_of(world, red) == cell(3, 0)
}

test "a lost rival with nowhere else to be is found where it is" {
  var world = row_of([(red, 0, 3), (blue, 2, 3)], "...T~.......")
  world.add_scout(second_red, cell(6, 0), 3)
  world.tick()
  world.order(blue, cell(3, 0))
  run(edit world, 5)
  expect world.view(0).lost == [blue] and world.possible_cells(0, blue) == [cell(3, 0)]
  world.order_to_scout(red, blue)
  expect goal_of(world, red) == cell(3, 0)
}

// In the rest, the target's true cell would break rule 1.

test "a rival that was never seen is refused as if it didn't exist, alive or fallen" {
  var world = row_of([(red, 0, 3), (blue, 9, 3)])
  world.order(red, cell(1, 0))
  if each(false, true) { world.remove_scout(blue) }
  run(edit world, each(0, 1))
  check_refused(edit world, red, blue)
}

test "an ally's scout is refused until a tick has shown it" {
  var world = row_of([(red, 0, 3), (green, 8, 3)])
  world.tick()
  world.set_alliance(0, 2, true)
  check_refused(edit world, red, green)
  world.tick()
  recruit = ScoutId { side: 2, number: 2 }
  world.add_scout(recruit, cell(11, 0), 3)
  check_refused(edit world, red, recruit)
  world.tick()
  world.order_to_scout(red, recruit)
  expect goal_of(world, red) == cell(11, 0)
}

test "a rival with a stale marker is looked for there, wherever it has gone or fallen" {
  var world = row_of([(red, 3, 3), (blue, 6, 3)])
  world.tick()
  world.order(red, cell(0, 0))
  world.order(blue, cell(each(6, 7, 9), 0))
  run(edit world, 3)
  if each(false, true) { world.remove_scout(blue) }
  world.tick()
  expect world.view(0).stale == [Sighting { scout: blue, cell: cell(6, 0), tick: 1 }]
  world.order_to_scout(red, blue)
  expect goal_of(world, red) == cell(6, 0)
}

test "a lost rival is looked for where it was last seen, wherever it has gone or fallen" {
  var world = row_of([(red, 0, 3), (blue, 3, 3)])
  world.tick()
  (x, ticks) = each((4, 4), (7, 4), (11, 7))
  world.order(blue, cell(x, 0))
  run(edit world, ticks)
  if each(false, true) { world.remove_scout(blue) }
  world.tick()
  expect world.view(0).lost == [blue]
  world.order_to_scout(red, blue)
  expect goal_of(world, red) == cell(3, 0)
}

import fog { Sighting, World }
import ../map/drawn { cell }
import ./games { blue, fog_of, green, red, run, world_of }

fn three_apart() -> World {
  var world = world_of("..........")
  world.add_scout(red, cell(0, 0), 1)
  world.add_scout(blue, cell(4, 0), 1)
  world.add_scout(green, cell(9, 0), 1)
  world.tick()
  world
}

test "allies share what they see from the next tick, and what they saw before" {
  var world = three_apart()
  world.order(blue, cell(6, 0))
  run(edit world, 2)
  world.set_alliance(0, 1, true)
  expect fog_of(world, 0) == "oo########"
  world.tick()
  expect fog_of(world, each(u8(0), 1)) == "oo#--ooo##"
  expect world.view(0) == world.view(1)
}

test "a side that leaves an alliance keeps its map, and learns no more" {
  var world = three_apart()
  world.set_alliance(0, 1, true)
  world.tick()
  world.set_alliance(1, 0, false)
  world.order(blue, cell(7, 0))
  run(edit world, 2)
  expect fog_of(world, 0) == "oo#---####"
  expect world.view(0).stale == [Sighting { scout: blue, cell: cell(4, 0), tick: 2 }]
  expect world.possible_cells(0, blue).map(c => c.x) == [2, 3, 4, 5, 6]
}

test "nothing is passed on from an ally's ally, whichever alliance came first" {
  var world = three_apart()
  for other in each([u8(0), 2], [u8(2), 0]) {
    world.set_alliance(1, other, true)
    run(edit world, 2)
  }

  expect fog_of(world, 0) == "oo#ooo####"
  expect fog_of(world, 1) == "oo#ooo##oo"
  expect world.possible_cells(0, green) fails :never_seen
}

test "an alliance that's ended before a tick shares nothing" {
  var world = three_apart()
  world.set_alliance(0, 1, true)
  world.set_alliance(0, 1, false)
  world.tick()
  expect fog_of(world, 0) == "oo########"
}

test "an ally's old marker isn't shown in a cell that has been seen empty since" {
  var world = world_of("............")
  world.add_scout(blue, cell(4, 0), 1)
  world.add_scout(green, cell(5, 0), 1)
  world.tick()
  world.order(blue, cell(0, 0))
  world.order(green, cell(11, 0))
  run(edit world, 6)

  // Red looks at green's old cell and leaves, without ever having seen green.
  world.add_scout(red, cell(4, 0), 1)
  world.tick()
  world.order(red, cell(0, 0))
  run(edit world, 4)
  expect world.view(1).stale.map(marker => marker.scout) == [green]

  world.set_alliance(0, 1, true)
  world.tick()
  expect world.view(each(u8(0), 1)).lost == [green]
}

test "new allies keep only the cells that both of their regions have" {
  var world = world_of("...........")
  world.add_scout(red, cell(4, 0), 1)
  world.add_scout(green, cell(5, 0), 1)
  world.add_scout(blue, cell(6, 0), 1)
  world.tick()
  world.order(red, cell(2, 0))
  world.order(blue, cell(8, 0))
  run(edit world, 9)
  expect world.possible_cells(0, green).map(c => c.x) == [4, 5, 6, 7, 8, 9, 10]
  world.set_alliance(0, 1, true)
  world.tick()
  expect world.possible_cells(0, green).map(c => c.x) == [4, 5, 6]
}

test "an alliance needs two sides that exist" {
  var world = three_apart()
  expect world.set_alliance(1, 1, true) fails :same_side
  expect world.set_alliance(0, 3, true) fails :no_such_side
  expect world.set_alliance(3, 0, false) fails :no_such_side
}

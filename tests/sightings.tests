import fog { Piece, Sighting, World }
import ../map/drawn { cell }
import ./games { blue, green, red, run, second_red, world_of }

// Red has seen blue at x = 6 in tick 1, and has walked off to x = 2.
fn after_red_leaves() -> World {
  var world = world_of("..........")
  world.add_scout(red, cell(4, 0), 2)
  world.add_scout(blue, cell(6, 0), 1)
  world.tick()
  world.order(red, cell(2, 0))
  run(edit world, 2)
  world
}

const marker = Sighting { scout: blue, cell: cell(6, 0), tick: 1 }

test "a side sees only the pieces that its scouts can" {
  var world = world_of("...T..")
  world.add_scout(green, cell(3, 0), 1)
  world.add_scout(blue, cell(2, 0), 1)
  world.add_scout(red, cell(0, 0), 5)
  world.tick()
  expect world.view(0).visible
    == [Piece { scout: red, cell: cell(0, 0) }, Piece { scout: blue, cell: cell(2, 0) }]
  expect world.view(1).visible.map(piece => piece.scout) == [blue, green]
  expect world.view(3) fails :no_such_side
}

test "a marker stays where a rival was last seen, wherever it goes" {
  var world = after_red_leaves()
  world.order(blue, cell(9, 0))
  run(edit world, 20)
  expect world.view(0).stale == [marker]
  expect world.view(0).visible.map(piece => piece.scout) == [red]
}

test "a marker disappears when its cell is seen empty, and doesn't come back" {
  var world = after_red_leaves()
  world.order(blue, cell(9, 0))
  world.order(red, cell(4, 0))
  world.tick()
  expect world.view(0).stale == [marker]
  world.tick()
  expect world.view(0).stale.is_empty() and world.view(0).lost == [blue]
  world.order(red, cell(0, 0))
  run(edit world, 4)
  expect world.view(0).stale.is_empty() and world.view(0).lost == [blue]
}

test "a marker disappears when its rival is seen somewhere else" {
  var world = after_red_leaves()
  world.order(blue, cell(4, 0))
  run(edit world, 2)
  expect world.view(0).stale.is_empty() and world.view(0).lost.is_empty()
  expect world.view(0).visible.has(Piece { scout: blue, cell: cell(4, 0) })
}

test "seeing only the treetops doesn't clear a marker in a forest" {
  var world = world_of("....TT")
  world.add_scout(red, cell(3, 0), 5)
  world.add_scout(blue, cell(4, 0), 1)
  world.tick()
  world.order(red, cell(1, 0))
  world.order(blue, cell(5, 0))
  run(edit world, 3)
  expect world.view(0).stale == [Sighting { scout: blue, cell: cell(4, 0), tick: 1 }]
}

test "scouts may share a cell, and are listed by side and number" {
  var world = world_of(".")
  for id in [blue, second_red, red] { world.add_scout(id, cell(0, 0), 0) }
  world.tick()
  expect world.view(1).visible.map(piece => piece.scout) == [red, second_red, blue]
}

import fog { ScoutId, World }
import ../map/drawn { cell, draw }
import ../map/grid { Extent }
import ./games { blue, green, red, run, world_of }

// Draws where red thinks that blue could be.
fn region(world: World, width: u16, height: u16 = 1) -> Text {
  cells = world.possible_cells(0, blue)
  draw(Extent { width, height }, c => if cells.has(c) { "?" } else { "." })
}

// Red sees blue in the next cell, and steps back so that it's out of sight at tick 2.
fn after_a_glimpse(picture: Str, x: Int, y: Int = 0) -> World {
  var world = world_of(picture)
  world.add_scout(red, cell(x - 1, y), 1)
  world.add_scout(blue, cell(x, y), 1)
  world.tick()
  world.order(red, cell(x - 2, y))
  world.tick()
  world
}

test "a region grows by a step each tick, around the cells that are watched" {
  var world = after_a_glimpse(".......\n".repeat(5), 3, 2)
  expect region(world, 7, 5) == ".......\n...?...\n...??..\n...?...\n......."
  world.tick()
  expect region(world, 7, 5) == "...?...\n...??..\n...???.\n...??..\n...?..."
  run(edit world, 50)
  expect region(world, 7, 5) == "???????\n...????\n...????\n...????\n???????"
}

test "a rival can't slip through watched cells" {
  var world = after_a_glimpse("..........", 6)
  run(edit world, 50)
  expect region(world, 10) == "......????"
}

test "a search shrinks a region, and finding the rival leaves one cell" {
  var world = after_a_glimpse("........", 2)
  world.order(blue, cell(7, 0))
  run(edit world, 9)
  world.order(red, cell(7, 0))
  run(edit world, 4)
  expect region(world, 8) == "......??"
  run(edit world, 2)
  expect world.possible_cells(0, blue) == [cell(7, 0)]
}

test "water and cliffs stop a region only once they've been seen" {
  picture = each(".....~..", ".....3..")
  var unaware = after_a_glimpse(picture, 2)
  run(edit unaware, 9)
  expect region(unaware, 8) == "..??????"

  var aware = world_of(picture)
  aware.add_scout(red, cell(4, 0), 1)
  aware.add_scout(blue, cell(3, 0), 1)
  aware.order(red, cell(0, 0))
  run(edit aware, 20)
  expect region(aware, 8) == "..???..."
}

test "a side can't tell a scout that it has never seen from one that doesn't exist" {
  var world = after_a_glimpse(".........", 2)
  world.add_scout(green, cell(8, 0), 1)
  world.tick()
  expect world.possible_cells(
    0,
    each(green, ScoutId { side: 2, number: 9 }, ScoutId { side: 200, number: 1 }),
  ) fails :never_seen
  expect world.possible_cells(3, blue) fails :no_such_side
}

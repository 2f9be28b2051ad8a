import fog { RawTile, ScoutId, Tile, World }
import ../map/drawn { cell }
import ./games { blue, fog_of, red, run, world_of }

test "each side has a map of its own" {
  var world = world_of("..T..3..")
  world.add_scout(red, cell(0, 0), 9)
  world.add_scout(blue, cell(7, 0), 9)
  world.tick()
  expect fog_of(world, 0) == "oo-#####"
  expect fog_of(world, 1) == "##-##ooo"
  expect fog_of(world, 2) == "########"
  expect world.map(1)[5] == :watched(Tile { height: 3, ground: :grass })
}

test "a side sees through all of its scouts, from the tick after they're added" {
  var world = world_of(".......")
  world.add_scout(red, cell(0, 0), 1)
  world.tick()
  world.add_scout(ScoutId { side: 0, number: 2 }, cell(6, 0), 2)
  expect fog_of(world, 0) == "oo#####"
  world.tick()
  expect fog_of(world, 0) == "oo##ooo"
}

test "a map may be empty" {
  var world = World.new(0, each(u16(0), 5), [], 1)
  run(edit world, 2)
  expect world.map(0).is_empty()
}

fn tiles_of(grounds: [u8]) -> List<RawTile> { grounds.map(ground => RawTile { height: 0, ground }) }

test "a map with an unknown ground is refused, unless its count of tiles is wrong too" {
  expect World.new(2, 1, tiles_of([0, 3]), 1) fails :no_such_ground
  expect World.new(2, 2, tiles_of([0, 9, 0]), 1) fails :wrong_tile_count
  expect World.new(3, 1, tiles_of([0, 1, 2]), 1).map(0).size == 3
}

test "bad input is refused" {
  expect World.new(2, 2, tiles_of([0]), 1) fails :wrong_tile_count
  var world = world_of("..~")
  world.add_scout(red, cell(0, 0), 1)
  expect world.add_scout(red, cell(1, 0), 1) fails :number_in_use
  stranger = ScoutId { side: each(u32(3), 256), number: 2 }
  expect world.add_scout(stranger, cell(0, 0), 1) fails :no_such_side
  expect world.add_scout(blue, each(cell(3, 0), cell(0, Int.min_value())), 1) fails :off_the_map
  expect world.add_scout(blue, cell(2, 0), 1) fails :in_water
  expect world.map(3) fails :no_such_side
  world.tick()
  expect fog_of(world, 0) == "oo#" and fog_of(world, 1) == "###"
}

test "a call with two faults is refused for its side or its scout" {
  var world = world_of("..~", side_count: 2)
  world.add_scout(red, cell(0, 0), 3)
  expect world.add_scout(ScoutId { side: 2, number: 1 }, cell(9, 0), 3) fails :no_such_side
  expect world.add_scout(red, cell(each(9, 2), 0), 3) fails :number_in_use
  expect world.order(blue, cell(9, 0)) fails :no_such_scout
  expect world.set_alliance(2, 2, true) fails :no_such_side
}

test "a game may have no sides" {
  var world = world_of("...", side_count: 0)
  world.tick()
  expect world.add_scout(red, cell(0, 0), 3) fails :no_such_side
  expect world.map(0) fails :no_such_side
  expect world.view(0) fails :no_such_side
  expect world.possible_cells(0, red) fails :no_such_side
}

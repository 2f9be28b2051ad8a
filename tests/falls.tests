// Scouts that fall. Each game is on one row, so a cell is given by its x.

import fog { Fall, Piece, ScoutId, Sighting, View, World }
import ../map/drawn { cell }
import ./games { blue, fog_of, green, red, row_of, run }

// Checks that a side lists blue as fallen, and in no other way.
fn check_fallen(world: World, side: u8, x: Int, tick: Int) {
  view = world.view(side)
  expect view.fallen == [Fall { scout: blue, cell: cell(x, 0), tick }]
  expect view.visible.all(piece => piece.scout != blue)
  expect view.stale.all(marker => marker.scout != blue) and not view.lost.has(blue)
  check_region(world, side, x, x)
}

fn check_lost(world: World, side: u8) {
  expect world.view(side).lost == [blue] and world.view(side).fallen.is_empty()
}

fn check_marker(world: World, side: u8, x: Int, tick: Int) {
  expect world.view(side).stale == [Sighting { scout: blue, cell: cell(x, 0), tick }]
  expect world.view(side).fallen.is_empty()
}

fn check_region(world: World, side: u8, first: Int, last: Int) {
  expect world.possible_cells(side, blue)
    == List.filled_by(last - first + 1, i => cell(first + i, 0))
}

fn check_blue_is_refused(edit world: World) {
  expect world.order(blue, cell(8, 0)) fails :no_such_scout
  expect world.order(blue, cell(99, 0)) fails :no_such_scout
  expect world.goal(blue) fails :no_such_scout
  expect world.remove_scout(blue) fails :no_such_scout
  expect world.add_scout(blue, cell(8, 0), 1) fails :number_in_use
}

test "a fallen scout is refused at once, and is listed as fallen from the next tick" {
  var world = row_of([(red, 0, 3), (blue, 2, 3)])
  world.tick()
  world.order(blue, cell(8, 0))
  before = world
  world.remove_scout(blue)
  check_blue_is_refused(edit world)
  for side in [u8(0), 1] {
    expect world.view(side) == before.view(side) and world.map(side) == before.map(side)
    expect world.view(side).visible.has(Piece { scout: blue, cell: cell(2, 0) })
    check_region(world, side, 2, 2)
  }

  for ticks in [1, 10] {
    run(edit world, ticks)
    check_blue_is_refused(edit world)
    expect fog_of(world, 1) == "------######"
    expect world.view(1).stale == [Sighting { scout: red, cell: cell(0, 0), tick: 1 }]
    for side in [u8(0), 1] { check_fallen(world, side, 2, tick: 2) }
  }
}

test "a scout that never existed can't be removed" {
  var world = row_of([(red, 0, 3), (blue, 2, 3)])
  expect world.remove_scout(ScoutId { side: 1, number: 2 }) fails :no_such_scout
  expect world.remove_scout(ScoutId { side: 9, number: 1 }) fails :no_such_scout
}

test "remains block neither sight nor steps" {
  var world = row_of([(red, 0, 3), (blue, 1, 1)])
  world.remove_scout(blue)
  world.tick()
  expect fog_of(world, 0) == "oooo########"
  world.order(red, cell(2, 0))
  run(edit world, 2)
  expect world.possible_cells(0, red) == [cell(2, 0)]
}

test "the region of a scout that fell unseen grows until its remains are found" {
  var world = row_of([(red, 0, 2), (blue, 2, 2)])
  world.tick()
  world.order(blue, cell(5, 0))
  run(edit world, 3)
  world.remove_scout(blue)
  run(edit world, 4)
  check_fallen(world, 1, 5, tick: 5)
  check_lost(world, 0)
  check_region(world, 0, 3, 9)

  world.order(red, cell(4, 0))
  run(edit world, 2)
  check_lost(world, 0)
  check_region(world, 0, 5, 11)
  world.tick()
  check_fallen(world, 0, 5, tick: 11)
}

test "remains in a forest are found only from beside them" {
  var world = row_of([(red, 2, 4), (blue, 3, 1)], "...T........")
  world.tick()
  world.order(red, cell(0, 0))
  run(edit world, 2)
  world.remove_scout(blue)
  run(edit world, 2)
  world.order(red, cell(2, 0))
  world.tick()
  check_marker(world, 0, 3, tick: 1)
  world.tick()
  check_fallen(world, 0, 3, tick: 7)
}

test "scouts may fall before they ever look, and are listed by side and number" {
  seventh = ScoutId { side: 1, number: 7 }
  var world = row_of([(red, 4, 1), (seventh, 5, 3), (blue, 5, 3)])
  world.remove_scout(seventh)
  world.remove_scout(blue)
  world.tick()
  for side in [u8(0), 1] {
    expect world.view(side).fallen
      == [blue, seventh].map(scout => Fall { scout, cell: cell(5, 0), tick: 1 })
  }

  expect fog_of(world, 1) == "############"
  expect world.possible_cells(1, red) fails :never_seen
}

test "news of a fall reaches an ally, but maps no ground and clears no other marker" {
  var world = row_of([(red, 0, 0), (blue, 5, 1), (green, 5, 0)])
  world.set_alliance(0, 1, true)
  world.tick()
  world.remove_scout(blue)
  world.order(green, cell(6, 0))
  world.tick()
  for side in [u8(0), 1] {
    check_fallen(world, side, 5, tick: 2)
    expect fog_of(world, side) == "o###---#####"
    expect world.view(side).stale == [Sighting { scout: green, cell: cell(5, 0), tick: 1 }]
  }
}

test "a new ally is told of a side's own fallen, but not of a fall that it only heard of" {
  var world = row_of([(red, 4, 1), (blue, 5, 1)])
  world.set_alliance(0, 1, true)
  world.tick()
  world.order(red, cell(0, 0))
  world.tick()
  world.remove_scout(blue)
  world.tick()
  check_fallen(world, 0, 5, tick: 3)

  world.set_alliance(0, 2, true)
  world.tick()
  check_fallen(world, 0, 5, tick: 3)
  check_marker(world, 2, 5, tick: 1)
  check_region(world, 2, 3, 8)

  world.set_alliance(1, 2, true)
  world.tick()
  check_fallen(world, 2, 5, tick: 3)
  expect world.possible_cells(3, blue) fails :never_seen
  expect world.view(3) == View { tick: 5, visible: [], stale: [], lost: [], fallen: [] }
}

test "a former ally isn't told of a fall, and once it is, parting doesn't undo that" {
  var world = row_of([(blue, 5, 1)])
  world.set_alliance(0, 1, true)
  world.tick()
  world.remove_scout(blue)
  world.set_alliance(0, 1, false)
  world.tick()
  check_marker(world, 0, 5, tick: 1)
  check_region(world, 0, 4, 6)

  world.set_alliance(0, 1, true)
  world.tick()
  check_fallen(world, 0, 5, tick: 2)
  world.set_alliance(0, 1, false)
  run(edit world, 3)
  check_fallen(world, 0, 5, tick: 2)
}

test "new allies who have both found the remains keep the earlier tick" {
  var world = row_of([(red, 2, 1), (blue, 5, 1), (green, 11, 1)])
  world.tick()
  world.remove_scout(blue)
  for id in [red, green] { world.order(id, cell(5, 0)) }
  world.tick()
  expect world.possible_cells(0, blue) fails :never_seen

  run(edit world, 5)
  for (side, tick) in [(u8(0), 3), (2, 6)] {
    expect world.view(side).visible == [red, green].map(scout => Piece { scout, cell: cell(5, 0) })
    check_fallen(world, side, 5, tick)
  }

  world.set_alliance(0, 2, true)
  world.tick()
  for side in [u8(0), 2] { check_fallen(world, side, 5, tick: 3) }
}

test "a side passes on the tick in which it found remains, and not the one in which it heard" {
  var world = row_of([(red, 1, 1), (blue, 5, 1)])
  world.set_alliance(0, 1, true)
  world.remove_scout(blue)
  world.tick()
  world.order(red, cell(4, 0))
  run(edit world, 4)
  world.set_alliance(0, 2, true)
  world.tick()
  check_fallen(world, 0, 5, tick: 1)
  check_fallen(world, 2, 5, tick: 4)
}

test "a new ally's older sighting doesn't bring a scout back to life" {
  var world = row_of([(red, 4, 1), (blue, 5, 1)])
  world.tick()
  world.order(red, cell(0, 0))
  world.order(blue, cell(7, 0))
  run(edit world, 2)
  world.remove_scout(blue)
  run(edit world, 2)
  check_marker(world, 0, 5, tick: 1)
  world.set_alliance(0, 1, true)
  world.tick()
  for side in [u8(0), 1] { check_fallen(world, side, 7, tick: 4) }
}

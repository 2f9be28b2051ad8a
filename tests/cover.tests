// What a side is told when there's cover between its scout and a rival.

import fog { Cell, Place, ScoutId, Sighting, World }
import ../map/drawn { cell, draw }
import ../map/grid { Extent }
import ./games { blue, fog_of, green, red, run, world_of }

const extent = Extent { width: 9, height: 9 }

// The cells where x + y = 6 are drawn with `mark`.
fn diagonal(mark: Str) -> Text {
  draw(extent, c => if c.x + c.y == 6 { mark } else { "." })
}

fn reds_place(world: World, at: Cell) -> Place { world.map(0)[at.y * extent.width + at.x] }

fn seen_by_red(world: World) -> List<ScoutId> { world.view(0).visible.map(piece => piece.scout) }

test "a slanting ridge hides a rival" {
  var world = world_of(diagonal("9"))
  world.add_scout(red, cell(2, 3), 12)
  world.add_scout(blue, cell(8, 6), 1)
  world.tick()
  expect seen_by_red(world) == [red]
  expect reds_place(world, cell(8, 6)) == :unexplored
  expect world.possible_cells(0, blue) fails :never_seen
}

test "a slanting line of trees hides two rivals from each other" {
  var world = world_of(diagonal("T"))
  world.add_scout(red, cell(1, 2), 12)
  world.add_scout(blue, cell(5, 6), 12)
  world.tick()
  expect world.possible_cells(0, blue) fails :never_seen
  expect world.possible_cells(1, red) fails :never_seen
}

test "a scout in a clearing watches all of it, and sees nothing outside" {
  var world = world_of("""
    .........
    ...TTT...
    ..T...T..
    .T.....T.
    .T.....T.
    .T.....T.
    ..T...T..
    ...TTT...
    .........
    """)
  world.add_scout(red, cell(4, 4), 12)
  world.tick()
  expect fog_of(world, 0)
    == """
      #########
      ###---###
      ##-ooo-##
      #-ooooo-#
      #-ooooo-#
      #-ooooo-#
      ##-ooo-##
      ###---###
      #########
      """.replace("\n", "")
}

test "markers behind a slanting ridge stay when the ally who saw them leaves" {
  var world = world_of(diagonal("9"))
  world.add_scout(red, cell(2, 3), 12)
  world.add_scout(blue, cell(8, 6), 1)
  world.add_scout(green, cell(8, 5), 1)
  world.set_alliance(red.side, green.side, true)
  world.tick()
  world.set_alliance(red.side, green.side, false)
  world.order(blue, cell(8, 8))
  run(edit world, 2)
  expect world.view(0).stale == [
    Sighting { scout: blue, cell: cell(8, 6), tick: 1 },
    Sighting { scout: green, cell: cell(8, 5), tick: 1 },
  ]
  expect world.possible_cells(0, blue).has(cell(8, 8))
}

test "a scout sees through a gap in a ridge" {
  var world = world_of(draw(extent, c => if c.x + c.y == 6 and c.x != 3 { "9" } else { "." }))
  world.add_scout(red, cell(1, 1), 12)
  world.add_scout(blue, cell(5, 5), 1)
  world.tick()
  expect seen_by_red(world) == [red, blue]
}

test "a scout watches the next cell across a slanting ridge, but not the one after" {
  var world = world_of(diagonal("9"))
  world.add_scout(red, cell(2, 3), 12)
  world.add_scout(blue, cell(3, 4), 1)
  world.tick()
  expect seen_by_red(world) == [red, blue]
  expect reds_place(world, cell(4, 5)) == :unexplored
}

test "deep in a forest, a scout sees just the eight cells around it" {
  var world = world_of("TTTTT\n".repeat(5))
  world.add_scout(red, cell(2, 2), 5)
  world.tick()
  expect fog_of(world, 0) == "#####" + "#ooo#".repeat(3) + "#####"
}

test "whether a tree hides a nearby rival doesn't depend on the range" {
  expect is_seen_past_a_tree(u8(each(4..=255))) == is_seen_past_a_tree(3)
}

fn is_seen_past_a_tree(range: u8) -> Bool {
  var world = world_of("........\n..T.....\n........")
  world.add_scout(red, cell(0, 0), range)
  world.add_scout(blue, cell(3, 1), 1)
  world.tick()
  seen_by_red(world).has(blue)
}

// Helpers for tests that play a game through the library's exports.

import fog { Cell, Place, RawTile, ScoutId, Tile, World }
import ../map/drawn { drawn_terrain }

pub const red = ScoutId { side: 0, number: 1 }
pub const second_red = ScoutId { side: 0, number: 2 }
pub const blue = ScoutId { side: 1, number: 1 }
pub const green = ScoutId { side: 2, number: 1 }

// Begins a game, on a map that's drawn as for `drawn_terrain`.
pub fn world_of(picture: Str, side_count: u8 = 3) -> World {
  terrain = drawn_terrain(picture)
  World.new(terrain.extent.width, terrain.extent.height, terrain.items.map(raw), side_count)
}

pub fn raw(tile: Tile) -> RawTile {
  RawTile { height: tile.height, ground: u8(Int(tile.ground)) }
}

pub fn run(edit world: World, ticks: Int) {
  for _ in 0..ticks { world.tick() }
}

// Returns a scout's goal, and checks that one that's none holds nothing.
pub fn goal_of(world: World, id: ScoutId) -> Cell? {
  goal = world.goal(id)
  if goal.is_some { return goal.value }
  expect goal.value == Cell { x: 0, y: 0 }
  none
}

// Draws a side's map on one line. `o` is watched, `-` is remembered and `#` is unexplored.
pub fn fog_of(world: World, side: u8) -> Text { world.map(side).map(mark_of).join("") }

fn mark_of(place: Place) -> Str {
  match place {
    :unexplored => "#"
    :remembered(_) => "-"
    :watched(_) => "o"
  }
}

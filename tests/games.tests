// Helpers for tests that play a game through the library's exports.

import fog { Cell, Place, RawTile, ScoutId, Tile, World }
import ../map/drawn { drawn_terrain }

pub const red = ScoutId { side: 0, number: 1 }
pub const second_red = ScoutId { side: 0, number: 2 }
pub const blue = ScoutId { side: 1, number: 1 }
pub const green = ScoutId { side: 2, number: 1 }

// Begins a game, on a map that's drawn as for `drawn_terrain`.
pub fn world_of(picture: Str, side_count: u8 = 3) -> World {
  terrain = drawn_terrain(picture)
  World.new(terrain.extent.width, terrain.extent.height, terrain.items.map(raw), side_count)
}

// Begins a game of four sides on one row. Each scout is given with its x and its range.
pub fn row_of(scouts: [(ScoutId, Int, u8)], picture: Str = "............") -> World {
  var world = world_of(picture, side_count: 4)
  for (id, x, range) in scouts { world.add_scout(id, Cell { x, y: 0 }, range) }
  world
}

pub fn raw(tile: Tile) -> RawTile {
  RawTile { height: tile.height, ground: u8(Int(tile.ground)) }
}

pub fn run(edit world: World, ticks: Int) {
  for _ in 0..ticks { world.tick() }
}

// Returns where a living scout really is, which its own side can see from its first tick.
pub fn cell_of(world: World, id: ScoutId) -> Cell {
  own = world.view(id.side).visible.first_where(piece => piece.scout == id)
  own?.cell else panic("a side can't see its own scout")
}

// Returns a scout's goal, and checks that one that's none holds nothing.
pub fn goal_of(world: World, id: ScoutId) -> Cell? {
  goal = world.goal(id)
  if goal.is_some { return goal.value }
  expect goal.value == Cell { x: 0, y: 0 }
  none
}

// Draws a side's map on one line. `o` is watched, `-` is remembered and `#` is unexplored.
pub fn fog_of(world: World, side: u8) -> Text { world.map(side).map(mark_of).join("") }

fn mark_of(place: Place) -> Str {
  match place {
    :unexplored => "#"
    :remembered(_) => "-"
    :watched(_) => "o"
  }
}

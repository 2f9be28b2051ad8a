// The ground, and where a scout can walk on it.

import ./grid { Cell, Direction, Grid, neighbor }

pub type Ground = grass | forest | water

// One cell's ground. Its height is in meters, without any trees.
pub data Tile { height: u8, ground: Ground }

// A tile as a game sends it, which may hold any two bytes. Its `ground` should be 0 for grass, 1
// for forest or 2 for water. If that were a Ground, any other byte from C would abort the process.
pub data RawTile { height: u8, ground: u8 }

// Returns none if there's no such ground.
pub fn RawTile.to_tile(self) -> Tile? {
  Tile { height: @height, ground: try Ground.all.get(@ground) }
}

// Whether a tile is the one that two bytes stand for. It's written apart from `to_tile`, which it
// checks.
pub spec fn Tile.is_sent_as(self, raw: RawTile) -> Bool {
  @height == raw.height
    and raw.ground == match @ground {
      :grass => 0
      :forest => 1
      :water => 2
    }
}

pub type Terrain = Grid<Tile>

// A greater difference in height than this, between neighboring cells, is a cliff.
export const max_climb = 2

// Returns whether a scout can walk between two neighboring tiles, which is the same both ways.
pub fn can_walk(a: Tile, b: Tile) -> Bool {
  a.ground != :water and b.ground != :water and (Int(a.height) - b.height).abs() <= max_climb
}

// Whether there's dry land at a cell.
pub spec fn is_land(terrain: Terrain, cell: Cell) -> Bool {
  terrain.extent.has(cell) and terrain.at(cell).ground != :water
}

// Whether a scout may really take a step. It's written apart from `can_walk`, which it checks.
pub spec fn is_step(terrain: Terrain, from: Cell, direction: Direction) -> Bool {
  is_land(terrain, from)
    and is_land(terrain, neighbor(from, direction))
    and -2 <= Int(terrain.at(from).height) - Int(terrain.at(neighbor(from, direction)).height) <= 2
}

// Whether a scout may really get from one cell to another in a tick.
pub spec fn is_move(terrain: Terrain, from: Cell, to: Cell) -> Bool {
  to == from or any way: Direction { is_step(terrain, from, way) and to == neighbor(from, way) }
}

// The ground, and where a scout can walk on it.

import ./grid { Cell, Direction, Grid, neighbor }

pub type Ground = grass | forest | water

// One cell's ground. Its height is in meters, without any trees.
pub data Tile { height: u8, ground: Ground }

pub type Terrain = Grid<Tile>

// A greater difference in height than this, between neighboring cells, is a cliff.
export const max_climb = 2

// Returns whether a scout can walk between two neighboring tiles, which is the same both ways.
pub fn can_walk(a: Tile, b: Tile) -> Bool {
  a.ground != :water and b.ground != :water and (Int(a.height) - b.height).abs() <= max_climb
}

// Whether there's dry land at a cell.
pub spec fn is_land(terrain: Terrain, cell: Cell) -> Bool {
  terrain.extent.has(cell) and terrain.at(cell).ground != :water
}

// Whether a scout may really take a step. It's written apart from `can_walk`, which it checks.
pub spec fn is_step(terrain: Terrain, from: Cell, direction: Direction) -> Bool {
  is_land(terrain, from)
    and is_land(terrain, neighbor(from, direction))
    and -2 <= Int(terrain.at(from).height) - Int(terrain.at(neighbor(from, direction)).height) <= 2
}

// Whether a scout may really get from one cell to another in a tick.
pub spec fn is_move(terrain: Terrain, from: Cell, to: Cell) -> Bool {
  to == from or any way: Direction { is_step(terrain, from, way) and to == neighbor(from, way) }
}

// The ground, and where a scout can walk on it.

import ./grid { Grid }

pub type Ground = grass | forest | water

// One cell's ground. Its height is in meters, without any trees.
pub data Tile { height: u8, ground: Ground }

pub type Terrain = Grid<Tile>

// A greater difference in height than this, between neighboring cells, is a cliff.
export const max_climb = 2

// Returns whether a scout can walk between two neighboring tiles, which is the same both ways.
pub fn can_walk(a: Tile, b: Tile) -> Bool {
  a.ground != :water and b.ground != :water and (Int(a.height) - b.height).abs() <= max_climb
}

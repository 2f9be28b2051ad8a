// The only way for a fact about the real world to reach a side's memory.

import ./map/cell_set { CellSet }
import ./map/grid { Cell }
import ./map/terrain { Terrain, Tile }
import ./sight { Sight }

// All that some scouts saw in one tick. Only this module can make one.
pub type Report { pub readonly ground: List<(Cell, Tile)>, pub readonly watched: CellSet }

pub fn Report.of(sight: Sight, terrain: Terrain) -> Report {
  Report {
    ground: sight.ground.cells().map(cell => (cell, terrain.at(cell))),
    watched: sight.watched,
  }
}

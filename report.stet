// The only way for a fact about the real world to reach a side's memory.

import ./map/cell_set { CellSet }
import ./map/grid { Cell }
import ./map/terrain { Terrain, Tile }
import ./scout { Scout, ScoutId }
import ./sight { Sight }

// A scout that's in sight.
pub data Piece { scout: ScoutId, cell: Cell }

// All that some scouts saw in one tick. Only this module can make one.
pub type Report {
  pub readonly ground: List<(Cell, Tile)>,
  pub readonly watched: CellSet,
  pub readonly pieces: List<Piece>,
}

pub fn Report.of(sight: Sight, terrain: Terrain, scouts: Map<ScoutId, Scout>) -> Report {
  var pieces = List<Piece>()
  for id, scout in scouts {
    if sight.watched.has(scout.cell) { pieces.push(Piece { scout: id, cell: scout.cell }) }
  }

  Report {
    ground: sight.ground.cells().map(cell => (cell, terrain.at(cell))),
    watched: sight.watched,
    pieces,
  }
}

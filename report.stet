// The only way for a fact about the real world to reach a side's memory.

import ./map/cell_set { CellSet }
import ./map/grid { Cell, Extent }
import ./map/terrain { Terrain, Tile }
import ./scout { Scout, ScoutId }
import ./sight { Sight }

// All that some scouts saw in one tick. Only this module can make one.
pub type Report {
  pub readonly ground: List<(Cell, Tile)>,
  pub readonly watched: CellSet,
  pub readonly pieces: Map<ScoutId, Cell>,
}
  claim every _, cell in @pieces { @watched.has(cell) }
  claim every (cell, _) in @ground { @watched.extent.has(cell) }

pub spec fn Report.extent(self) -> Extent { @watched.extent }

pub fn Report.of(sight: Sight, terrain: Terrain, scouts: Map<ScoutId, Scout>) -> Report {
  proved require sight.is_on(terrain.extent)

  // It has the real ground and pieces that are in sight, and no others.
  claim identical(result.watched, sight.watched)
  claim every (cell, tile) in result.ground {
    sight.ground.has(cell) and terrain.extent.has(cell) and tile == terrain.at(cell)
  }

  claim every cell: Cell {
    if sight.ground.has(cell) {
      any (seen, _) in result.ground { seen == cell }
    }
  }

  claim every id: ScoutId {
    result.pieces.get(id)
      == if scouts.get(id) is some(scout) and sight.watched.has(scout.cell) {
        some(scout.cell)
      } else {
        none
      }
  }

  var pieces = Map<ScoutId, Cell>()
  for id, scout in scouts {
    if sight.watched.has(scout.cell) { pieces[id] = scout.cell }
  }

  Report {
    ground: sight.ground.cells().map(cell => (cell, terrain.at(cell))),
    watched: sight.watched,
    pieces,
  }
}

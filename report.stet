// The only way for a fact about the real world to reach a side's memory.

import ./alliances { Alliances }
import ./map/cell_set { CellSet }
import ./map/grid { Cell, Extent }
import ./map/terrain { Terrain, Tile }
import ./scout { Scout, ScoutId }
import ./sight { Sight }

// All that some scouts saw or suffered in one tick. Only this module can make one.
pub type Report {
  pub readonly ground: List<(Cell, Tile)>,
  pub readonly watched: CellSet,
  pub readonly pieces: Map<ScoutId, Cell>,
  // The remains that they saw, and their own sides' fallen, whether or not that's news.
  pub readonly remains: List<(ScoutId, Cell)>,
}
  claim every _, cell in @pieces { @watched.has(cell) }
  claim every (_, cell) in @remains { @watched.extent.has(cell) }
  claim every (cell, _) in @ground { @watched.extent.has(cell) }

pub spec fn Report.extent(self) -> Extent { @watched.extent }

pub spec fn Report.has_remains_of(self, id: ScoutId) -> Bool {
  any (fallen, _) in @remains { fallen == id }
}

// `sight` is what the scouts of a side and its allies see.
pub fn Report.of(
  sight: Sight,
  side: u8,
  alliances: Alliances,
  terrain: Terrain,
  scouts: Map<ScoutId, Scout>,
) -> Report {
  proved require sight.is_on(terrain.extent),
    every id, scout in scouts { id.side <= 255 and terrain.extent.has(scout.cell) }

  // It has the real ground and pieces that are in sight, and no others.
  claim identical(result.watched, sight.watched)
  claim every (cell, tile) in result.ground {
    sight.ground.has(cell) and terrain.extent.has(cell) and tile == terrain.at(cell)
  }

  claim every cell: Cell {
    if sight.ground.has(cell) {
      any (seen, _) in result.ground { seen == cell }
    }
  }

  claim every id: ScoutId {
    result.pieces.get(id)
      == if scouts.get(id) is some(scout)
          and not scout.has_fallen
          and sight.watched.has(scout.cell) {
            some(scout.cell)
          } else {
            none
          }
  }

  // It has the remains that are in sight or are a friend's, where they really are, and no others.
  claim every (id, cell) in result.remains { scouts.get(id)?.cell == cell }
  claim every id: ScoutId {
    result.has_remains_of(id) == is_fall_reported(id, sight, side, alliances, scouts)
  }

  var pieces = Map<ScoutId, Cell>(), remains = List<(ScoutId, Cell)>()
  for id, scout in scouts {
    invariant every (fallen, cell) in remains {
      is_fall_reported(fallen, sight, side, alliances, scouts) and scouts[fallen].cell == cell
    }

    invariant every done, other in scouts {
      if not _rest.has(done) and is_fall_reported(done, sight, side, alliances, scouts) {
        remains.has((done, other.cell))
      }
    }

    is_watched = sight.watched.has(scout.cell)
    if not scout.has_fallen {
      if is_watched { pieces[id] = scout.cell }
    } else if is_watched or id.side == side or alliances.has(side, u8(id.side)) {
      remains.push((id, scout.cell))
    }
  }

  Report {
    ground: sight.ground.cells().map(cell => (cell, terrain.at(cell))),
    watched: sight.watched,
    pieces,
    remains,
  }
}

pub spec fn is_fall_reported(
  id: ScoutId,
  sight: Sight,
  side: u8,
  alliances: Alliances,
  scouts: Map<ScoutId, Scout>,
) -> Bool {
  scouts.get(id) is some(scout)
    and scout.has_fallen
    and (sight.watched.has(scout.cell) or alliances.are_friends(side, id.side))
}

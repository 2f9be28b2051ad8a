// Which steps between neighboring cells are open. A step is open both ways or neither.

import ./cell_set { CellSet }
import ./grid { Cell, Direction, Extent, neighbor }

// Each set has the cells from which a step in its direction is open.
pub type Passages { eastward: CellSet, southward: CellSet }

// Opens every step that stays on the map.
pub fn Passages.all(extent: Extent) -> Passages {
  Passages {
    eastward: CellSet.corner(extent, Int(extent.width) - 1, extent.height),
    southward: CellSet.corner(extent, extent.width, Int(extent.height) - 1),
  }
}

pub fn Passages.is_open(self, from: Cell, direction: Direction) -> Bool {
  match direction {
    :east => @eastward.has(from)
    :south => @southward.has(from)
    :west => @eastward.has(neighbor(from, :west))
    :north => @southward.has(neighbor(from, :north))
  }
}

pub fn Passages.close(edit self, from: Cell, direction: Direction) {
  match direction {
    :east => @eastward.remove(from)
    :south => @southward.remove(from)
    :west => @eastward.remove(neighbor(from, :west))
    :north => @southward.remove(neighbor(from, :north))
  }
}

// Returns the cells that are at most one open step from `cells`, apart from those in `excluded`.
pub fn Passages.reach(self, cells: CellSet, excluded: CellSet) -> CellSet {
  cells.spread(@eastward, @southward, excluded)
}

// Which steps between neighboring cells are open. A step is open both ways or neither.

import ./cell_set { CellSet, stays_on_map }
import ./grid { Cell, Direction, Extent, is_near_a_map, neighbor, opposite }

// Each set has the cells from which a step in its direction is open.
pub type Passages { eastward: CellSet, southward: CellSet }
  where eastward.extent == southward.extent
  claim stays_on_map(@eastward, :east) and stays_on_map(@southward, :south)

pub spec fn Passages.extent(self) -> Extent { @eastward.extent }

// Opens every step that stays on the map.
pub fn Passages.all(extent: Extent) -> Passages {
  claim result.extent() == extent
  claim every from: Cell {
    every way: Direction {
      if extent.has(from) { result.is_open(from, way) == extent.has(neighbor(from, way)) }
    }
  }

  Passages {
    eastward: CellSet.corner(extent, Int(extent.width) - 1, extent.height),
    southward: CellSet.corner(extent, extent.width, Int(extent.height) - 1),
  }
}

pub fn Passages.is_open(self, from: Cell, direction: Direction) -> Bool {
  proved require is_near_a_map(from)

  match direction {
    :east => @eastward.has(from)
    :south => @southward.has(from)
    :west => @eastward.has(neighbor(from, :west))
    :north => @southward.has(neighbor(from, :north))
  }
}

pub fn Passages.close(edit self, from: Cell, direction: Direction) {
  proved require @extent().has(from)
  claim @extent() == (old self).extent()
  claim every cell: Cell {
    every way: Direction {
      if @extent().has(cell) {
        @is_open(cell, way)
          == ((old self).is_open(cell, way)
            and not (cell == from and way == direction)
            and not (neighbor(cell, way) == from and way == opposite(direction)))
      }
    }
  }

  match direction {
    :east => @eastward.remove(from)
    :south => @southward.remove(from)
    :west => @eastward.remove(neighbor(from, :west))
    :north => @southward.remove(neighbor(from, :north))
  }
}

// Returns the cells that are at most one open step from `cells`, apart from those in `excluded`.
pub fn Passages.reach(self, cells: CellSet, excluded: CellSet) -> CellSet {
  proved require cells.extent == @extent(), excluded.extent == @extent()
  claim result.extent == @extent()
  claim every cell: Cell {
    result.has(cell)
      == (@extent().has(cell)
        and not excluded.has(cell)
        and (cells.has(cell)
          or any way: Direction { @is_open(cell, way) and cells.has(neighbor(cell, way)) }))
  }

  cells.spread(@eastward, @southward, excluded)
}

pub proof fn same_steps(a: Passages, b: Passages) {
  require a.extent() == b.extent()
  require every cell: Cell {
    if a.extent().has(cell) {
      a.is_open(cell, :east) == b.is_open(cell, :east)
        and a.is_open(cell, :south) == b.is_open(cell, :south)
    }
  }

  claim identical(a, b)

  cell_set.same_cells(a.eastward, b.eastward)
  cell_set.same_cells(a.southward, b.southward)
}

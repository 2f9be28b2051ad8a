// A side's remembered map of the ground.

import ./map/cell_set { CellSet }
import ./map/grid { Cell, Direction, Extent, Grid, neighbor }
import ./map/passages { Passages }
import ./map/terrain { Tile, can_walk }
import ./report { Report }

// A count of the calls of `tick`.
pub type Tick = Int where it >= 0

// What a side knows of one cell.
pub type Place =
  | unexplored
  // Its ground has been seen, but a rival could be in it now without being seen.
  | remembered(Tile)
  // Any piece that's in it now is visible.
  | watched(Tile)

pub type Chart {
  pub readonly now: Tick,
  tiles: Grid<Tile?>,
  // The last tick at which each cell was watched. Nothing is seen before tick 1, so 0 means never.
  watched_at: Grid<Tick>,
  // These two follow from the tiles. A step is open until they rule it out.
  pub readonly passages: Passages,
  pub readonly water: CellSet,
}

pub fn Chart.blank(extent: Extent) -> Chart {
  Chart {
    now: 0,
    tiles: Grid<Tile?>.filled(extent, none),
    watched_at: Grid<Tick>.filled(extent, 0),
    passages: Passages.all(extent),
    water: CellSet.empty(extent),
  }
}

// Moves on to the next tick, in which this was seen.
pub fn Chart.advance(edit self, report: Report) {
  @now += 1
  for (cell, tile) in report.ground { @record(cell, tile) }
  for cell in report.watched.cells() { @watched_at.set(cell, @now) }
}

// Adds all that's on another chart of the same tick.
pub fn Chart.absorb(edit self, other: Chart) {
  require other.now == @now, other.extent() == @extent()

  for y in 0..Int(@extent().height) {
    for x in 0..Int(@extent().width) {
      cell = Cell { x, y }
      if other.tile(cell) is some(tile) { @record(cell, tile) }
      @watched_at.set(cell, max(@last_watched(cell), other.last_watched(cell)))
    }
  }
}

fn Chart.record(edit self, cell: Cell, tile: Tile) {
  if @tiles.at(cell) is not none { return }
  @tiles.set(cell, tile)
  if tile.ground == :water { @water.add(cell) }
  for direction in Direction.all {
    if is_blocked(tile, @tile(neighbor(cell, direction))) { @passages.close(cell, direction) }
  }
}

fn is_blocked(from: Tile, to: Tile?) -> Bool {
  if to is some(known) { not can_walk(from, known) } else { from.ground == :water }
}

pub fn Chart.extent(self) -> Extent { @tiles.extent }

// Returns none for a cell that's unexplored, or off the map.
pub fn Chart.tile(self, cell: Cell) -> Tile? {
  if @extent().has(cell) { @tiles.at(cell) } else { none }
}

// Returns 0 if the cell has never been watched.
pub fn Chart.last_watched(self, cell: Cell) -> Tick { @watched_at.at(cell) }

// Returns false only if the chart shows that this step is impossible.
pub fn Chart.may_walk(self, from: Cell, direction: Direction) -> Bool {
  @passages.is_open(from, direction)
}

// Returns true only if the chart shows that this step is possible.
pub fn Chart.shows_way(self, from: Cell, direction: Direction) -> Bool {
  @tile(from) is some(a) and @tile(neighbor(from, direction)) is some(b) and can_walk(a, b)
}

// Lists what's known of each cell, in rows from the north.
pub fn Chart.places(self) -> List<Place> {
  List.filled_by(@tiles.items.size, i => match @tiles.items[i] {
    none => Place.unexplored
    some(tile) => if @watched_at.items[i] == @now { :watched(tile) } else { :remembered(tile) }
  })
}

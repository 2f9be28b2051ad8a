// A side's remembered map of the ground.

import ./map/grid { Cell, Direction, Extent, Grid, neighbor }
import ./map/terrain { Tile, can_walk }
import ./report { Report }

// A count of the calls of `tick`.
pub type Tick = Int where it >= 0

// What a side knows of one cell.
pub type Place =
  | unexplored
  // Its ground has been seen, but a rival could be in it now without being seen.
  | remembered(Tile)
  // Any piece that's in it now is visible.
  | watched(Tile)

pub type Chart {
  pub readonly now: Tick,
  tiles: Grid<Tile?>,
  // The last tick at which each cell was watched. Nothing is seen before tick 1, so 0 means never.
  watched_at: Grid<Tick>,
}

pub fn Chart.blank(extent: Extent) -> Chart {
  Chart {
    now: 0,
    tiles: Grid<Tile?>.filled(extent, none),
    watched_at: Grid<Tick>.filled(extent, 0),
  }
}

// Moves on to the next tick, in which this was seen.
pub fn Chart.advance(edit self, report: Report) {
  @now += 1
  for (cell, tile) in report.ground { @tiles.set(cell, tile) }
  for cell in report.watched.cells() { @watched_at.set(cell, @now) }
}

pub fn Chart.extent(self) -> Extent { @tiles.extent }

// Returns none for a cell that's unexplored, or off the map.
pub fn Chart.tile(self, cell: Cell) -> Tile? {
  if @extent().has(cell) { @tiles.at(cell) } else { none }
}

// Returns 0 if the cell has never been watched.
pub fn Chart.last_watched(self, cell: Cell) -> Tick { @watched_at.at(cell) }

// Returns false only if the chart shows that this step is impossible.
pub fn Chart.may_walk(self, from: Cell, direction: Direction) -> Bool {
  to = neighbor(from, direction)
  @extent().has(from) and @extent().has(to) and may_join(@tiles.at(from), @tiles.at(to))
}

// Returns true only if the chart shows that this step is possible.
pub fn Chart.shows_way(self, from: Cell, direction: Direction) -> Bool {
  @tile(from) is some(a) and @tile(neighbor(from, direction)) is some(b) and can_walk(a, b)
}

fn may_join(a: Tile?, b: Tile?) -> Bool {
  if a is some(first) and b is some(second) { return can_walk(first, second) }
  a?.ground != :water and b?.ground != :water
}

// Lists what's known of each cell, in rows from the north.
pub fn Chart.places(self) -> List<Place> {
  List.filled_by(@tiles.items.size, i => match @tiles.items[i] {
    none => Place.unexplored
    some(tile) => if @watched_at.items[i] == @now { :watched(tile) } else { :remembered(tile) }
  })
}

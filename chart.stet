// A side's remembered map of the ground.

import ./map/grid { Cell, Extent, Grid }
import ./map/terrain { Tile }
import ./report { Report }

// A count of the calls of `tick`.
pub type Tick = Int where it >= 0

// What a side knows of one cell.
pub type Place =
  | unexplored
  // Its ground has been seen, but a rival could be in it now without being seen.
  | remembered(Tile)
  // Any piece that's in it now is visible.
  | watched(Tile)

pub type Chart {
  pub readonly now: Tick,
  tiles: Grid<Tile?>,
  // The last tick at which each cell was watched. Nothing is seen before tick 1, so 0 means never.
  watched_at: Grid<Tick>,
}

pub fn Chart.blank(extent: Extent) -> Chart {
  Chart {
    now: 0,
    tiles: Grid<Tile?>.filled(extent, none),
    watched_at: Grid<Tick>.filled(extent, 0),
  }
}

// Moves on to the next tick, in which this was seen.
pub fn Chart.advance(edit self, report: Report) {
  @now += 1
  for (cell, tile) in report.ground { @tiles.set(cell, tile) }
  for cell in report.watched.cells() { @watched_at.set(cell, @now) }
}

// Lists what's known of each cell, in rows from the north.
pub fn Chart.places(self) -> List<Place> {
  List.filled_by(@tiles.items.size, i => match @tiles.items[i] {
    none => Place.unexplored
    some(tile) => if @watched_at.items[i] == @now { :watched(tile) } else { :remembered(tile) }
  })
}

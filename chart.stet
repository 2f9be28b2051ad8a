// A side's remembered map of the ground.

import ./map/cell_set { CellSet }
import ./map/grid { Cell, Direction, Extent, Grid, is_near_a_map, neighbor }
import ./map/passages { Passages }
import ./map/terrain { Terrain, Tile, can_walk, is_land, is_step }
import ./report { Report }

// A count of the calls of `tick`.
pub type Tick = Int where it >= 0

// What a side knows of one cell.
pub type Place =
  | unexplored
  // Its ground has been seen, but a rival could be in it now without being seen.
  | remembered(Tile)
  // Any piece that's in it now is visible.
  | watched(Tile)

pub type Chart {
  pub readonly now: Tick,
  tiles: Grid<Tile?>,
  // The last tick at which each cell was watched. Nothing is seen before tick 1, so 0 means never.
  watched_at: Grid<Tick>,
  // These two follow from the tiles. A step is open until they rule it out.
  pub readonly passages: Passages,
  pub readonly water: CellSet,
}
  claim @watched_at.extent == @tiles.extent and @passages.extent() == @tiles.extent
  claim every cell: Cell {
    if @tiles.extent.has(cell) { @watched_at.at(cell) <= @now }
  }
  claim @water.extent == @tiles.extent
    and every cell: Cell { @water.has(cell) == (@tile(cell)?.ground == :water) }
  // A step is closed just when the tiles rule it out.
  claim every cell: Cell {
    every way: Direction {
      if @tiles.extent.has(cell) and @tiles.extent.has(neighbor(cell, way)) {
        @passages.is_open(cell, way) != is_barrier(@tiles.at(cell), @tiles.at(neighbor(cell, way)))
      }
    }
  }

spec fn is_barrier(a: Tile?, b: Tile?) -> Bool {
  a?.ground == :water
    or b?.ground == :water
    or (a is some(first) and b is some(second) and not can_walk(first, second))
}

// Whether all the ground on the chart is as it really is.
pub spec fn Chart.fits(self, terrain: Terrain) -> Bool {
  @extent() == terrain.extent and every cell: Cell {
    if @tile(cell) is some(tile) { tile == terrain.at(cell) }
  }
}

// Whether it has all the ground that's on an earlier chart, and has forgotten no look at a cell.
pub spec fn Chart.keeps(self, earlier: Chart) -> Bool {
  @extent() == earlier.extent() and every cell: Cell {
    (earlier.tile(cell) is none or @tile(cell) == earlier.tile(cell))
      and @last_watched(cell) >= earlier.last_watched(cell)
  }
}

// Whether two charts say the same of each cell.
pub spec fn Chart.is_like(self, other: Chart) -> Bool {
  @now == other.now and @extent() == other.extent() and every cell: Cell {
    @tile(cell) == other.tile(cell) and @last_watched(cell) == other.last_watched(cell)
  }
}

// A chart holds nothing but what it says of each cell.
pub proof fn like_charts_are_identical(a: Chart, b: Chart) {
  require a.is_like(b)
  claim identical(a, b)

  grid.same_items(a.tiles, b.tiles)
  grid.same_items(a.watched_at, b.watched_at)
  cell_set.same_cells(a.water, b.water)
  passages.same_steps(a.passages, b.passages)
}

// A true chart never rules out a place that a scout could stand in, or a step that it could take.
pub proof fn allows_the_truth(chart: Chart, terrain: Terrain) {
  require chart.fits(terrain)
  claim every cell: Cell {
    if is_land(terrain, cell) { not chart.water.has(cell) }
  }

  claim every cell: Cell {
    every way: Direction {
      if is_step(terrain, cell, way) { chart.passages.is_open(cell, way) }
    }
  }
}

pub fn Chart.blank(extent: Extent) -> Chart {
  claim result.now == 0 and result.extent() == extent
  claim every cell: Cell { result.tile(cell) is none }

  Chart {
    now: 0,
    tiles: Grid<Tile?>.filled(extent, none),
    watched_at: Grid<Tick>.filled(extent, 0),
    passages: Passages.all(extent),
    water: CellSet.empty(extent),
  }
}

// Moves on to the next tick, in which this was seen.
pub fn Chart.advance(edit self, report: Report) {
  proved require report.extent() == @extent()
  claim @is_advanced(old self, report)

  @now = @now.checked_add(1) else out_of_ticks()
  for done, (cell, tile) in report.ground {
    invariant every i in 0..done { @tile(report.ground[i].0) is not none }

    @record(cell, tile)
  }

  watched = report.watched.cells()
  for done, cell in watched {
    invariant every other: Cell {
      @last_watched(other)
        == if watched[..done].has(other) { @now } else { (old self).last_watched(other) }
    }

    @watched_at.set(cell, @now)
  }
}

// At a billion ticks a second, this would take 292 years.
pub fn out_of_ticks() -> never { panic("a game can't have more than 2^63 - 1 ticks") }

// Whether this is the next tick's chart, with all that's in the report and nothing else new.
pub spec fn Chart.is_advanced(self, before: Chart, report: Report) -> Bool {
  @now == before.now + 1
    and @keeps(before)
    and (every (cell, _) in report.ground { @tile(cell) is not none })
    and every cell: Cell {
      (if @tile(cell) is some(tile) {
        before.tile(cell) == tile or report.ground.has((cell, tile))
      })
        and @last_watched(cell)
          == if report.watched.has(cell) { @now } else { before.last_watched(cell) }
    }
}

// Adds all that's on another chart of the same tick.
pub fn Chart.absorb(edit self, other: Chart) {
  require other.now == @now, other.extent() == @extent()
  claim @now == old @now and @keeps(old self)
  claim @is_merged(old self, other, Cell { x: 0, y: @extent().height })

  for y in 0..Int(@extent().height) {
    invariant @is_merged(old self, other, Cell { x: 0, y })

    for x in 0..Int(@extent().width) {
      invariant @is_merged(old self, other, Cell { x, y })

      cell = Cell { x, y }
      if other.tile(cell) is some(tile) { @record(cell, tile) }
      @watched_at.set(cell, max(@last_watched(cell), other.last_watched(cell)))
    }
  }
}

// Whether this is `ours` with all that `theirs` has on the cells before `next`.
pub spec fn Chart.is_merged(self, ours: Chart, theirs: Chart, next: Cell) -> Bool {
  every cell: Cell {
    if cell.y < next.y or cell.y == next.y and cell.x < next.x {
      @tile(cell) == (ours.tile(cell) else theirs.tile(cell))
        and @last_watched(cell) == max(ours.last_watched(cell), theirs.last_watched(cell))
    } else {
      @tile(cell) == ours.tile(cell) and @last_watched(cell) == ours.last_watched(cell)
    }
  }
}

fn Chart.record(edit self, cell: Cell, tile: Tile) {
  proved require @extent().has(cell)
  claim @now == old @now
    and @extent() == (old self).extent()
    and identical(@watched_at, old @watched_at)
  claim every other: Cell {
    @tile(other)
      == if other == cell { some((old self).tile(cell) else tile) } else { (old self).tile(other) }
  }

  if @tiles.at(cell) is not none { return }
  @tiles.set(cell, tile)
  if tile.ground == :water { @water.add(cell) }
  for direction in Direction.all {
    next = @tiles.get(neighbor(cell, direction)) else continue
    if is_blocked(tile, next) { @passages.close(cell, direction) }
  }
}

fn is_blocked(from: Tile, to: Tile?) -> Bool {
  if to is some(known) { not can_walk(from, known) } else { from.ground == :water }
}

pub fn Chart.extent(self) -> Extent { @tiles.extent }

// Returns none for a cell that's unexplored, or off the map.
pub fn Chart.tile(self, cell: Cell) -> Tile? {
  if @extent().has(cell) { @tiles.at(cell) } else { none }
}

// Returns 0 if the cell has never been watched.
pub fn Chart.last_watched(self, cell: Cell) -> Tick {
  if @extent().has(cell) { @watched_at.at(cell) } else { 0 }
}

// Returns false only if the chart shows that this step is impossible.
pub fn Chart.may_walk(self, from: Cell, direction: Direction) -> Bool {
  proved require is_near_a_map(from)

  // The claims about routes are in terms of this function, so it's these that tie them to the map.
  spec to = neighbor(from, direction)
  claim result
    == (@extent().has(from) and @extent().has(to) and not is_barrier(@tile(from), @tile(to)))
  claim every terrain: Terrain {
    if @fits(terrain) and is_step(terrain, from, direction) { result }
  }

  @passages.is_open(from, direction)
}

// Returns whether the chart shows that this step is possible.
pub fn Chart.shows_way(self, from: Cell, direction: Direction) -> Bool {
  claim every terrain: Terrain {
    if @fits(terrain) {
      result
        == (@tile(from) is not none
          and @tile(neighbor(from, direction)) is not none
          and is_step(terrain, from, direction))
    }
  }

  @tile(from) is some(a) and @tile(neighbor(from, direction)) is some(b) and can_walk(a, b)
}

// Lists what's known of each cell, in rows from the north.
pub fn Chart.places(self) -> List<Place> {
  claim result.size == @extent().area()
  claim every cell: Cell {
    if @extent().has(cell) {
      match result[cell.y * @extent().width + cell.x] {
        :unexplored => @tile(cell) is none
        :remembered(tile) => @tile(cell) == tile and @last_watched(cell) < @now
        :watched(tile) => @tile(cell) == tile and @last_watched(cell) == @now
      }
    }
  }

  List.filled_by(@tiles.items.size, i => match @tiles.items[i] {
    none => Place.unexplored
    some(tile) => if @watched_at.items[i] == @now { :watched(tile) } else { :remembered(tile) }
  })
}

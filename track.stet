// What a side knows of one scout.

import ./chart { Chart, Tick }
import ./map/cell_set { CellSet }
import ./map/grid { Cell, Direction, Extent, neighbor }

pub data Track {
  // Where and when it was last seen, or else where it fell and when the side learned that.
  cell: Cell,
  tick: Tick,
  // Where it could be now. It's none while the scout is in sight, and once it's known to have
  // fallen, which saves a bit for each cell.
  region: CellSet? = none,
  has_fallen: Bool = false,
}

pub spec fn Track.is_on(self, extent: Extent) -> Bool {
  extent.has(@cell) and (@region?.extent else extent) == extent
}

// Whether it has a region just when the scout is out of sight, and isn't known to have fallen.
pub spec fn Track.is_kept_at(self, now: Int) -> Bool {
  @tick <= now and (@region is none) == (@has_fallen or @tick == now)
}

// Whether the scout could be in a cell.
pub spec fn Track.allows(self, cell: Cell) -> Bool {
  if @region is some(region) { region.has(cell) } else { cell == @cell }
}

pub spec fn Track.allows_only(self, cell: Cell) -> Bool {
  every other: Cell { @allows(other) == (other == cell) }
}

// Whether the scout could be in a cell after one more tick.
pub spec fn Track.reaches(self, cell: Cell, chart: Chart) -> Bool {
  chart.extent().has(cell)
    and (@allows(cell) or any way: Direction {
      chart.passages.is_open(cell, way) and @allows(neighbor(cell, way))
    })
}

// Allows for a step that nobody saw. It goes by the chart, since the region's shape would give the
// real terrain away.
pub fn Track.widen(edit self, chart: Chart, ruled_out: CellSet) {
  proved require @is_on(chart.extent()), ruled_out.extent == chart.extent()
  claim @is_on(chart.extent())
  claim @cell == old @cell and @tick == old @tick and @region is not none
  claim @has_fallen == old @has_fallen
  claim every cell: Cell {
    @allows(cell) == ((old self).reaches(cell, chart) and not ruled_out.has(cell))
  }

  before = @region.take() else CellSet.only(chart.extent(), @cell)
  @region = chart.passages.reach(before, ruled_out)
}

// Keeps the later sighting, and only the cells that both tracks allow. If either knows that the
// scout has fallen, it keeps just the earlier news of that.
pub fn Track.combine(edit self, other: Track, extent: ProofOnly<Extent>, now: ProofOnly<Tick>) {
  proved require @is_on(extent), other.is_on(extent)
  proved require @is_kept_at(now), other.is_kept_at(now)
  claim @is_on(extent) and @is_kept_at(now) and @is_overlap(old self, other)
  claim @has_news_of(old self, other)

  if other.has_fallen and (not @has_fallen or other.tick < @tick) { self = other }
  if @has_fallen { return }

  if other.tick > @tick { (@cell, @tick) = (other.cell, other.tick) }
  if other.region is some(theirs) {
    if edit @region is some(ours) { ours.retain_all(theirs) }
  } else {
    @region = none
  }
}

// Whether it has the earlier fall of two tracks, or if neither has one, the later sighting.
pub spec fn Track.has_news_of(self, a: Track, b: Track) -> Bool {
  is_from_b = match (a.has_fallen, b.has_fallen) {
    (false, false) => b.tick > a.tick
    (true, true) => b.tick < a.tick
    else => b.has_fallen
  }

  source = if is_from_b { b } else { a }
  (@cell, @tick, @has_fallen) == (source.cell, source.tick, source.has_fallen)
}

// Whether it allows just the cells that two tracks both do, provided that they share one.
pub spec fn Track.is_overlap(self, a: Track, b: Track) -> Bool {
  opaque
  every shared: Cell {
    if a.allows(shared) and b.allows(shared) {
      every cell: Cell { @allows(cell) == (a.allows(cell) and b.allows(cell)) }
    }
  }
}

// Returns the only cell that the scout could be in, or if there are several, where it was last
// seen.
pub fn Track.whereabouts(self) -> Cell {
  claim every cell: Cell {
    if @allows_only(cell) { result == cell }
  }

  claim result == @cell or @allows_only(result)

  @region?.only_cell() else @cell
}

// Lists where the scout could be, in rows from the north.
pub fn Track.possible_cells(self) -> List<Cell> {
  claim every cell: Cell { result.has(cell) == @allows(cell) }

  if @region is some(region) { region.cells() } else { [@cell] }
}

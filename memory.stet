// All that a side knows. It's made from reports alone, so it can't depend on what they leave out.

import ./chart { Chart, Tick }
import ./map/cell_set { CellSet }
import ./map/grid { Cell, Extent }
import ./report { Report }
import ./scout { ScoutId }

// A scout that's in sight.
pub data Piece { scout: ScoutId, cell: Cell }

// Where and when a scout was last seen.
pub data Sighting { scout: ScoutId, cell: Cell, tick: Tick }

// The scouts that a side has ever seen. Each is in one of the lists, which are sorted by side and
// then by number.
pub data View {
  tick: Tick,
  // Those in sight now, including the side's own.
  visible: List<Piece>,
  // Stale markers, for those out of sight whose last known cell hasn't been seen into since.
  stale: List<Sighting>,
  // Those that have no marker, because their last known cell has been seen without them.
  lost: List<ScoutId>,
}

// What's known of one scout.
type Track {
  // Where and when it was last seen.
  cell: Cell,
  tick: Tick,
  // Where it could be now. It's none while the scout is in sight, which saves a bit for each cell.
  region: CellSet? = none,
}

pub type Memory { pub readonly chart: Chart, tracks: Map<ScoutId, Track> }

pub fn Memory.blank(extent: Extent) -> Memory {
  Memory { chart: Chart.blank(extent), tracks: Map() }
}

// Moves on to the next tick, in which this was seen.
pub fn Memory.advance(edit self, report: Report) {
  @chart.advance(report)
  for scout, cell in report.pieces { @tracks[scout] = Track { cell, tick: @chart.now } }

  var ruled_out = copy report.watched
  ruled_out.add_all(@chart.water)
  for _, edit track in @tracks {
    if track.tick < @chart.now { track.widen(@chart, ruled_out) }
  }
}

// Allows for a step that nobody saw. It goes by the chart, since the region's shape would give the
// real terrain away.
fn Track.widen(edit self, chart: Chart, ruled_out: CellSet) {
  before = @region.take() else CellSet.only(chart.extent(), @cell)
  @region = chart.passages.reach(before, ruled_out)
}

// Adds all that another memory of the same tick holds.
pub fn Memory.absorb(edit self, other: Memory) {
  @chart.absorb(other.chart)
  for scout, theirs in other.tracks {
    if edit @tracks.get(scout) is some(ours) {
      ours.combine(theirs)
    } else {
      @tracks[scout] = theirs
    }
  }
}

// Keeps the later sighting, and only the cells that both tracks allow.
fn Track.combine(edit self, other: Track) {
  if other.tick > @tick { (@cell, @tick) = (other.cell, other.tick) }
  if other.region is some(theirs) {
    if edit @region is some(ours) { ours.retain_all(theirs) }
  } else {
    @region = none
  }
}

// Lists where a scout could be, in rows from the north. Returns none if it has never been seen.
pub fn Memory.possible_cells(self, scout: ScoutId) -> List<Cell>? {
  track = try @tracks.get(scout)
  if track.region is some(region) { region.cells() } else { [track.cell] }
}

pub fn Memory.view(self) -> View {
  var visible = List<Piece>(), stale = List<Sighting>(), lost = List<ScoutId>()

  // Unsorted, the tracks would show the order in which the game added its scouts.
  for scout in @tracks.keys().sorted_by(id => (id.side, id.number)) {
    Track { cell, tick, .. } = @tracks[scout]
    if tick == @chart.now {
      visible.push(Piece { scout, cell })
    } else if @chart.last_watched(cell) > tick {
      lost.push(scout)
    } else {
      stale.push(Sighting { scout, cell, tick })
    }
  }

  View { tick: @chart.now, visible, stale, lost }
}

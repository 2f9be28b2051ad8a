// All that a side knows. It's made from reports alone, so it can't depend on what they leave out.

part proofs/memory

import ./chart { Chart, Tick }
import ./map/cell_set
import ./map/grid { Cell, Direction, Extent, neighbor }
import ./map/terrain { Terrain, is_land, is_step }
import ./report { Report }
import ./scout { Scout, ScoutId }
import ./track { Track }

// A scout that's in sight.
pub data Piece { scout: ScoutId, cell: Cell }

// Where and when a scout was last seen.
pub data Sighting { scout: ScoutId, cell: Cell, tick: Tick }

// Where a scout fell, and the tick in which a side learned of it.
pub data Fall { scout: ScoutId, cell: Cell, tick: Tick }

// The scouts that a side has ever seen or been told of. Each is in one of the lists, which are
// sorted by side and then by number.
pub data View {
  tick: Tick,
  // Those in sight now, including the side's own.
  visible: List<Piece>,
  // Stale markers, for those out of sight whose last known cell hasn't been seen into since.
  stale: List<Sighting>,
  // Those that have no marker, because their last known cell has been seen without them.
  lost: List<ScoutId>,
  // Those that it knows have fallen, including its own.
  fallen: List<Fall> = [],
}

pub type Memory { pub readonly chart: Chart, pub readonly tracks: Map<ScoutId, Track> }
  claim every _, track in @tracks { track.is_on(@chart.extent()) }
  claim every _, track in @tracks {
    track.has_fallen or track.tick <= @chart.last_watched(track.cell)
  }
  claim every _, track in @tracks { track.is_kept_at(@chart.now) }

// Whether all that it says of the ground and of falls is true, and each scout is somewhere that it
// allows.
pub spec fn Memory.fits(self, terrain: Terrain, scouts: Map<ScoutId, Scout>) -> Bool {
  @chart.fits(terrain) and every id, track in @tracks {
    scouts.get(id) is some(scout)
      and track.allows(scout.cell)
      and (scout.has_fallen or not track.has_fallen)
  }
}

// The same, once the scouts have moved and before anyone has looked.
pub spec fn Memory.fits_before_moves(self, terrain: Terrain, scouts: Map<ScoutId, Scout>) -> Bool {
  @chart.fits(terrain) and every id, track in @tracks {
    scouts.get(id) is some(scout)
      and if track.has_fallen {
        scout.has_fallen and scout.cell == track.cell
      } else {
        is_a_move_away(track, terrain, scout.cell)
      }
  }
}

pub spec fn is_a_move_away(track: Track, terrain: Terrain, cell: Cell) -> Bool {
  is_land(terrain, cell)
    and (track.allows(cell) or any way: Direction {
      is_step(terrain, cell, way) and track.allows(neighbor(cell, way))
    })
}

// This is none for a scout that's known to have fallen.
pub spec fn Memory.last_sighting(self, id: ScoutId) -> (Cell, Int)? {
  if @tracks.get(id) is some(track) and not track.has_fallen {
    some((track.cell, track.tick))
  } else {
    none
  }
}

// Where a scout is known to have fallen, and since when.
pub spec fn Memory.known_fall(self, id: ScoutId) -> (Cell, Int)? {
  if @tracks.get(id) is some(track) and track.has_fallen {
    some((track.cell, track.tick))
  } else {
    none
  }
}

// Whether a scout is known to have fallen, since this tick or an earlier one.
pub spec fn Memory.knows_fall_by(self, id: ScoutId, tick: Int) -> Bool {
  @known_fall(id) is some((_, since)) and since <= tick
}

// Whether the region of each scout that's out of sight is its last one, with the cells that are an
// open step away, and without those that are watched or are known to be water. A known fall has
// none.
pub spec fn Memory.has_grown_from(self, before: Memory) -> Bool {
  every id, track in @tracks {
    track.has_fallen
      or track.tick == @chart.now
      or before.tracks.get(id) is some(earlier) and every cell: Cell {
        track.allows(cell)
          == (earlier.reaches(cell, @chart)
            and @chart.last_watched(cell) < @chart.now
            and @chart.tile(cell)?.ground != :water)
      }
  }
}

// Whether a scout could be in a cell. One that has never been seen could be anywhere.
pub spec fn Memory.allows(self, id: ScoutId, cell: Cell) -> Bool {
  @tracks.get(id)?.allows(cell) else true
}

// Whether two memories say the same of each cell and each scout.
pub spec fn Memory.is_like(self, other: Memory) -> Bool {
  opaque
  @chart.is_like(other.chart) and every id: ScoutId {
    @last_sighting(id) == other.last_sighting(id)
      and @known_fall(id) == other.known_fall(id)
      and every cell: Cell { @allows(id, cell) == other.allows(id, cell) }
  }
}

pub spec fn Memory.is_blank(self, extent: Extent) -> Bool {
  @chart.extent() == extent
    and @chart.now == 0
    and @tracks.is_empty()
    and every cell: Cell { @chart.tile(cell) is none }
}

pub fn Memory.blank(extent: Extent) -> Memory {
  claim result.is_blank(extent)

  Memory { chart: Chart.blank(extent), tracks: Map() }
}

// Moves on to the next tick, in which this was seen.
pub fn Memory.advance(edit self, report: Report) {
  proved require report.extent() == @chart.extent()
  claim @chart.is_advanced(old @chart, report) and @has_grown_from(old self)
  claim every id: ScoutId {
    @tracks.has(id) == ((old @tracks).has(id) or report.pieces.has(id) or report.has_remains_of(id))
  }

  claim every id, track in @tracks {
    if report.pieces.get(id) is some(cell) {
      identical(track, Track { cell, tick: @chart.now })
    } else if (old self).known_fall(id) is not none {
      identical(track, (old @tracks)[id])
    } else if report.has_remains_of(id) {
      track.has_fallen and track.tick == @chart.now and report.remains.has((id, track.cell))
    } else {
      (old @tracks).get(id) is some(before) and is_widened(track, before, @chart, report)
    }
  }

  @chart.advance(report)
  note_fallen(edit @tracks, report.remains, @chart.now)
  widen_unseen(edit @tracks, @chart, report)

  // Without this step, the proof that no sighting is later than its cell's last look is slow.
  prove every id, track in @tracks {
    track.has_fallen or report.pieces.has(id) or track.tick <= @chart.last_watched(track.cell)
  }

  note_seen(edit @tracks, report.pieces, @chart.now)
}

fn widen_unseen(edit tracks: Map<ScoutId, Track>, chart: Chart, report: Report) {
  proved require report.extent() == chart.extent(),
    every _, track in tracks { track.is_on(chart.extent()) }
  claim every _, track in tracks { track.is_on(chart.extent()) }
  claim every id: ScoutId { tracks.has(id) == (old tracks).has(id) }
  claim every id, track in tracks {
    report.pieces.has(id) or is_carried_on(track, (old tracks)[id], chart, report)
  }

  var ruled_out = copy report.watched
  ruled_out.add_all(chart.water)
  for id, edit track in tracks {
    invariant every _, each_track in tracks { each_track.is_on(chart.extent()) }
    invariant every other, each_track in tracks {
      if _rest.has(other) {
        identical(each_track, (old tracks)[other])
      } else {
        report.pieces.has(other) or is_carried_on(each_track, (old tracks)[other], chart, report)
      }
    }

    if track.has_fallen or report.pieces.has(id) { continue }
    spec before = track
    track.widen(chart, ruled_out)
    prove is_widened(track, before, chart, report)
  }
}

fn note_seen(edit tracks: Map<ScoutId, Track>, pieces: Map<ScoutId, Cell>, now: Tick) {
  claim every id: ScoutId {
    identical(
      tracks.get(id),
      if pieces.get(id) is some(cell) {
        some(Track { cell, tick: now })
      } else {
        (old tracks).get(id)
      },
    )
  }

  for id, cell in pieces { tracks[id] = Track { cell, tick: now } }
}

// A fall that's already known keeps its tick.
fn note_fallen(edit tracks: Map<ScoutId, Track>, remains: [(ScoutId, Cell)], now: Tick) {
  claim every id: ScoutId {
    is_noted(id, tracks.get(id), (old tracks).get(id), remains, now)
  }

  for (id, cell) in remains {
    if tracks.get(id)?.has_fallen != true {
      tracks[id] = Track { cell, tick: now, has_fallen: true }
    }
  }
}

spec fn is_noted(
  id: ScoutId,
  track: Track?,
  before: Track?,
  remains: [(ScoutId, Cell)],
  now: Tick,
) -> Bool {
  if before?.has_fallen != true and any (fallen, _) in remains { fallen == id } {
    track is some(news)
      and identical(news, Track { cell: news.cell, tick: now, has_fallen: true })
      and remains.has((id, news.cell))
  } else {
    identical(track, before)
  }
}

spec fn is_carried_on(track: Track, before: Track, chart: Chart, report: Report) -> Bool {
  if before.has_fallen {
    identical(track, before)
  } else {
    is_widened(track, before, chart, report)
  }
}

// Whether a track has its old sighting, and just the cells that the scout could have reached
// unseen.
pub spec fn is_widened(track: Track, before: Track, chart: Chart, report: Report) -> Bool {
  track.cell == before.cell
    and track.tick == before.tick
    and track.region is not none
    and not track.has_fallen
    and every cell: Cell {
      track.allows(cell)
        == (before.reaches(cell, chart)
          and not report.watched.has(cell)
          and not chart.water.has(cell))
    }
}

// Adds all that another memory of the same tick holds. The real world is only for the proof.
pub fn Memory.absorb(
  edit self,
  other: Memory,
  terrain: ProofOnly<Terrain>,
  scouts: ProofOnly<Map<ScoutId, Scout>>,
) {
  proved require @fits(terrain, scouts), other.fits(terrain, scouts), other.chart.now == @chart.now
  claim @fits(terrain, scouts) and @is_union(old self, other)
  claim @chart.now == old @chart.now and @chart.keeps(old @chart)
  claim @chart.is_merged(old @chart, other.chart, Cell { x: 0, y: @chart.extent().height })
  claim every id: ScoutId {
    @tracks.has(id) == ((old @tracks).has(id) or other.tracks.has(id))
  }

  claim every id, track in @tracks {
    is_combined(track, (old @tracks).get(id), other.tracks.get(id))
  }

  @chart.absorb(other.chart)
  for id, theirs in other.tracks {
    invariant every each_id: ScoutId {
      if other.tracks.has(each_id) and not _rest.has(each_id) {
        @tracks.get(each_id) is some(track)
          and is_combined(track, (old @tracks).get(each_id), other.tracks.get(each_id))
      } else {
        identical(@tracks.get(each_id), (old @tracks).get(each_id))
      }
    }

    if edit @tracks.get(id) is some(ours) {
      ours.combine(theirs, proof_only(terrain.extent), proof_only(@chart.now))
    } else {
      @tracks[id] = theirs
    }
  }
}

// Whether this has the ground of two memories, their later look at each cell and sighting of each
// scout, and the cells that both allow for it. If either knows of a fall, it has the earlier news
// of that in place of a sighting.
pub spec fn Memory.is_union(self, ours: Memory, theirs: Memory) -> Bool {
  @chart.now == ours.chart.now
    and @chart.extent() == ours.chart.extent()
    and every cell: Cell {
      @chart.tile(cell) == (ours.chart.tile(cell) else theirs.chart.tile(cell))
        and @chart.last_watched(cell)
          == max(ours.chart.last_watched(cell), theirs.chart.last_watched(cell))
    }
    and every id: ScoutId {
      @known_fall(id) == sooner(ours.known_fall(id), theirs.known_fall(id))
        and (@known_fall(id) is not none
          or @last_sighting(id) == later(ours.last_sighting(id), theirs.last_sighting(id)))
        and every cell: Cell {
          @allows(id, cell) == (ours.allows(id, cell) and theirs.allows(id, cell))
        }
    }
}

spec fn later(ours: (Cell, Int)?, theirs: (Cell, Int)?) -> (Cell, Int)? {
  if ours is some((_, a)) and theirs is some((_, b)) and b > a { theirs } else { ours else theirs }
}

spec fn sooner(ours: (Cell, Int)?, theirs: (Cell, Int)?) -> (Cell, Int)? {
  if ours is some((_, a)) and theirs is some((_, b)) and b < a { theirs } else { ours else theirs }
}

// Whether a track comes from two others, either of which may be missing. It has the earlier fall or
// the later sighting, and allows all that both do. If they agree on any cell, it allows no more.
pub spec fn is_combined(track: Track, ours: Track?, theirs: Track?) -> Bool {
  if ours is some(a) and theirs is some(b) {
    track.has_news_of(a, b) and track.is_overlap(a, b)
  } else {
    identical(some(track), ours else theirs)
  }
}

pub fn Memory.view(self) -> View {
  claim result.tick == @chart.now
    and are_in_order(result.visible, result.stale, result.lost, result.fallen)
  claim @is_listed_in(result.visible, result.stale, result.lost, result.fallen, @tracks.keys())

  // Unsorted, the tracks would show the order in which the game added its scouts.
  ids = @tracks.keys().sorted_by(id => (id.side, id.number))
  prove ids.strictly_sorted((a, b) => rank(a) < rank(b))
  var visible = List<Piece>(), stale = List<Sighting>(), lost = List<ScoutId>()
  var fallen = List<Fall>()
  for done, scout in ids {
    invariant @is_listed_in(visible, stale, lost, fallen, ids[..done])
    invariant are_in_order(visible, stale, lost, fallen)
    invariant done == ids.size or are_before(visible, stale, lost, fallen, rank(ids[done]))

    Track { cell, tick, has_fallen, .. } = @tracks[scout]
    if has_fallen {
      fallen.push(Fall { scout, cell, tick })
    } else if tick == @chart.now {
      visible.push(Piece { scout, cell })
    } else if @chart.last_watched(cell) > tick {
      lost.push(scout)
    } else {
      stale.push(Sighting { scout, cell, tick })
    }
  }

  View { tick: @chart.now, visible, stale, lost, fallen }
}

spec fn rank(id: ScoutId) -> Int { id.side * 0x1_0000_0000 + id.number }

spec fn are_in_order(visible: [Piece], stale: [Sighting], lost: [ScoutId], fallen: [Fall]) -> Bool {
  visible.strictly_sorted((a, b) => rank(a.scout) < rank(b.scout))
    and stale.strictly_sorted((a, b) => rank(a.scout) < rank(b.scout))
    and lost.strictly_sorted((a, b) => rank(a) < rank(b))
    and fallen.strictly_sorted((a, b) => rank(a.scout) < rank(b.scout))
}

// Whether a view's lists have these scouts and no others, each where it belongs.
pub spec fn Memory.is_listed_in(
  self,
  visible: [Piece],
  stale: [Sighting],
  lost: [ScoutId],
  fallen: [Fall],
  ids: [ScoutId],
) -> Bool {
  every piece: Piece {
    visible.has(piece)
      == (ids.has(piece.scout) and @last_sighting(piece.scout) == (piece.cell, @chart.now))
  }
    and every marker: Sighting {
      stale.has(marker)
        == (ids.has(marker.scout)
          and @last_sighting(marker.scout) == (marker.cell, marker.tick)
          and @chart.last_watched(marker.cell) == marker.tick < @chart.now)
    }
    and every id: ScoutId {
      lost.has(id)
        == (ids.has(id)
          and @last_sighting(id) is some((cell, tick))
          and @chart.last_watched(cell) > tick)
    }
    and every fall: Fall {
      fallen.has(fall)
        == (ids.has(fall.scout) and @known_fall(fall.scout) == (fall.cell, fall.tick))
    }
}

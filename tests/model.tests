// A slow, plain model of what each side should know. It shares only data types with the library. It
// keeps all that every side has ever seen, and works out each view from that log.

import fog { Cell, Fall, Piece, Place, ScoutId, Sighting, Tile, View }

pub const side_count = 4

// What one side's own scouts saw in one tick, and which of them had just fallen.
pub data Look {
  tick: Int,
  ground: Map<Cell, Tile>,
  watched: Set<Cell>,
  pieces: Map<ScoutId, Cell>,
  remains: Map<ScoutId, Cell>,
}

type Regions = Map<ScoutId, Set<Cell>>

pub data Model {
  // Its cells are in rows from the north.
  land: Map<Cell, Tile>,
  ranges: Map<ScoutId, Int> = Map(),
  // The tick after which each fallen scout was removed.
  removed_at: Map<ScoutId, Int> = Map(),
  alliances: Set<(Int, Int)> = Set(),
  now: Int = 0,
  log: List<List<Look>> = List.filled(side_count, List<Look>()),
  // `heard[a][b]` is how many of side b's looks side a has been given.
  heard: List<List<Int>> = List.filled(side_count, List.filled(side_count, 0)),
  regions: List<Regions> = List.filled(side_count, Regions()),
  firsthand_regions: List<Regions> = List.filled(side_count, Regions()),
}

// The model doesn't plan routes, so it's told where the scouts are after the tick.
pub fn Model.tick(edit self, positions: Map<ScoutId, Cell>) {
  @now += 1
  for side in 0..side_count { @log[side].push(@look(side, positions)) }
  for side in 0..side_count {
    friends = List.filled_by(side_count, i => i).filter(i => i == side or @alliances.has((side, i)))
    for friend in friends {
      @heard[side][friend] = @now
      for id, theirs in @firsthand_regions[friend] {
        @regions[side][id] = theirs.intersection(@regions[side].get(id) else theirs)
      }
    }
  }

  for side in 0..side_count {
    @regions[side] = @grown(@regions[side], @looks(side))
    @firsthand_regions[side] = @grown(@firsthand_regions[side], @log[side].map(look => look))
  }
}

// Returns every look that a side has had or been given.
pub fn Model.looks(self, side: Int) -> List<read Look> {
  var looks = List<read Look>()
  for source, count in @heard[side] {
    for look in @log[source][..count] { looks.push(look) }
  }

  looks
}

pub fn Model.map(self, side: Int) -> List<Place> {
  looks = @looks(side)
  @land.map((cell, tile) => if looks.any(look => look.tick == @now and look.watched.has(cell)) {
    Place.watched(tile)
  } else if looks.any(look => look.ground.has(cell)) {
    :remembered(tile)
  } else {
    :unexplored
  })
}

pub fn Model.view(self, side: Int) -> View {
  looks = @looks(side)
  var view = View { tick: @now, visible: [], stale: [], lost: [] }
  for scout in @ranges.keys().sorted_by(id => (id.side, id.number)) {
    if looks.filter(look => look.remains.has(scout)).min_by(look => look.tick) is some(first) {
      view.fallen.push(Fall { scout, cell: first.remains[scout], tick: first.tick })
      continue
    }

    last = looks.filter(look => look.pieces.has(scout)).max_by(look => look.tick) else continue
    cell = last.pieces[scout]
    if last.tick == @now {
      view.visible.push(Piece { scout, cell })
    } else if looks.any(look => look.tick > last.tick and look.watched.has(cell)) {
      view.lost.push(scout)
    } else {
      view.stale.push(Sighting { scout, cell, tick: last.tick })
    }
  }

  view
}

// Returns where a side's scout goes when it's sent to a target, or none if that's refused.
pub fn Model.goal_for(self, side: Int, target: ScoutId, positions: Map<ScoutId, Cell>) -> Cell? {
  true_cell = try positions.get(target)
  if target.side == side or @regions[side].get(target)?.size == 1 { return true_cell }
  sightings = @looks(side).filter(look => look.pieces.has(target))
  (try sightings.max_by(look => look.tick)).pieces[target]
}

pub fn is_step(a: Tile, b: Tile) -> Bool {
  a.ground != :water and b.ground != :water and -2 <= Int(a.height) - b.height <= 2
}

fn Model.grown(self, regions: Regions, looks: [read Look]) -> Regions {
  var charted = Map<Cell, Tile>(), watched = Set<Cell>(), next = Regions()
  for look in looks {
    for cell, tile in look.ground { charted[cell] = tile }
    for id, cell in look.remains { next[id] = Set.of([cell]) }
    if look.tick < @now { continue }
    watched.add_all(look.watched)
    for id, cell in look.pieces { next[id] = Set.of([cell]) }
  }

  for id, region in regions {
    if next.has(id) { continue }
    var reached = Set<Cell>()
    for from in region {
      for (dx, dy) in [(0, 0), (0, 1), (1, 0), (0, -1), (-1, 0)] {
        to = Cell { x: from.x + dx, y: from.y + dy }
        if not @land.has(to) or watched.has(to) { continue }
        if charted.get(from)?.ground == :water or charted.get(to)?.ground == :water { continue }
        if charted.has(from) and charted.has(to) and not is_step(charted[from], charted[to]) {
          continue
        }

        reached.add(to)
      }
    }

    next[id] = reached
  }

  next
}

fn Model.look(self, side: Int, positions: Map<ScoutId, Cell>) -> Look {
  var ground = Map<Cell, Tile>(), watched = Set<Cell>()
  for id, from in positions {
    if id.side != side or @removed_at.has(id) { continue }
    for cell in @cells_in_sight(from, @ranges[id]) {
      ground[cell] = @land[cell]
      if steps(from, cell) <= 1 or @land[cell].ground != :forest { watched.add(cell) }
    }
  }

  pieces = positions.filter((id, cell) => watched.has(cell) and not @removed_at.has(id))
  var remains = Map<ScoutId, Cell>()
  for id, tick in @removed_at {
    if watched.has(positions[id]) or (id.side == side and tick == @now - 1) {
      remains[id] = positions[id]
    }
  }

  Look { tick: @now, ground, watched, pieces, remains }
}

fn Model.cells_in_sight(self, from: Cell, range: Int) -> List<Cell> {
  @land.keys().filter(to => distance(from, to) < F64(range) + 0.5 and @is_in_sight(from, to))
}

// The rule as NOTES.md gives it, one cell at a time: shade each cell that's in the way, and look
// for a gap between them.
fn Model.is_in_sight(self, from: Cell, to: Cell) -> Bool {
  if steps(from, to) <= 1 { return true }

  to_head = @climb(from, to, above_open_ground: 2)
  var shaded = List<(F64, F64)>()
  for y in min(from.y, to.y)..=max(from.y, to.y) {
    for x in min(from.x, to.x)..=max(from.x, to.x) {
      cell = Cell { x, y }
      if cell != from and cell != to and @climb(from, cell, above_open_ground: 0) > to_head {
        shaded.push(angles_of(cell, from, to))
      }
    }
  }

  // This is far narrower than any real gap, and far wider than a rounding error.
  hair = 1e-9
  (first, last) = angles_of(to, from, to)
  var covered_to = first
  for (start, end) in shaded.sorted_by(angles => angles.0) {
    if start <= covered_to + hair { covered_to = max(covered_to, end) }
  }

  covered_to + hair < last
}

// Returns the meters per step from a scout's eyes to the treetops, or to a height above open
// ground.
fn Model.climb(self, from: Cell, to: Cell, above_open_ground: Int) -> F64 {
  top = Int(@land[to].height) + if @land[to].ground == :forest { 6 } else { above_open_ground }
  F64(top - @land[from].height - 2) / F64(steps(from, to))
}

// Returns the least and greatest angles of a cell's corners, for a scout that's facing `to`.
fn angles_of(cell: Cell, from: Cell, to: Cell) -> (F64, F64) {
  (ahead_x, ahead_y) = (F64(to.x - from.x), F64(to.y - from.y))
  angles = [(-0.5, -0.5), (-0.5, 0.5), (0.5, -0.5), (0.5, 0.5)]
    .map(((dx, dy)) => {
      (x, y) = (F64(cell.x - from.x) + dx, F64(cell.y - from.y) + dy)
      (ahead_x * y - ahead_y * x).atan2(ahead_x * x + ahead_y * y)
    })
    .sorted_by(angle => angle)

  (angles[0], angles[3])
}

fn steps(a: Cell, b: Cell) -> Int { max((a.x - b.x).abs(), (a.y - b.y).abs()) }

fn distance(a: Cell, b: Cell) -> F64 { F64((a.x - b.x).pow(2) + (a.y - b.y).pow(2)).sqrt() }

// Fog of war for scouts on hilly ground, for a game that's written in C.

pub module

// A panic would abort the game's process.
must only panic explicitly

part claims/calls, claims/deadline, claims/secrecy, claims/sending, proofs/secrecy

import ./chart
import ./map/grid { Extent, Grid }
import ./map/terrain { Terrain, is_land, is_move }
import ./memory
import ./scout { Scout }
import ./sides { Sides }
import ./walks { have_planned, have_same_scouts, have_walked }

pub type Cell = grid.Cell
pub type Ground = terrain.Ground
pub type Tile = terrain.Tile
pub type RawTile = terrain.RawTile
pub type Tick = chart.Tick
pub type Place = chart.Place
pub type ScoutId = scout.ScoutId
pub type Piece = memory.Piece
pub type Sighting = memory.Sighting
pub type Fall = memory.Fall
pub type View = memory.View

// Where a scout is going. With no goal, `is_some` is false and `value` is (0, 0).
//
// It has the name and the layout that C gets for a `Cell?`, which `goal` once returned. Keep both,
// since games' C code relies on them.
//
// Send a player its fields, and not its bytes. The padding after `is_some` isn't cleared, and may
// hold another side's secrets from earlier calls.
pub data CellOrNone { is_some: Bool, value: Cell }

// Why a call was refused. A call that's refused changes nothing.
pub type Problem =
  | wrong_tile_count
  | no_such_side
  | same_side
  | no_such_scout
  | number_in_use
  | off_the_map
  | in_water
  | never_seen
  | no_such_ground

// One game: the real world, and what each side knows of it.
//
// A server may send a player the items of any list byte for byte. Read the rest of a result by its
// fields, and `ok` only if its `kind` says so. Its padding, and the `ok` of a call that was
// refused, may hold another side's secrets from earlier calls.
//
// A release's header lists the `every method` claims as not proved, but they are proved, for
// each method. `stet prove --list-claims` shows that.
pub type World { terrain: Terrain, scouts: Map<ScoutId, Scout> = Map(), sides: Sides }
  // Every scout stands on dry land.
  claim every id, scout in @scouts {
    id.side < @sides.known.size and is_land(@terrain, scout.cell)
  }
  // Each side's ground and falls are real, and each scout is in every region that's kept for it.
  claim @sides.fit(@terrain, @scouts)
  // No scout has a longer route than its side's map calls for.
  claim have_planned(@scouts, @sides.known)
  claim every method { identical(@terrain, old @terrain) }
  claim every method {
    if fails { identical(self, old self) }
  }
  // Only a tick changes what a side knows.
  claim every method except [tick] { identical(@sides.known, old @sides.known) }
  // Remains stay where they are for ever, and only `remove_scout` has a scout fall.
  claim every method { @keeps_remains(old self) }
  claim every pub method except [remove_scout] {
    every id: ScoutId {
      if @has_fallen(id) { (old self).has_fallen(id) }
    }
  }

// Begins a game with no scouts. `tiles` has one for each cell, in rows from the north. The sides
// are numbered from 0. If any tile's ground isn't 0, 1 or 2, it fails with `no_such_ground`.
export fn World.new(width: u16, height: u16, tiles: [RawTile], side_count: u8) -> World
    fails Problem {
  claim never panics
  claim terminates
  claim succeeds == (tiles.size == width * height and every tile in tiles { tile.ground <= 2 })
  claim if fails problem {
    problem == if tiles.size == width * height { :no_such_ground } else { :wrong_tile_count }
  }

  claim if succeeds {
    result.terrain.extent == Extent { width, height }
      and (every i, tile in result.terrain.items { tile.is_sent_as(tiles[i]) })
      and result.scouts.is_empty()
      and result.sides.known.size == side_count
      and result.sides.are_blank(result.terrain.extent)
  }

  extent = Extent { width, height }
  raw = Grid<RawTile>.of(extent, tiles) else fail :wrong_tile_count
  ground = raw.map(tile => tile.to_tile() else fail Problem.no_such_ground)
  World { terrain: ground, sides: Sides(extent, side_count) }
}

// Adds a scout that sees up to `sight_range` cells away. It looks around, and can be seen, from the
// next tick.
export fn World.add_scout(edit self, id: ScoutId, cell: Cell, sight_range: u8) fails Problem {
  claim never panics
  claim terminates
  claim succeeds
    == (id.side < @sides.known.size and not (old @scouts).has(id) and is_land(@terrain, cell))
  claim if succeeds {
    @scouts.get(id) is some(scout)
      and (scout.cell, scout.sight_range, scout.goal) == (cell, sight_range, none)
      and not scout.has_fallen
  }

  claim @changed_only(id, old self)

  @check_side(id.side)
  if @scouts.has(id) { fail :number_in_use }
  if not @terrain.extent.has(cell) { fail :off_the_map }
  if @terrain.at(cell).ground == :water { fail :in_water }
  @scouts[id] = Scout(cell, sight_range)
}

// Has a scout fall where it stands. It never moves or looks again, and its number stays in use.
// Its side and that side's allies learn of it in the next tick, and any other when it or an ally
// watches that cell.
export fn World.remove_scout(edit self, id: ScoutId) fails Problem {
  claim never panics
  claim terminates
  claim succeeds == (old self).is_alive(id)
  claim if fails problem { problem == :no_such_scout }
  claim if succeeds {
    @scouts.get(id) is some(scout) and scout.has_fallen and scout.cell == (old @scouts)[id].cell
  }

  claim @changed_only(id, old self)

  edit scout = @scouts.get(id) else fail :no_such_scout
  check_alive(scout)
  scout.fall()
}

// Orders a scout to walk to a cell, in place of any earlier order. To halt it, send it to its own
// cell. It takes a shortest route on its side's map, hoping that unexplored ground is walkable, and
// gives up once that map shows there's no way. A scout with a range of 0 can't explore, so whenever
// there's a route over mapped ground alone, it takes a shortest one of those.
export fn World.order(edit self, id: ScoutId, goal: Cell) fails Problem {
  claim never panics
  claim terminates
  claim succeeds == ((old self).is_alive(id) and @terrain.extent.has(goal))
  claim if succeeds { @has_ordered(id, goal, old self) }
  claim @changed_only(id, old self)

  edit scout = @scouts.get(id) else fail :no_such_scout
  check_alive(scout)
  if not @terrain.extent.has(goal) { fail :off_the_map }
  scout.send_to(goal)
}

// Orders a scout, just as `order` does, to the cell where a target or its remains are now, as far
// as the scout's side knows. It doesn't follow a target that moves on. If `possible_cells` has
// several for a rival, it goes to where that was last seen. A target that the side has never seen
// or been told of fails with `no_such_scout`, whether or not there's such a scout.
export fn World.order_to_scout(edit self, id: ScoutId, target: ScoutId) fails Problem {
  claim never panics
  claim terminates
  claim succeeds == ((old self).is_alive(id) and (old self).knows_of(id.side, target))
  claim if fails problem { problem == :no_such_scout }

  // It's sent to the target's true cell if its side knows that, and otherwise to the last sighting.
  claim if succeeds {
    if (old self).can_place(id.side, target) {
      @has_ordered(id, (old @scouts)[target].cell, old self)
    } else {
      @sides.known[id.side].last_sighting(target) is some((cell, _))
        and @has_ordered(id, cell, old self)
    }
  }

  // A scout that's sent to a visible piece, or to remains that its side knows of, never misses.
  claim if succeeds {
    known = @sides.known[id.side]
    if known.known_fall(target) is not none
        or known.last_sighting(target) is some((_, tick)) and tick == known.chart.now {
      @has_ordered(id, (old @scouts)[target].cell, old self)
    }
  }

  claim @changed_only(id, old self)

  goal = @whereabouts(id.side, target) else fail :no_such_scout
  @order(id, goal)
}

// Returns where a scout is going. `is_some` is false if it has no order, or has arrived or given
// up. Only its own side should be shown this, and only by its fields, since its padding may hold
// bytes from earlier calls.
export fn World.goal(self, id: ScoutId) -> CellOrNone fails Problem {
  claim never panics
  claim terminates
  claim succeeds == @is_alive(id)
  claim if succeeds {
    if result.is_some {
      @scouts[id].goal == result.value
    } else {
      @scouts[id].goal is none and result.value == Cell { x: 0, y: 0 }
    }
  }

  scout = @scouts.get(id) else fail :no_such_scout
  check_alive(scout)

  // C can read the `value` of a `Cell?` that's none, which is whatever was in that memory before.
  CellOrNone { is_some: scout.goal is not none, value: scout.goal else Cell { x: 0, y: 0 } }
}

// Makes or ends an alliance between two sides, from the next tick. Allies share all that their own
// scouts see or have seen, and keep it if they part. An ally's ally isn't an ally.
export fn World.set_alliance(edit self, side: u32, other: u32, are_allied: Bool) fails Problem {
  claim never panics
  claim terminates
  claim succeeds == (side != other and max(side, other) < @sides.known.size)
  claim if succeeds {
    @sides.alliances.is_set_from(old @sides.alliances, u8(side), u8(other), are_allied)
  }

  claim identical(@scouts, old @scouts)

  @check_side(side)
  @check_side(other)
  if side == other { fail :same_side }
  @sides.set_alliance(u8(side), u8(other), are_allied)
}

// Has new allies share their maps, moves each scout by up to one cell, and has them all look
// around. No other call changes a side's map, view or possible cells.
export fn World.tick(edit self) {
  claim never panics except [chart.out_of_ticks]
  claim terminates

  // No scout moves more than one cell, enters water or climbs a cliff.
  claim every id, before in old @scouts {
    @scouts.get(id) is some(scout) and is_move(@terrain, before.cell, scout.cell)
  }

  // New allies share their maps, each scout follows its order by a shortest route on its side's
  // map, and each side learns what it and its allies then see.
  claim @is_tick_after(old self)

  // No side forgets any ground, or that it has watched a cell.
  claim every side, known in @sides.known { known.chart.keeps((old @sides.known)[side].chart) }

  // Each scout that stands in a watched cell is visible, and all remains there are found.
  claim every known in @sides.known { sides.shows_all_watched(known, @scouts) }

  // A side watches just the cells that its scouts or its allies' do, by the rule of sight.
  claim @sides.watch_what_friends_do(@terrain, @scouts)

  // Its map gains just the ground that they see, and that its new allies had seen for themselves.
  claim @sides.map_what_friends_saw(old @sides, @terrain, @scouts)

  // It learns of just the falls that it or an ally suffered or found, or that a new ally knew of
  // for itself, and each has the earliest of those ticks.
  claim @sides.know_falls_that_friends_do(old @sides, @terrain, @scouts)

  // No scout that it has been told has fallen comes back to life.
  claim every side, known in @sides.known {
    every id: ScoutId {
      if (old @sides.known)[side].known_fall(id) is not none { known.known_fall(id) is not none }
    }
  }

  @sides.share_maps(proof_only(@terrain), proof_only(@scouts))
  spec shared = @sides
  proof walks.plans_still_hold(@scouts, @sides.known, old @sides.known)
  walks.walk_all(edit @scouts, @sides.known, proof_only(@terrain))
  proof sides.moves_fit(@sides, @terrain, old @scouts, @scouts)
  @sides.look_around(@terrain, @scouts)
  proof sides.tick_shows_what_is_seen(old @sides, shared, @sides, @terrain, @scouts)
  proof sides.tick_tells_of_falls(old @sides, shared, @sides, @terrain, @scouts)
}

// Returns a side's map, with a place for each cell, in rows from the north.
export fn World.map(self, side: u32) -> List<Place> fails Problem {
  claim never panics
  claim terminates
  claim succeeds == (side < @sides.known.size)

  // All the ground that it shows is real.
  claim if succeeds {
    result.size == @terrain.extent.area() and every cell: Cell {
      if @terrain.extent.has(cell)
          and result[cell.y * @terrain.extent.width + cell.x] is :remembered(tile)
            | :watched(tile) {
        tile == @terrain.at(cell)
      }
    }
  }

  claim if succeeds { result == @sides.known[side].chart.places() }

  @check_side(side)
  @sides.known[side].chart.places()
}

// Returns the scouts that a side can see, what it remembers of those that it has lost sight of, and
// those that it knows have fallen.
export fn World.view(self, side: u32) -> View fails Problem {
  claim never panics
  claim terminates
  claim succeeds == (side < @sides.known.size)
  claim if succeeds {
    known = @sides.known[side]
    known.is_listed_in(
      result.visible,
      result.stale,
      result.lost,
      result.fallen,
      known.tracks.keys(),
    )
  }

  // Each visible piece really is in that cell, and the cell is watched.
  claim if succeeds {
    every piece in result.visible {
      @scouts.get(piece.scout)?.cell == piece.cell
        and @sides.known[side].chart.last_watched(piece.cell) == result.tick
    }
  }

  // No marker is left in a cell that has been watched since.
  claim if succeeds {
    every marker in result.stale {
      @sides.known[side].chart.last_watched(marker.cell) == marker.tick < result.tick
    }
  }

  // Each scout that's listed as fallen has fallen, in that cell, and is in no other list.
  claim if succeeds {
    every fall in result.fallen {
      @has_fallen(fall.scout)
        and @scouts[fall.scout].cell == fall.cell
        and (every piece in result.visible { piece.scout != fall.scout })
        and (every marker in result.stale { marker.scout != fall.scout })
        and not result.lost.has(fall.scout)
    }
  }

  claim if succeeds { result == @sides.known[side].view() }

  @check_side(side)
  @sides.known[side].view()
}

// Returns every cell that a scout could be in, as far as a side knows, in rows from the north. For
// a scout that the side has never seen, it fails with `never_seen` whether or not there's such a
// scout.
export fn World.possible_cells(self, side: u32, scout: ScoutId) -> List<Cell> fails Problem {
  claim never panics
  claim terminates

  // A scout's true cell is always among them.
  claim if succeeds { @scouts.get(scout) is some(real) and result.has(real.cell) }
  claim succeeds == (side < @sides.known.size and @sides.known[side].tracks.has(scout))

  // They're just the cells of its region.
  claim if succeeds {
    every cell: Cell { result.has(cell) == @sides.known[side].allows(scout, cell) }
  }

  // For a scout that's known to have fallen, that's just the cell where it fell.
  claim if succeeds and @sides.known[side].known_fall(scout) is some((cell, _)) { result == [cell] }

  @check_side(side)
  track = @sides.known[side].tracks.get(scout) else fail :never_seen
  track.possible_cells()
}

// Returns where a side would look for a scout. Only its own are looked up in the real world, since
// an order to any other's true cell could give away what the side hasn't seen.
fn World.whereabouts(self, side: u32, target: ScoutId) -> Cell? {
  if target.side == side { return @scouts.get(target)?.cell }
  known = try @sides.known.get(side)
  known.tracks.get(target)?.whereabouts()
}

fn World.check_side(self, side: u32) fails Problem {
  if side >= @sides.known.size { fail :no_such_side }
}

// A scout that has fallen is refused just as one that never existed is.
fn check_alive(scout: Scout) fails Problem {
  if scout.has_fallen { fail :no_such_scout }
}

spec fn World.is_alive(self, id: ScoutId) -> Bool {
  @scouts.get(id) is some(scout) and not scout.has_fallen
}

spec fn World.has_fallen(self, id: ScoutId) -> Bool {
  @scouts.get(id) is some(scout) and scout.has_fallen
}

// Whether a scout is a side's own, or is in one of the lists of its view.
spec fn World.knows_of(self, side: u32, id: ScoutId) -> Bool {
  if id.side == side { @scouts.has(id) } else { @sides.known.get(side)?.tracks.has(id) else false }
}

// Whether a scout is a side's own, or the side's region for it is just its true cell.
spec fn World.can_place(self, side: u32, id: ScoutId) -> Bool {
  @scouts.get(id) is some(scout)
    and (id.side == side
      or @sides.known.get(side)?.tracks.get(id) is some(track) and track.allows_only(scout.cell))
}

// Whether a scout has been given a goal, or has halted if it's there, and is otherwise as it was.
spec fn World.has_ordered(self, id: ScoutId, goal: Cell, before: World) -> Bool {
  before.scouts.get(id) is some(was)
    and @scouts.get(id) is some(scout)
    and (scout.cell, scout.sight_range) == (was.cell, was.sight_range)
    and scout.goal == if goal == scout.cell { none } else { some(goal) }
}

spec fn World.keeps_remains(self, before: World) -> Bool {
  every id: ScoutId {
    if before.has_fallen(id) {
      @has_fallen(id) and @scouts[id].cell == before.scouts[id].cell
    }
  }
}

spec fn World.is_tick_after(self, before: World) -> Bool {
  any shared: Sides { @is_tick_by(before, shared) }
}

// `shared` is what the sides know once new allies have shared their maps.
spec fn World.is_tick_by(self, before: World, shared: Sides) -> Bool {
  shared.known.size == before.sides.known.size
    and shared.has_shared(before.sides)
    and have_walked(@scouts, before.scouts, shared.known)
    and @sides.has_looked(shared, @terrain, @scouts)
}

spec fn World.changed_only(self, id: ScoutId, before: World) -> Bool {
  identical(@sides, before.sides) and every other: ScoutId {
    other == id or identical(@scouts.get(other), before.scouts.get(other))
  }
}

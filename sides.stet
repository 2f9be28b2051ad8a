// What each side knows, and who shares it.

part proofs/sides

import ./alliances { Alliances, no_allies }
import ./chart
import ./map/grid { Cell, Extent }
import ./map/terrain { Terrain, is_land, is_move }
import ./memory { Memory }
import ./report { Report, is_fall_reported }
import ./scout { Scout, ScoutId }
import ./sight { Sight }
import ./sight_rule { sees, watches }

pub type Sides {
  // What each side has seen or been shown.
  pub readonly known: List<Memory>,
  // What each side's own scouts have seen. A new ally is given only this, so that it learns nothing
  // that a third side saw.
  pub readonly firsthand: List<Memory>,
  pub readonly alliances: Alliances = no_allies(),
}
  claim @firsthand.size == @known.size <= 255
  // Every memory is at the same tick.
  claim every side in 0..@known.size {
    @known[side].chart.now == @known[0].chart.now
      and @firsthand[side].chart.now == @known[0].chart.now
  }

pub spec fn Sides.fit(self, terrain: Terrain, scouts: Map<ScoutId, Scout>) -> Bool {
  every side in 0..@known.size {
    @known[side].fits(terrain, scouts) and @firsthand[side].fits(terrain, scouts)
  }
}

pub spec fn Sides.fit_before_moves(self, terrain: Terrain, scouts: Map<ScoutId, Scout>) -> Bool {
  every side in 0..@known.size {
    @known[side].fits_before_moves(terrain, scouts)
      and @firsthand[side].fits_before_moves(terrain, scouts)
  }
}

pub fn Sides.new(extent: Extent, count: u8) -> Sides {
  claim result.known.size == count and result.are_blank(extent)
  claim every terrain: Terrain {
    if terrain.extent == extent { result.fit(terrain, Map()) }
  }

  memories = List.filled(count, Memory.blank(extent))
  Sides { known: memories, firsthand: memories }
}

// Whether no side knows anything, or has an ally.
pub spec fn Sides.are_blank(self, extent: Extent) -> Bool {
  (every side in 0..@known.size {
    @known[side].is_blank(extent) and @firsthand[side].is_blank(extent)
  })
    and every a: u8 {
      every b: u8 {
        not @alliances.has(a, b) and not @alliances.had_at_last_tick(a, b)
      }
    }
}

pub fn Sides.set_alliance(edit self, side: u8, other: u8, are_allied: Bool) {
  claim identical(self, Sides { ..old self, alliances: @alliances })
  claim @alliances.is_set_from(old @alliances, side, other, are_allied)

  @alliances.set(side, other, are_allied)
}

// Gives each side what its new allies saw before this tick. The real world is only for the proof.
pub fn Sides.share_maps(
  edit self,
  terrain: ProofOnly<Terrain>,
  scouts: ProofOnly<Map<ScoutId, Scout>>,
) {
  proved require @fit(terrain, scouts)
  claim @fit(terrain, scouts) and @known.size == old @known.size
  claim @has_shared(old self)
  claim every side in 0..@known.size { @known[side].chart.keeps((old @known)[side].chart) }

  for side, edit memory in @known {
    hear_from_new_allies(edit memory, u8(side), @firsthand, @alliances, terrain, scouts)
  }

  @alliances.note_tick()
}

// Whether each side has been given just what its new allies' own scouts had seen.
pub spec fn Sides.has_shared(self, before: Sides) -> Bool {
  opaque
  identical(@firsthand, before.firsthand)
    and @alliances.is_tick_after(before.alliances)
    and every side, memory in @known {
      has_heard(
        memory,
        before.known[side],
        u8(side),
        before.firsthand,
        before.alliances,
        @known.size,
      )
    }
}

// The allies take turns in the order of their numbers. The order of their alliances would depend on
// what other sides had done.
fn hear_from_new_allies(
  edit memory: Memory,
  side: u8,
  firsthand: [Memory],
  alliances: Alliances,
  terrain: ProofOnly<Terrain>,
  scouts: ProofOnly<Map<ScoutId, Scout>>,
) {
  proved require firsthand.size <= 255, memory.fits(terrain, scouts)
  proved require every theirs in firsthand {
    theirs.fits(terrain, scouts) and theirs.chart.now == memory.chart.now
  }

  claim memory.fits(terrain, scouts) and memory.chart.keeps(old memory.chart)
  claim memory.chart.now == old memory.chart.now
  claim has_heard(memory, old memory, side, firsthand, alliances, firsthand.size)

  for ally, theirs in firsthand {
    invariant memory.fits(terrain, scouts) and memory.chart.keeps(old memory.chart)

    if alliances.is_new(side, u8(ally)) { memory.absorb(theirs, terrain, scouts) }
  }
}

// Whether a memory is an earlier one, with all that the side's new allies among the first `count`
// sides saw firsthand, and nothing else.
pub spec fn has_heard(
  memory: Memory,
  before: Memory,
  side: u8,
  firsthand: [Memory],
  alliances: Alliances,
  count: Int,
) -> Bool {
  decreases count

  if count <= 0 or count > min(firsthand.size, 255) { return identical(memory, before) }
  if not alliances.is_new(side, u8(count - 1)) {
    return has_heard(memory, before, side, firsthand, alliances, count - 1)
  }

  any earlier: Memory {
    has_heard(earlier, before, side, firsthand, alliances, count - 1)
      and memory.is_union(earlier, firsthand[count - 1])
  }
}

// Moves on to the next tick, and tells each side what its scouts and its allies' scouts can see.
pub fn Sides.look_around(edit self, terrain: Terrain, scouts: Map<ScoutId, Scout>) {
  proved require @fit_before_moves(terrain, scouts), are_placed(scouts, terrain, @known.size)
  claim @fit(terrain, scouts) and @known.size == old @known.size
  claim every side in 0..@known.size { @known[side].chart.keeps((old @known)[side].chart) }
  claim every memory in @known { shows_all_watched(memory, scouts) }

  // A side learns what it and its allies see, and keeps as firsthand only what it sees itself.
  claim @has_looked(old self, terrain, scouts)

  own = sights(u8(@known.size), terrain, scouts)
  inform_each(edit @firsthand, own, no_allies(), terrain, scouts)
  shared = List.filled_by(own.size, side => pooled(u8(side), own, @alliances))
  prove every side, sight in shared {
    is_sight_of_friends(sight, u8(side), @alliances, terrain, scouts)
  } by {
    pooled_is_shared(sight, u8(side), own, @alliances, terrain, scouts)
  }

  inform_each(edit @known, shared, @alliances, terrain, scouts)
}

// Whether each side has been told what it and its allies see, and has noted what it sees itself.
pub spec fn Sides.has_looked(
  self,
  before: Sides,
  terrain: Terrain,
  scouts: Map<ScoutId, Scout>,
) -> Bool {
  opaque
  identical(@alliances, before.alliances)
    and @known.size == before.known.size
    and every side in 0..@known.size {
      (any sight: Sight {
        is_sight_of_friends(sight, u8(side), no_allies(), terrain, scouts)
          and is_informed(
            @firsthand[side],
            before.firsthand[side],
            sight,
            u8(side),
            no_allies(),
            scouts,
          )
      })
        and any sight: Sight {
          is_sight_of_friends(sight, u8(side), @alliances, terrain, scouts)
            and is_informed(@known[side], before.known[side], sight, u8(side), @alliances, scouts)
        }
    }
}

// Whether each side watches just the cells that its own scouts or its allies' do.
pub spec fn Sides.watch_what_friends_do(
  self,
  terrain: Terrain,
  scouts: Map<ScoutId, Scout>,
) -> Bool {
  opaque
  every side, memory in @known {
    every cell: Cell {
      (memory.chart.last_watched(cell) == memory.chart.now)
        == is_watched_by_friends(u8(side), @alliances, terrain, scouts, cell)
    }
  }
}

// Whether each side's map has gained just the ground that its own scouts or its allies' can see,
// and that its new allies' had seen.
pub spec fn Sides.map_what_friends_saw(
  self,
  before: Sides,
  terrain: Terrain,
  scouts: Map<ScoutId, Scout>,
) -> Bool {
  opaque
  @known.size == before.known.size and every side, memory in @known {
    every cell: Cell {
      (memory.chart.tile(cell) is not none)
        == (before.known[side].chart.tile(cell) is not none
          or before.is_handed_over(u8(side), cell)
          or is_seen_by_friends(u8(side), @alliances, terrain, scouts, cell))
    }
  }
}

// This doesn't call `is_new`, which decides who's handed a map, so that it checks that too.
spec fn Sides.is_handed_over(self, side: u8, cell: Cell) -> Bool {
  any ally in 0..@known.size {
    @alliances.has(side, u8(ally))
      and not @alliances.had_at_last_tick(side, u8(ally))
      and @firsthand[ally].chart.tile(cell) is not none
  }
}

// Whether each side knows of the falls that it did, that its new allies knew of for themselves, and
// that it or an ally has suffered or is watching, and of no others. It knows for itself only those
// that it has suffered or watched. This is said for each tick, so it settles the ticks too.
pub spec fn Sides.know_falls_that_friends_do(
  self,
  before: Sides,
  terrain: Terrain,
  scouts: Map<ScoutId, Scout>,
) -> Bool {
  opaque
  @known.size == before.known.size and every side, memory in @known {
    every id: ScoutId {
      every tick: Int {
        has_come = memory.chart.now <= tick
        memory.knows_fall_by(id, tick)
            == (before.known[side].knows_fall_by(id, tick)
              or before.is_fall_handed_over(u8(side), id, tick)
              or has_come and is_fall_plain_to(u8(side), @alliances, terrain, scouts, id))
          and @firsthand[side].knows_fall_by(id, tick)
            == (before.firsthand[side].knows_fall_by(id, tick)
              or has_come and is_fall_plain_to(u8(side), no_allies(), terrain, scouts, id))
      }
    }
  }
}

spec fn Sides.is_fall_handed_over(self, side: u8, id: ScoutId, tick: Int) -> Bool {
  any ally in 0..@known.size {
    @alliances.has(side, u8(ally))
      and not @alliances.had_at_last_tick(side, u8(ally))
      and @firsthand[ally].knows_fall_by(id, tick)
  }
}

// Whether a scout has fallen, and is a side's own or an ally's, or lies where one of them watches.
spec fn is_fall_plain_to(
  side: u8,
  alliances: Alliances,
  terrain: Terrain,
  scouts: Map<ScoutId, Scout>,
  id: ScoutId,
) -> Bool {
  scouts.get(id) is some(scout)
    and scout.has_fallen
    and (alliances.are_friends(side, id.side)
      or is_watched_by_friends(side, alliances, terrain, scouts, scout.cell))
}

// Whether each scout that's in a watched cell is shown as visible, or as fallen if it has.
pub spec fn shows_all_watched(memory: Memory, scouts: Map<ScoutId, Scout>) -> Bool {
  every id, scout in scouts {
    if memory.chart.last_watched(scout.cell) == memory.chart.now {
      if scout.has_fallen {
        memory.known_fall(id) is not none
      } else {
        memory.last_sighting(id) == (scout.cell, memory.chart.now)
      }
    }
  }
}

fn inform_each(
  edit memories: [Memory],
  sights: [Sight],
  alliances: Alliances,
  terrain: Terrain,
  scouts: Map<ScoutId, Scout>,
) {
  require sights.size == memories.size
  proved require memories.size <= 255, are_placed(scouts, terrain, 255)
  proved require every sight in sights { sight.is_on(terrain.extent) }
  proved require every memory in memories { memory.fits_before_moves(terrain, scouts) }
  claim every side, memory in memories {
    memory.fits(terrain, scouts)
      and is_informed(memory, (old memories)[side], sights[side], u8(side), alliances, scouts)
  }

  for side, edit memory in memories {
    inform(edit memory, sights[side], u8(side), alliances, terrain, scouts)
  }
}

fn inform(
  edit memory: Memory,
  sight: Sight,
  side: u8,
  alliances: Alliances,
  terrain: Terrain,
  scouts: Map<ScoutId, Scout>,
) {
  proved require memory.fits_before_moves(terrain, scouts), sight.is_on(terrain.extent)
  proved require are_placed(scouts, terrain, 255)
  claim memory.fits(terrain, scouts)
  claim is_informed(memory, old memory, sight, side, alliances, scouts)

  memory.advance(Report.of(sight, side, alliances, terrain, scouts))
  prove memory.chart.fits(terrain)
  proof chart.allows_the_truth(memory.chart, terrain)
}

// Whether a memory has moved on by a tick, with the ground that's in sight, a sighting of each
// living scout in a watched cell, and each fall that's there or is a friend's. It has no other new
// ground, sighting or fall, and its regions have grown.
pub spec fn is_informed(
  memory: Memory,
  before: Memory,
  sight: Sight,
  side: u8,
  alliances: Alliances,
  scouts: Map<ScoutId, Scout>,
) -> Bool {
  now = memory.chart.now
  now == before.chart.now + 1
    and memory.chart.keeps(before.chart)
    and every cell: Cell {
      (if sight.ground.has(cell) {
        memory.chart.tile(cell) is not none
      } else {
        memory.chart.tile(cell) == before.chart.tile(cell)
      })
        and memory.chart.last_watched(cell)
          == if sight.watched.has(cell) { now } else { before.chart.last_watched(cell) }
    }
    and every id: ScoutId {
      memory.known_fall(id)
        == if before.known_fall(id) is none
            and is_fall_reported(id, sight, side, alliances, scouts) {
              some((scouts[id].cell, now))
            } else {
              before.known_fall(id)
            }
    }
    and every id: ScoutId {
      memory.known_fall(id) is not none
        or memory.last_sighting(id)
          == if scouts.get(id) is some(scout) and sight.watched.has(scout.cell) {
            some((scout.cell, now))
          } else {
            before.last_sighting(id)
          }
    }
    and memory.has_grown_from(before)
}

// Adds to a side's sight that of its allies, but not that of theirs.
fn pooled(side: u8, own: [Sight], alliances: Alliances) -> Sight {
  proved require side < own.size <= 255, every sight in own { sight.is_on(own[side].ground.extent) }
  claim result.is_on(own[side].ground.extent)
  claim is_pooled(result, side, own, alliances, own.size)

  var shared = copy own[side]
  for other, sight in own {
    if alliances.has(side, u8(other)) { shared.add_all(sight) }
  }

  shared
}

// Whether a sight has just what a side sees, and what its allies among the first `count` sides do.
spec fn is_pooled(sight: Sight, side: u8, own: [Sight], alliances: Alliances, count: Int) -> Bool {
  side < own.size and count <= min(own.size, 256) and every cell: Cell {
    sight.watched.has(cell)
        == (own[side].watched.has(cell) or any ally in 0..count {
          alliances.has(side, u8(ally)) and own[ally].watched.has(cell)
        })
      and sight.ground.has(cell)
        == (own[side].ground.has(cell)
          or any ally in 0..count { alliances.has(side, u8(ally)) and own[ally].ground.has(cell) })
  }
}

// Returns what each side's own scouts can see.
fn sights(side_count: u8, terrain: Terrain, scouts: Map<ScoutId, Scout>) -> List<Sight> {
  proved require are_placed(scouts, terrain, side_count)
  claim result.size == side_count
  claim every side, sight in result {
    is_sight_of_friends(sight, u8(side), no_allies(), terrain, scouts)
  }

  var by_side = List.filled(side_count, Sight.blind(terrain.extent))
  for id, scout in scouts {
    invariant every side, sight in by_side {
      sight.is_on(terrain.extent) and every cell: Cell {
        (not sight.ground.has(cell)
            or is_seen_by_friends(u8(side), no_allies(), terrain, scouts, cell))
          and (not sight.watched.has(cell)
            or is_watched_by_friends(u8(side), no_allies(), terrain, scouts, cell))
      }
    }

    invariant every done, other in scouts {
      _rest.has(done) or other.has_fallen or every cell: Cell {
        (by_side[done.side].ground.has(cell)
            or not sees(terrain, other.cell, other.sight_range, cell))
          and (by_side[done.side].watched.has(cell)
            or not watches(terrain, other.cell, other.sight_range, cell))
      }
    }

    if scout.has_fallen { continue }
    by_side[id.side].look_around(terrain, scout.cell, scout.sight_range)
  }

  by_side
}

// Whether a sight has just what a side's scouts and its allies' scouts see.
pub spec fn is_sight_of_friends(
  sight: Sight,
  side: u8,
  alliances: Alliances,
  terrain: Terrain,
  scouts: Map<ScoutId, Scout>,
) -> Bool {
  sight.is_on(terrain.extent) and every cell: Cell {
    sight.ground.has(cell) == is_seen_by_friends(side, alliances, terrain, scouts, cell)
      and sight.watched.has(cell) == is_watched_by_friends(side, alliances, terrain, scouts, cell)
  }
}

pub spec fn is_seen_by_friends(
  side: u8,
  alliances: Alliances,
  terrain: Terrain,
  scouts: Map<ScoutId, Scout>,
  cell: Cell,
) -> Bool {
  any id, scout in scouts {
    alliances.are_friends(side, id.side)
      and not scout.has_fallen
      and sees(terrain, scout.cell, scout.sight_range, cell)
  }
}

pub spec fn is_watched_by_friends(
  side: u8,
  alliances: Alliances,
  terrain: Terrain,
  scouts: Map<ScoutId, Scout>,
  cell: Cell,
) -> Bool {
  any id, scout in scouts {
    alliances.are_friends(side, id.side)
      and not scout.has_fallen
      and watches(terrain, scout.cell, scout.sight_range, cell)
  }
}

// Whether each scout is on one of the sides, and stands on dry land.
pub spec fn are_placed(scouts: Map<ScoutId, Scout>, terrain: Terrain, side_count: Int) -> Bool {
  every id, scout in scouts { id.side < side_count and is_land(terrain, scout.cell) }
}

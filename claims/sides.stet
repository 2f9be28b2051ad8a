// The words that the claims about sides use.

part of sides

// --- How the sides stand between calls

// Whether no side knows anything, or has an ally.
pub spec fn Sides.are_blank(self, extent: Extent) -> Bool {
  (every side in 0..@known.size {
    @known[side].is_blank(extent) and @firsthand[side].is_blank(extent)
  })
    and every a: u8 {
      every b: u8 {
        not @alliances.has(a, b) and not @alliances.had_at_last_tick(a, b)
      }
    }
}

pub spec fn Sides.fit(self, terrain: Terrain, scouts: Map<ScoutId, Scout>) -> Bool {
  every side in 0..@known.size {
    @known[side].fits(terrain, scouts) and @firsthand[side].fits(terrain, scouts)
  }
}

pub spec fn Sides.fit_before_moves(self, terrain: Terrain, scouts: Map<ScoutId, Scout>) -> Bool {
  every side in 0..@known.size {
    @known[side].fits_before_moves(terrain, scouts)
      and @firsthand[side].fits_before_moves(terrain, scouts)
  }
}

// Whether each scout is on one of the sides, and stands on dry land.
pub spec fn are_placed(scouts: Map<ScoutId, Scout>, terrain: Terrain, side_count: Int) -> Bool {
  every id, scout in scouts { id.side < side_count and is_land(terrain, scout.cell) }
}

// --- Sharing maps

// Whether each side has been given just what its new allies' own scouts had seen.
pub spec fn Sides.has_shared(self, before: Sides) -> Bool {
  opaque
  identical(@firsthand, before.firsthand)
    and @alliances.is_tick_after(before.alliances)
    and every side, memory in @known {
      has_heard(
        memory,
        before.known[side],
        u8(side),
        before.firsthand,
        before.alliances,
        @known.size,
      )
    }
}

// Whether a memory is an earlier one, with all that the side's new allies among the first `count`
// sides saw firsthand, and nothing else.
pub spec fn has_heard(
  memory: Memory,
  before: Memory,
  side: u8,
  firsthand: [Memory],
  alliances: Alliances,
  count: Int,
) -> Bool {
  decreases count

  if count <= 0 or count > min(firsthand.size, 255) { return identical(memory, before) }
  if not alliances.is_new(side, u8(count - 1)) {
    return has_heard(memory, before, side, firsthand, alliances, count - 1)
  }

  any earlier: Memory {
    has_heard(earlier, before, side, firsthand, alliances, count - 1)
      and memory.is_union(earlier, firsthand[count - 1])
  }
}

// --- Looking around

// Whether a living scout of a side or of its allies sees a cell's ground. With `no_allies()`,
// that's what the side sees for itself.
pub spec fn is_seen_by_friends(
  side: u8,
  alliances: Alliances,
  terrain: Terrain,
  scouts: Map<ScoutId, Scout>,
  cell: Cell,
) -> Bool {
  any id, scout in scouts {
    alliances.are_friends(side, id.side)
      and not scout.has_fallen
      and sees(terrain, scout.cell, scout.sight_range, cell)
  }
}

// Whether one would see a piece there too.
pub spec fn is_watched_by_friends(
  side: u8,
  alliances: Alliances,
  terrain: Terrain,
  scouts: Map<ScoutId, Scout>,
  cell: Cell,
) -> Bool {
  any id, scout in scouts {
    alliances.are_friends(side, id.side)
      and not scout.has_fallen
      and watches(terrain, scout.cell, scout.sight_range, cell)
  }
}

// Whether a sight has just what a side's scouts and its allies' scouts see.
pub spec fn is_sight_of_friends(
  sight: Sight,
  side: u8,
  alliances: Alliances,
  terrain: Terrain,
  scouts: Map<ScoutId, Scout>,
) -> Bool {
  sight.is_on(terrain.extent) and every cell: Cell {
    sight.ground.has(cell) == is_seen_by_friends(side, alliances, terrain, scouts, cell)
      and sight.watched.has(cell) == is_watched_by_friends(side, alliances, terrain, scouts, cell)
  }
}

// Whether a sight has just what a side sees, and what its allies among the first `count` sides do.
spec fn is_pooled(sight: Sight, side: u8, own: [Sight], alliances: Alliances, count: Int) -> Bool {
  side < own.size and count <= min(own.size, 256) and every cell: Cell {
    sight.watched.has(cell)
        == (own[side].watched.has(cell) or any ally in 0..count {
          alliances.has(side, u8(ally)) and own[ally].watched.has(cell)
        })
      and sight.ground.has(cell)
        == (own[side].ground.has(cell)
          or any ally in 0..count { alliances.has(side, u8(ally)) and own[ally].ground.has(cell) })
  }
}

// Whether each side has been told what it and its allies see, and has noted what it sees itself.
pub spec fn Sides.has_looked(
  self,
  before: Sides,
  terrain: Terrain,
  scouts: Map<ScoutId, Scout>,
) -> Bool {
  opaque
  identical(@alliances, before.alliances)
    and @known.size == before.known.size
    and every side in 0..@known.size {
      (any sight: Sight {
        is_sight_of_friends(sight, u8(side), no_allies(), terrain, scouts)
          and is_informed(
            @firsthand[side],
            before.firsthand[side],
            sight,
            u8(side),
            no_allies(),
            scouts,
          )
      })
        and any sight: Sight {
          is_sight_of_friends(sight, u8(side), @alliances, terrain, scouts)
            and is_informed(@known[side], before.known[side], sight, u8(side), @alliances, scouts)
        }
    }
}

// Whether a memory has moved on by a tick, with the ground that's in sight, a sighting of each
// living scout in a watched cell, and each fall that's there or is a friend's. It has no other new
// ground, sighting or fall, and its regions have grown.
pub spec fn is_informed(
  memory: Memory,
  before: Memory,
  sight: Sight,
  side: u8,
  alliances: Alliances,
  scouts: Map<ScoutId, Scout>,
) -> Bool {
  now = memory.chart.now
  now == before.chart.now + 1
    and memory.chart.keeps(before.chart)
    and every cell: Cell {
      (if sight.ground.has(cell) {
        memory.chart.tile(cell) is not none
      } else {
        memory.chart.tile(cell) == before.chart.tile(cell)
      })
        and memory.chart.last_watched(cell)
          == if sight.watched.has(cell) { now } else { before.chart.last_watched(cell) }
    }
    and every id: ScoutId {
      memory.known_fall(id)
        == if before.known_fall(id) is none
            and is_fall_reported(id, sight, side, alliances, scouts) {
              some((scouts[id].cell, now))
            } else {
              before.known_fall(id)
            }
    }
    and every id: ScoutId {
      memory.known_fall(id) is not none
        or memory.last_sighting(id)
          == if scouts.get(id) is some(scout) and sight.watched.has(scout.cell) {
            some((scout.cell, now))
          } else {
            before.last_sighting(id)
          }
    }
    and memory.has_grown_from(before)
}

// Whether each scout that's in a watched cell is shown as visible, or as fallen if it has.
pub spec fn shows_all_watched(memory: Memory, scouts: Map<ScoutId, Scout>) -> Bool {
  every id, scout in scouts {
    if memory.chart.last_watched(scout.cell) == memory.chart.now {
      if scout.has_fallen {
        memory.known_fall(id) is not none
      } else {
        memory.last_sighting(id) == (scout.cell, memory.chart.now)
      }
    }
  }
}

// --- What a whole tick does

// Whether each side watches just the cells that its own scouts or its allies' do.
pub spec fn Sides.watch_what_friends_do(
  self,
  terrain: Terrain,
  scouts: Map<ScoutId, Scout>,
) -> Bool {
  opaque
  every side, memory in @known {
    every cell: Cell {
      (memory.chart.last_watched(cell) == memory.chart.now)
        == is_watched_by_friends(u8(side), @alliances, terrain, scouts, cell)
    }
  }
}

// Whether each side's map has gained just the ground that its own scouts or its allies' can see,
// and that its new allies' had seen.
pub spec fn Sides.map_what_friends_saw(
  self,
  before: Sides,
  terrain: Terrain,
  scouts: Map<ScoutId, Scout>,
) -> Bool {
  opaque
  @known.size == before.known.size and every side, memory in @known {
    every cell: Cell {
      (memory.chart.tile(cell) is not none)
        == (before.known[side].chart.tile(cell) is not none
          or before.is_handed_over(u8(side), cell)
          or is_seen_by_friends(u8(side), @alliances, terrain, scouts, cell))
    }
  }
}

// This doesn't call `is_new`, which decides who's handed a map, so that it checks that too.
spec fn Sides.is_handed_over(self, side: u8, cell: Cell) -> Bool {
  any ally in 0..@known.size {
    @alliances.has(side, u8(ally))
      and not @alliances.had_at_last_tick(side, u8(ally))
      and @firsthand[ally].chart.tile(cell) is not none
  }
}

// Whether each side knows of the falls that it did, that its new allies knew of for themselves, and
// that it or an ally has suffered or is watching, and of no others. It knows for itself only those
// that it has suffered or watched. This is said for each tick, so it settles the ticks too.
pub spec fn Sides.know_falls_that_friends_do(
  self,
  before: Sides,
  terrain: Terrain,
  scouts: Map<ScoutId, Scout>,
) -> Bool {
  opaque
  @known.size == before.known.size and every side, memory in @known {
    every id: ScoutId {
      every tick: Int {
        has_come = memory.chart.now <= tick
        memory.knows_fall_by(id, tick)
            == (before.known[side].knows_fall_by(id, tick)
              or before.is_fall_handed_over(u8(side), id, tick)
              or has_come and is_fall_plain_to(u8(side), @alliances, terrain, scouts, id))
          and @firsthand[side].knows_fall_by(id, tick)
            == (before.firsthand[side].knows_fall_by(id, tick)
              or has_come and is_fall_plain_to(u8(side), no_allies(), terrain, scouts, id))
      }
    }
  }
}

spec fn Sides.is_fall_handed_over(self, side: u8, id: ScoutId, tick: Int) -> Bool {
  any ally in 0..@known.size {
    @alliances.has(side, u8(ally))
      and not @alliances.had_at_last_tick(side, u8(ally))
      and @firsthand[ally].knows_fall_by(id, tick)
  }
}

// Whether a scout has fallen, and is a side's own or an ally's, or lies where one of them watches.
spec fn is_fall_plain_to(
  side: u8,
  alliances: Alliances,
  terrain: Terrain,
  scouts: Map<ScoutId, Scout>,
  id: ScoutId,
) -> Bool {
  scouts.get(id) is some(scout)
    and scout.has_fallen
    and (alliances.are_friends(side, id.side)
      or is_watched_by_friends(side, alliances, terrain, scouts, scout.cell))
}

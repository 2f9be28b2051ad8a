// What each part of a tick does to one game, and why it does the same to two that look alike.

part of sides

// A scout that has moved is a move away from where it was allowed to be.
pub proof fn moves_fit(
  sides: Sides,
  terrain: Terrain,
  before: Map<ScoutId, Scout>,
  scouts: Map<ScoutId, Scout>,
) {
  require sides.fit(terrain, before), are_placed(before, terrain, sides.known.size)
  require every id, was in before {
    scouts.get(id) is some(scout)
      and is_move(terrain, was.cell, scout.cell)
      and if was.has_fallen { identical(scout, was) }
  }

  claim sides.fit_before_moves(terrain, scouts)

  prove every side in 0..sides.known.size {
    sides.known[side].fits_before_moves(terrain, scouts)
      and sides.firsthand[side].fits_before_moves(terrain, scouts)
  } by {
    move_fits(sides.known[side], terrain, before, scouts)

    // A side's firsthand memory has to fit too.
    move_fits(sides.firsthand[side], terrain, before, scouts)
  }
}

proof fn move_fits(
  memory: Memory,
  terrain: Terrain,
  before: Map<ScoutId, Scout>,
  scouts: Map<ScoutId, Scout>,
) {
  require memory.fits(terrain, before)
  require every id, was in before {
    is_land(terrain, was.cell)
      and scouts.get(id) is some(scout)
      and is_move(terrain, was.cell, scout.cell)
      and if was.has_fallen { identical(scout, was) }
  }

  claim memory.fits_before_moves(terrain, scouts)
}

proof fn pooled_is_shared(
  sight: Sight,
  side: u8,
  own: [Sight],
  alliances: Alliances,
  terrain: Terrain,
  scouts: Map<ScoutId, Scout>,
) {
  require is_pooled(sight, side, own, alliances, own.size),
    sight.is_on(terrain.extent),
    own.size <= 255
  require are_placed(scouts, terrain, own.size),
    every i, seen in own {
      is_sight_of_friends(seen, u8(i), no_allies(), terrain, scouts)
    }

  claim is_sight_of_friends(sight, side, alliances, terrain, scouts)

  prove every cell: Cell {
    sight.ground.has(cell) == is_seen_by_friends(side, alliances, terrain, scouts, cell)
  }

  prove every cell: Cell {
    sight.watched.has(cell) == is_watched_by_friends(side, alliances, terrain, scouts, cell)
  }
}

// A side gains just the ground that its new allies have seen for themselves.
proof fn heard_ground(
  memory: Memory,
  before: Memory,
  side: u8,
  firsthand: [Memory],
  alliances: Alliances,
  count: Int,
  cell: Cell,
) {
  require 0 <= count <= firsthand.size <= 255,
    has_heard(memory, before, side, firsthand, alliances, count)
  decreases count
  claim memory.chart.now == before.chart.now
  claim (memory.chart.tile(cell) is not none)
    == (before.chart.tile(cell) is not none or any ally in 0..count {
      alliances.is_new(side, u8(ally)) and firsthand[ally].chart.tile(cell) is not none
    })

  if count > 0 {
    if alliances.is_new(side, u8(count - 1)) {
      prove every earlier: Memory {
        if has_heard(earlier, before, side, firsthand, alliances, count - 1) {
          earlier.chart.now == before.chart.now
            and (earlier.chart.tile(cell) is not none)
              == (before.chart.tile(cell) is not none or any ally in 0..count - 1 {
                alliances.is_new(side, u8(ally)) and firsthand[ally].chart.tile(cell) is not none
              })
        }
      } by {
        heard_ground(earlier, before, side, firsthand, alliances, count - 1, cell)
      }
    } else {
      heard_ground(memory, before, side, firsthand, alliances, count - 1, cell)
    }
  }
}

pub proof fn tick_shows_what_is_seen(
  before: Sides,
  shared: Sides,
  after: Sides,
  terrain: Terrain,
  scouts: Map<ScoutId, Scout>,
) {
  require shared.known.size == before.known.size,
    shared.has_shared(before),
    after.has_looked(shared, terrain, scouts)
  claim after.watch_what_friends_do(terrain, scouts)
    and after.map_what_friends_saw(before, terrain, scouts)

  unfold shared.has_shared(before)
  unfold after.has_looked(shared, terrain, scouts)
  prove every side in 0..after.known.size {
    every cell: Cell {
      (shared.known[side].chart.tile(cell) is not none)
        == (before.known[side].chart.tile(cell) is not none
          or before.is_handed_over(u8(side), cell))
    }
  } by {
    heard_ground(
      shared.known[side],
      before.known[side],
      u8(side),
      before.firsthand,
      before.alliances,
      before.known.size,
      cell,
    )
  }
}

// A side hears of just the falls that its new allies know of for themselves.
proof fn heard_fall(
  memory: Memory,
  before: Memory,
  side: u8,
  firsthand: [Memory],
  alliances: Alliances,
  count: Int,
  id: ScoutId,
  tick: Int,
) {
  require 0 <= count <= firsthand.size <= 255,
    has_heard(memory, before, side, firsthand, alliances, count)
  decreases count
  claim memory.chart.now == before.chart.now
  claim memory.knows_fall_by(id, tick)
    == (before.knows_fall_by(id, tick) or any ally in 0..count {
      alliances.is_new(side, u8(ally)) and firsthand[ally].knows_fall_by(id, tick)
    })

  if count == 0 { return }
  prove every earlier: Memory {
    if has_heard(earlier, before, side, firsthand, alliances, count - 1) {
      earlier.chart.now == before.chart.now
        and earlier.knows_fall_by(id, tick)
          == (before.knows_fall_by(id, tick) or any ally in 0..count - 1 {
            alliances.is_new(side, u8(ally)) and firsthand[ally].knows_fall_by(id, tick)
          })
    }
  } by {
    heard_fall(earlier, before, side, firsthand, alliances, count - 1, id, tick)
  }
}

pub proof fn tick_tells_of_falls(
  before: Sides,
  shared: Sides,
  after: Sides,
  terrain: Terrain,
  scouts: Map<ScoutId, Scout>,
) {
  require shared.known.size == before.known.size,
    shared.has_shared(before),
    after.has_looked(shared, terrain, scouts)
  claim after.know_falls_that_friends_do(before, terrain, scouts)
  claim every side, known in after.known {
    every id: ScoutId {
      if before.known[side].known_fall(id) is not none { known.known_fall(id) is not none }
    }
  }

  unfold shared.has_shared(before)
  unfold after.has_looked(shared, terrain, scouts)
  prove every side in 0..after.known.size {
    every id: ScoutId {
      every tick: Int {
        shared.known[side].knows_fall_by(id, tick)
          == (before.known[side].knows_fall_by(id, tick)
            or before.is_fall_handed_over(u8(side), id, tick))
      }
    }
  } by {
    heard_fall(
      shared.known[side],
      before.known[side],
      u8(side),
      before.firsthand,
      before.alliances,
      before.known.size,
      id,
      tick,
    )
  }

  prove every side in 0..after.known.size {
    every id: ScoutId {
      if before.known[side].known_fall(id) is some((_, since)) {
        shared.known[side].knows_fall_by(id, since)
      }
    }
  }
}

// Neither part of a tick loses any of a side's chart.
pub proof fn charts_are_kept(
  before: Sides,
  shared: Sides,
  after: Sides,
  terrain: Terrain,
  scouts: Map<ScoutId, Scout>,
  side: u8,
) {
  require side < shared.known.size == before.known.size,
    shared.has_shared(before),
    after.has_looked(shared, terrain, scouts)
  claim shared.known[side].chart.keeps(before.known[side].chart)
  claim side < after.known.size and after.known[side].chart.keeps(shared.known[side].chart)

  hearing_keeps_chart(
    shared.known[side],
    before.known[side],
    side,
    before.firsthand,
    before.alliances,
    before.known.size,
  )
}

proof fn hearing_keeps_chart(
  memory: Memory,
  before: Memory,
  side: u8,
  firsthand: [Memory],
  alliances: Alliances,
  count: Int,
) {
  require 0 <= count <= firsthand.size <= 255,
    has_heard(memory, before, side, firsthand, alliances, count)
  decreases count
  claim memory.chart.keeps(before.chart)

  if count == 0 { return }
  prove every earlier: Memory {
    if has_heard(earlier, before, side, firsthand, alliances, count - 1) {
      earlier.chart.keeps(before.chart)
    }
  } by {
    hearing_keeps_chart(earlier, before, side, firsthand, alliances, count - 1)
  }
}

pub proof fn sharing_is_alike(a: Sides, b: Sides, old_a: Sides, old_b: Sides, side: u8) {
  require side < a.known.size, a.known.size == b.known.size == old_a.known.size == old_b.known.size
  require a.has_shared(old_a),
    b.has_shared(old_b),
    old_a.alliances.are_same_for(side, old_b.alliances)
  require old_a.known[side].is_like(old_b.known[side])
  require every ally in 0..a.known.size {
    if old_a.alliances.is_new(side, u8(ally)) {
      old_a.firsthand[ally].is_like(old_b.firsthand[ally])
    }
  }

  claim a.known[side].is_like(b.known[side]) and a.alliances.are_same_for(side, b.alliances)

  hearing_is_alike(a.known[side], b.known[side], old_a, old_b, side, a.known.size)
}

proof fn hearing_is_alike(a: Memory, b: Memory, old_a: Sides, old_b: Sides, side: u8, count: Int) {
  require side < old_a.known.size == old_b.known.size, 0 <= count <= old_a.known.size
  require old_a.alliances.are_same_for(side, old_b.alliances),
    old_a.known[side].is_like(old_b.known[side])
  require every ally in 0..old_a.known.size {
    if old_a.alliances.is_new(side, u8(ally)) {
      old_a.firsthand[ally].is_like(old_b.firsthand[ally])
    }
  }

  require has_heard(a, old_a.known[side], side, old_a.firsthand, old_a.alliances, count)
  require has_heard(b, old_b.known[side], side, old_b.firsthand, old_b.alliances, count)
  decreases count
  claim a.is_like(b)

  if count == 0 { return }
  if not old_a.alliances.is_new(side, u8(count - 1)) {
    hearing_is_alike(a, b, old_a, old_b, side, count - 1)
    return
  }

  prove every ours: Memory {
    every theirs: Memory {
      if has_heard(ours, old_a.known[side], side, old_a.firsthand, old_a.alliances, count - 1)
          and has_heard(
            theirs,
            old_b.known[side],
            side,
            old_b.firsthand,
            old_b.alliances,
            count - 1,
          )
          and a.is_union(ours, old_a.firsthand[count - 1])
          and b.is_union(theirs, old_b.firsthand[count - 1]) {
        a.is_like(b)
      }
    }
  } by {
    hearing_is_alike(ours, theirs, old_a, old_b, side, count - 1)
    unions_are_alike(a, b, ours, theirs, old_a.firsthand[count - 1], old_b.firsthand[count - 1])
  }
}

proof fn unions_are_alike(
  a: Memory,
  b: Memory,
  old_a: Memory,
  old_b: Memory,
  gift_a: Memory,
  gift_b: Memory,
) {
  require a.is_union(old_a, gift_a),
    b.is_union(old_b, gift_b),
    old_a.is_like(old_b),
    gift_a.is_like(gift_b)
  claim a.is_like(b)
}

pub proof fn looking_is_alike(
  a: Sides,
  b: Sides,
  old_a: Sides,
  old_b: Sides,
  terrain_a: Terrain,
  terrain_b: Terrain,
  scouts_a: Map<ScoutId, Scout>,
  scouts_b: Map<ScoutId, Scout>,
  side: u8,
) {
  require side < old_a.known.size == old_b.known.size, old_a.known[side].is_like(old_b.known[side])
  require old_a.alliances.are_same_for(side, old_b.alliances)
  require a.has_looked(old_a, terrain_a, scouts_a), b.has_looked(old_b, terrain_b, scouts_b)
  require a.fit(terrain_a, scouts_a), b.fit(terrain_b, scouts_b)
  require are_placed(scouts_a, terrain_a, a.known.size),
    are_placed(scouts_b, terrain_b, b.known.size)
  require shows_nothing_else(side, a.alliances, terrain_a, scouts_a, terrain_b, scouts_b)
  require shows_nothing_else(side, b.alliances, terrain_b, scouts_b, terrain_a, scouts_a)
  claim side < a.known.size == b.known.size and a.alliances.are_same_for(side, b.alliances)
  claim a.known[side].is_like(b.known[side])

  prove every ours: Sight {
    every theirs: Sight {
      if is_sight_of_friends(ours, side, a.alliances, terrain_a, scouts_a)
          and is_sight_of_friends(theirs, side, b.alliances, terrain_b, scouts_b)
          and is_informed(a.known[side], old_a.known[side], ours, side, a.alliances, scouts_a)
          and is_informed(b.known[side], old_b.known[side], theirs, side, b.alliances, scouts_b) {
        a.known[side].is_like(b.known[side])
      }
    }
  } by {
    seen_in_both(side, a.alliances, b.alliances, terrain_a, terrain_b, scouts_a, scouts_b)
    seen_in_both(side, b.alliances, a.alliances, terrain_b, terrain_a, scouts_b, scouts_a)
    news_is_alike(
      a.known[side],
      b.known[side],
      old_a.known[side],
      old_b.known[side],
      ours,
      theirs,
      side,
      a.alliances,
      b.alliances,
      terrain_a,
      terrain_b,
      scouts_a,
      scouts_b,
    )
  }
}

// Each living, friendly scout is in both games, and by rule 10 it sees the same in both.
proof fn seen_in_both(
  side: u8,
  ours: Alliances,
  theirs: Alliances,
  terrain_a: Terrain,
  terrain_b: Terrain,
  scouts_a: Map<ScoutId, Scout>,
  scouts_b: Map<ScoutId, Scout>,
) {
  require terrain_a.extent == terrain_b.extent,
    every other: u32 {
      ours.are_friends(side, other) == theirs.are_friends(side, other)
    }

  require every _, scout in scouts_a { terrain_a.extent.has(scout.cell) }
  require shows_nothing_else(side, ours, terrain_a, scouts_a, terrain_b, scouts_b)
  require shows_nothing_else(side, theirs, terrain_b, scouts_b, terrain_a, scouts_a)
  claim every cell: Cell {
    (if is_seen_by_friends(side, ours, terrain_a, scouts_a, cell) {
      is_seen_by_friends(side, theirs, terrain_b, scouts_b, cell)
    })
      and if is_watched_by_friends(side, ours, terrain_a, scouts_a, cell) {
        is_watched_by_friends(side, theirs, terrain_b, scouts_b, cell)
      }
  }

  prove every id, scout in scouts_a {
    if ours.are_friends(side, id.side) and not scout.has_fallen {
      scouts_b.get(id) is some(twin)
        and not twin.has_fallen
        and (twin.cell, twin.sight_range) == (scout.cell, scout.sight_range)
    }
  } by {
    // A scout watches its own cell, so it's one of the pieces that the games share.
    sight_rule.neighbors_are_watched(terrain_a, scout.cell, scout.sight_range, scout.cell)
  }

  prove every id, scout in scouts_a {
    every cell: Cell {
      if ours.are_friends(side, id.side) and not scout.has_fallen {
        sees(terrain_a, scout.cell, scout.sight_range, cell)
            == sees(terrain_b, scout.cell, scout.sight_range, cell)
          and watches(terrain_a, scout.cell, scout.sight_range, cell)
            == watches(terrain_b, scout.cell, scout.sight_range, cell)
      }
    }
  } by {
    sight_rule.hidden_ground_changes_nothing(
      terrain_a, terrain_b, scout.cell, scout.sight_range, cell,
    )
  }
}

proof fn news_is_alike(
  a: Memory,
  b: Memory,
  old_a: Memory,
  old_b: Memory,
  ours: Sight,
  theirs: Sight,
  side: u8,
  alliances_a: Alliances,
  alliances_b: Alliances,
  terrain_a: Terrain,
  terrain_b: Terrain,
  scouts_a: Map<ScoutId, Scout>,
  scouts_b: Map<ScoutId, Scout>,
) {
  require old_a.is_like(old_b), a.chart.fits(terrain_a), b.chart.fits(terrain_b)
  require is_informed(a, old_a, ours, side, alliances_a, scouts_a),
    is_informed(b, old_b, theirs, side, alliances_b, scouts_b)
  require alliances_a.are_same_for(side, alliances_b)
  require every cell: Cell {
    ours.ground.has(cell) == theirs.ground.has(cell)
      and ours.watched.has(cell) == theirs.watched.has(cell)
      and if ours.ground.has(cell) { terrain_a.get(cell) == terrain_b.get(cell) }
  }

  require every id, scout in scouts_a {
    if ours.watched.has(scout.cell) or is_fall_reported(id, ours, side, alliances_a, scouts_a) {
      scouts_b.get(id) is some(twin)
        and (twin.cell, twin.has_fallen) == (scout.cell, scout.has_fallen)
    }
  }

  require every id, scout in scouts_b {
    if ours.watched.has(scout.cell) or is_fall_reported(id, theirs, side, alliances_b, scouts_b) {
      scouts_a.get(id) is some(twin)
        and (twin.cell, twin.has_fallen) == (scout.cell, scout.has_fallen)
    }
  }

  claim a.is_like(b)

  chart.like_charts_are_identical(a.chart, b.chart)
  prove every id: ScoutId { a.known_fall(id) == b.known_fall(id) }
  prove every id: ScoutId { a.last_sighting(id) == b.last_sighting(id) }
  prove every id: ScoutId {
    every cell: Cell { a.allows(id, cell) == b.allows(id, cell) }
  } by {
    memory.like_memories_have_one_track(old_a, old_b, id)
  }
}

pub proof fn own_looking_is_alike(
  a: Sides,
  b: Sides,
  old_a: Sides,
  old_b: Sides,
  terrain_a: Terrain,
  terrain_b: Terrain,
  scouts_a: Map<ScoutId, Scout>,
  scouts_b: Map<ScoutId, Scout>,
  side: u8,
) {
  require side < old_a.known.size == old_b.known.size,
    old_a.firsthand[side].is_like(old_b.firsthand[side])
  require a.has_looked(old_a, terrain_a, scouts_a), b.has_looked(old_b, terrain_b, scouts_b)
  require a.fit(terrain_a, scouts_a), b.fit(terrain_b, scouts_b)
  require are_placed(scouts_a, terrain_a, a.known.size),
    are_placed(scouts_b, terrain_b, b.known.size)
  require shows_nothing_else(side, no_allies(), terrain_a, scouts_a, terrain_b, scouts_b)
  require shows_nothing_else(side, no_allies(), terrain_b, scouts_b, terrain_a, scouts_a)
  claim side < a.known.size == b.known.size and a.firsthand[side].is_like(b.firsthand[side])

  prove every ours: Sight {
    every theirs: Sight {
      if is_sight_of_friends(ours, side, no_allies(), terrain_a, scouts_a)
          and is_sight_of_friends(theirs, side, no_allies(), terrain_b, scouts_b)
          and is_informed(
            a.firsthand[side],
            old_a.firsthand[side],
            ours,
            side,
            no_allies(),
            scouts_a,
          )
          and is_informed(
            b.firsthand[side],
            old_b.firsthand[side],
            theirs,
            side,
            no_allies(),
            scouts_b,
          ) {
        a.firsthand[side].is_like(b.firsthand[side])
      }
    }
  } by {
    seen_in_both(side, no_allies(), no_allies(), terrain_a, terrain_b, scouts_a, scouts_b)
    seen_in_both(side, no_allies(), no_allies(), terrain_b, terrain_a, scouts_b, scouts_a)
    news_is_alike(
      a.firsthand[side],
      b.firsthand[side],
      old_a.firsthand[side],
      old_b.firsthand[side],
      ours,
      theirs,
      side,
      no_allies(),
      no_allies(),
      terrain_a,
      terrain_b,
      scouts_a,
      scouts_b,
    )
  }
}

// Why the two parts of a tick, sharing maps and looking around, do what `World.tick` claims.

part of sides

// A scout that has moved is a move away from where it was allowed to be.
pub proof fn moves_fit(
  sides: Sides,
  terrain: Terrain,
  before: Map<ScoutId, Scout>,
  scouts: Map<ScoutId, Scout>,
) {
  require sides.fit(terrain, before), are_placed(before, terrain, sides.known.size)
  require every id, was in before {
    scouts.get(id) is some(scout)
      and is_move(terrain, was.cell, scout.cell)
      and if was.has_fallen { identical(scout, was) }
  }

  claim sides.fit_before_moves(terrain, scouts)

  prove every side in 0..sides.known.size {
    sides.known[side].fits_before_moves(terrain, scouts)
      and sides.firsthand[side].fits_before_moves(terrain, scouts)
  } by {
    move_fits(sides.known[side], terrain, before, scouts)

    // A side's firsthand memory has to fit too.
    move_fits(sides.firsthand[side], terrain, before, scouts)
  }
}

proof fn move_fits(
  memory: Memory,
  terrain: Terrain,
  before: Map<ScoutId, Scout>,
  scouts: Map<ScoutId, Scout>,
) {
  require memory.fits(terrain, before)
  require every id, was in before {
    is_land(terrain, was.cell)
      and scouts.get(id) is some(scout)
      and is_move(terrain, was.cell, scout.cell)
      and if was.has_fallen { identical(scout, was) }
  }

  claim memory.fits_before_moves(terrain, scouts)
}

proof fn pooled_is_shared(
  sight: Sight,
  side: u8,
  own: [Sight],
  alliances: Alliances,
  terrain: Terrain,
  scouts: Map<ScoutId, Scout>,
) {
  require is_pooled(sight, side, own, alliances, own.size),
    sight.is_on(terrain.extent),
    own.size <= 255
  require are_placed(scouts, terrain, own.size),
    every i, seen in own {
      is_sight_of_friends(seen, u8(i), no_allies(), terrain, scouts)
    }

  claim is_sight_of_friends(sight, side, alliances, terrain, scouts)

  prove every cell: Cell {
    sight.ground.has(cell) == is_seen_by_friends(side, alliances, terrain, scouts, cell)
  }

  prove every cell: Cell {
    sight.watched.has(cell) == is_watched_by_friends(side, alliances, terrain, scouts, cell)
  }
}

// A side gains just the ground that its new allies have seen for themselves.
proof fn heard_ground(
  memory: Memory,
  before: Memory,
  side: u8,
  firsthand: [Memory],
  alliances: Alliances,
  count: Int,
  cell: Cell,
) {
  require 0 <= count <= firsthand.size <= 255,
    has_heard(memory, before, side, firsthand, alliances, count)
  decreases count
  claim memory.chart.now == before.chart.now
  claim (memory.chart.tile(cell) is not none)
    == (before.chart.tile(cell) is not none or any ally in 0..count {
      alliances.is_new(side, u8(ally)) and firsthand[ally].chart.tile(cell) is not none
    })

  if count > 0 {
    if alliances.is_new(side, u8(count - 1)) {
      prove every earlier: Memory {
        if has_heard(earlier, before, side, firsthand, alliances, count - 1) {
          earlier.chart.now == before.chart.now
            and (earlier.chart.tile(cell) is not none)
              == (before.chart.tile(cell) is not none or any ally in 0..count - 1 {
                alliances.is_new(side, u8(ally)) and firsthand[ally].chart.tile(cell) is not none
              })
        }
      } by {
        heard_ground(earlier, before, side, firsthand, alliances, count - 1, cell)
      }
    } else {
      heard_ground(memory, before, side, firsthand, alliances, count - 1, cell)
    }
  }
}

pub proof fn tick_shows_what_is_seen(
  before: Sides,
  shared: Sides,
  after: Sides,
  terrain: Terrain,
  scouts: Map<ScoutId, Scout>,
) {
  require shared.known.size == before.known.size,
    shared.has_shared(before),
    after.has_looked(shared, terrain, scouts)
  claim after.watch_what_friends_do(terrain, scouts)
    and after.map_what_friends_saw(before, terrain, scouts)

  unfold shared.has_shared(before)
  unfold after.has_looked(shared, terrain, scouts)
  prove every side in 0..after.known.size {
    every cell: Cell {
      (shared.known[side].chart.tile(cell) is not none)
        == (before.known[side].chart.tile(cell) is not none
          or before.is_handed_over(u8(side), cell))
    }
  } by {
    heard_ground(
      shared.known[side],
      before.known[side],
      u8(side),
      before.firsthand,
      before.alliances,
      before.known.size,
      cell,
    )
  }
}

// A side hears of just the falls that its new allies know of for themselves.
proof fn heard_fall(
  memory: Memory,
  before: Memory,
  side: u8,
  firsthand: [Memory],
  alliances: Alliances,
  count: Int,
  id: ScoutId,
  tick: Int,
) {
  require 0 <= count <= firsthand.size <= 255,
    has_heard(memory, before, side, firsthand, alliances, count)
  decreases count
  claim memory.chart.now == before.chart.now
  claim memory.knows_fall_by(id, tick)
    == (before.knows_fall_by(id, tick) or any ally in 0..count {
      alliances.is_new(side, u8(ally)) and firsthand[ally].knows_fall_by(id, tick)
    })

  if count == 0 { return }
  prove every earlier: Memory {
    if has_heard(earlier, before, side, firsthand, alliances, count - 1) {
      earlier.chart.now == before.chart.now
        and earlier.knows_fall_by(id, tick)
          == (before.knows_fall_by(id, tick) or any ally in 0..count - 1 {
            alliances.is_new(side, u8(ally)) and firsthand[ally].knows_fall_by(id, tick)
          })
    }
  } by {
    heard_fall(earlier, before, side, firsthand, alliances, count - 1, id, tick)
  }
}

pub proof fn tick_tells_of_falls(
  before: Sides,
  shared: Sides,
  after: Sides,
  terrain: Terrain,
  scouts: Map<ScoutId, Scout>,
) {
  require shared.known.size == before.known.size,
    shared.has_shared(before),
    after.has_looked(shared, terrain, scouts)
  claim after.know_falls_that_friends_do(before, terrain, scouts)
  claim every side, known in after.known {
    every id: ScoutId {
      if before.known[side].known_fall(id) is not none { known.known_fall(id) is not none }
    }
  }

  prove every side in 0..after.known.size {
    every id: ScoutId {
      every tick: Int {
        shared.known[side].knows_fall_by(id, tick)
          == (before.known[side].knows_fall_by(id, tick)
            or before.is_fall_handed_over(u8(side), id, tick))
      }
    }
  } by {
    heard_fall(
      shared.known[side],
      before.known[side],
      u8(side),
      before.firsthand,
      before.alliances,
      before.known.size,
      id,
      tick,
    )
  }

  prove every side in 0..after.known.size {
    every id: ScoutId {
      if before.known[side].known_fall(id) is some((_, since)) {
        shared.known[side].knows_fall_by(id, since)
      }
    }
  }
}

// Neither part of a tick loses any of a side's chart.
pub proof fn charts_are_kept(
  before: Sides,
  shared: Sides,
  after: Sides,
  terrain: Terrain,
  scouts: Map<ScoutId, Scout>,
  side: u8,
) {
  require side < shared.known.size == before.known.size,
    shared.has_shared(before),
    after.has_looked(shared, terrain, scouts)
  claim shared.known[side].chart.keeps(before.known[side].chart)
  claim side < after.known.size and after.known[side].chart.keeps(shared.known[side].chart)

  hearing_keeps_chart(
    shared.known[side],
    before.known[side],
    side,
    before.firsthand,
    before.alliances,
    before.known.size,
  )
}

proof fn hearing_keeps_chart(
  memory: Memory,
  before: Memory,
  side: u8,
  firsthand: [Memory],
  alliances: Alliances,
  count: Int,
) {
  require 0 <= count <= firsthand.size <= 255,
    has_heard(memory, before, side, firsthand, alliances, count)
  decreases count
  claim memory.chart.keeps(before.chart)

  if count == 0 { return }
  prove every earlier: Memory {
    if has_heard(earlier, before, side, firsthand, alliances, count - 1) {
      earlier.chart.keeps(before.chart)
    }
  } by {
    hearing_keeps_chart(earlier, before, side, firsthand, alliances, count - 1)
  }
}

// Why a tick keeps two games alike.

part of fog

import ../memory { Memory }
import ../report { is_fall_reported }
import ../sides { are_placed, has_heard, is_informed, is_sight_of_friends }
import ../sight { Sight }
import ../sight_rule { sees, watches }

proof fn ticks_are_alike(a: World, b: World, old_a: World, old_b: World, side: u8) {
  spec is_alike = have_same_scouts(a.scouts, b.scouts, side)
    and if a.shows_nothing_else(b, side) and b.shows_nothing_else(a, side) { a.looks_like(b, side) }

  require old_a.looks_like(old_b, side), old_a.hands_over_the_same(old_b, side)
  require a.is_tick_after(old_a), b.is_tick_after(old_b)

  claim is_alike

  prove every ours: Sides {
    every theirs: Sides {
      if a.is_tick_by(old_a, ours) and b.is_tick_by(old_b, theirs) { is_alike }
    }
  } by {
    steps_are_alike(a, b, old_a, old_b, ours, theirs, side)
  }
}

proof fn steps_are_alike(
  a: World,
  b: World,
  old_a: World,
  old_b: World,
  ours: Sides,
  theirs: Sides,
  side: u8,
) {
  require old_a.looks_like(old_b, side), old_a.hands_over_the_same(old_b, side)
  require a.is_tick_by(old_a, ours), b.is_tick_by(old_b, theirs)
  claim have_same_scouts(a.scouts, b.scouts, side)
  claim if a.shows_nothing_else(b, side) and b.shows_nothing_else(a, side) { a.looks_like(b, side) }

  sharing_is_alike(ours, theirs, old_a.sides, old_b.sides, side)
  chart.like_charts_are_identical(ours.known[side].chart, theirs.known[side].chart)
  walks.walks_are_alike(
    a.scouts, b.scouts, old_a.scouts, old_b.scouts, ours.known, theirs.known, side,
  )

  if a.shows_nothing_else(b, side) and b.shows_nothing_else(a, side) {
    looking_is_alike(a.sides, b.sides, ours, theirs, a.terrain, b.terrain, a.scouts, b.scouts, side)
  }
}

proof fn firsthand_is_alike(a: World, b: World, old_a: World, old_b: World, side: u8) {
  spec sees_the_same = old_a.has_same_firsthand(old_b, side)
    and a.shows_nothing_else_firsthand(b, side)
    and b.shows_nothing_else_firsthand(a, side)

  require a.is_tick_after(old_a), b.is_tick_after(old_b)

  claim if sees_the_same { a.has_same_firsthand(b, side) }

  prove every ours: Sides {
    every theirs: Sides {
      if sees_the_same and a.is_tick_by(old_a, ours) and b.is_tick_by(old_b, theirs) {
        a.has_same_firsthand(b, side)
      }
    }
  } by {
    own_looking_is_alike(
      a.sides, b.sides, ours, theirs, a.terrain, b.terrain, a.scouts, b.scouts, side,
    )
  }
}

proof fn sharing_is_alike(a: Sides, b: Sides, old_a: Sides, old_b: Sides, side: u8) {
  require side < a.known.size, a.known.size == b.known.size == old_a.known.size == old_b.known.size
  require a.has_shared(old_a),
    b.has_shared(old_b),
    old_a.alliances.are_same_for(side, old_b.alliances)
  require old_a.known[side].is_like(old_b.known[side])
  require every ally in 0..a.known.size {
    if old_a.alliances.is_new(side, u8(ally)) {
      old_a.firsthand[ally].is_like(old_b.firsthand[ally])
    }
  }

  claim a.known[side].is_like(b.known[side]) and a.alliances.are_same_for(side, b.alliances)

  hearing_is_alike(a.known[side], b.known[side], old_a, old_b, side, a.known.size)
}

proof fn hearing_is_alike(a: Memory, b: Memory, old_a: Sides, old_b: Sides, side: u8, count: Int) {
  require side < old_a.known.size == old_b.known.size, 0 <= count <= old_a.known.size
  require old_a.alliances.are_same_for(side, old_b.alliances),
    old_a.known[side].is_like(old_b.known[side])
  require every ally in 0..old_a.known.size {
    if old_a.alliances.is_new(side, u8(ally)) {
      old_a.firsthand[ally].is_like(old_b.firsthand[ally])
    }
  }

  require has_heard(a, old_a.known[side], side, old_a.firsthand, old_a.alliances, count)
  require has_heard(b, old_b.known[side], side, old_b.firsthand, old_b.alliances, count)
  decreases count
  claim a.is_like(b)

  if count == 0 { return }
  if not old_a.alliances.is_new(side, u8(count - 1)) {
    hearing_is_alike(a, b, old_a, old_b, side, count - 1)
    return
  }

  prove every ours: Memory {
    every theirs: Memory {
      if has_heard(ours, old_a.known[side], side, old_a.firsthand, old_a.alliances, count - 1)
          and has_heard(
            theirs,
            old_b.known[side],
            side,
            old_b.firsthand,
            old_b.alliances,
            count - 1,
          )
          and a.is_union(ours, old_a.firsthand[count - 1])
          and b.is_union(theirs, old_b.firsthand[count - 1]) {
        a.is_like(b)
      }
    }
  } by {
    hearing_is_alike(ours, theirs, old_a, old_b, side, count - 1)
    unions_are_alike(a, b, ours, theirs, old_a.firsthand[count - 1], old_b.firsthand[count - 1])
  }
}

proof fn unions_are_alike(
  a: Memory,
  b: Memory,
  old_a: Memory,
  old_b: Memory,
  gift_a: Memory,
  gift_b: Memory,
) {
  require a.is_union(old_a, gift_a),
    b.is_union(old_b, gift_b),
    old_a.is_like(old_b),
    gift_a.is_like(gift_b)
  claim a.is_like(b)
}

proof fn looking_is_alike(
  a: Sides,
  b: Sides,
  old_a: Sides,
  old_b: Sides,
  terrain_a: Terrain,
  terrain_b: Terrain,
  scouts_a: Map<ScoutId, Scout>,
  scouts_b: Map<ScoutId, Scout>,
  side: u8,
) {
  require side < old_a.known.size == old_b.known.size, old_a.known[side].is_like(old_b.known[side])
  require old_a.alliances.are_same_for(side, old_b.alliances)
  require a.has_looked(old_a, terrain_a, scouts_a), b.has_looked(old_b, terrain_b, scouts_b)
  require a.fit(terrain_a, scouts_a), b.fit(terrain_b, scouts_b)
  require are_placed(scouts_a, terrain_a, a.known.size),
    are_placed(scouts_b, terrain_b, b.known.size)
  require shows_nothing_else(side, a.alliances, terrain_a, scouts_a, terrain_b, scouts_b)
  require shows_nothing_else(side, b.alliances, terrain_b, scouts_b, terrain_a, scouts_a)
  claim side < a.known.size == b.known.size and a.alliances.are_same_for(side, b.alliances)
  claim a.known[side].is_like(b.known[side])

  prove every ours: Sight {
    every theirs: Sight {
      if is_sight_of_friends(ours, side, a.alliances, terrain_a, scouts_a)
          and is_sight_of_friends(theirs, side, b.alliances, terrain_b, scouts_b)
          and is_informed(a.known[side], old_a.known[side], ours, side, a.alliances, scouts_a)
          and is_informed(b.known[side], old_b.known[side], theirs, side, b.alliances, scouts_b) {
        a.known[side].is_like(b.known[side])
      }
    }
  } by {
    seen_in_both(side, a.alliances, b.alliances, terrain_a, terrain_b, scouts_a, scouts_b)
    seen_in_both(side, b.alliances, a.alliances, terrain_b, terrain_a, scouts_b, scouts_a)
    news_is_alike(
      a.known[side],
      b.known[side],
      old_a.known[side],
      old_b.known[side],
      ours,
      theirs,
      side,
      a.alliances,
      b.alliances,
      terrain_a,
      terrain_b,
      scouts_a,
      scouts_b,
    )
  }
}

// Each living, friendly scout is in both games, and by rule 10 it sees the same in both.
proof fn seen_in_both(
  side: u8,
  ours: Alliances,
  theirs: Alliances,
  terrain_a: Terrain,
  terrain_b: Terrain,
  scouts_a: Map<ScoutId, Scout>,
  scouts_b: Map<ScoutId, Scout>,
) {
  require terrain_a.extent == terrain_b.extent,
    every other: u32 {
      ours.are_friends(side, other) == theirs.are_friends(side, other)
    }

  require every _, scout in scouts_a { terrain_a.extent.has(scout.cell) }
  require shows_nothing_else(side, ours, terrain_a, scouts_a, terrain_b, scouts_b)
  require shows_nothing_else(side, theirs, terrain_b, scouts_b, terrain_a, scouts_a)
  claim every cell: Cell {
    (if is_seen_by_friends(side, ours, terrain_a, scouts_a, cell) {
      is_seen_by_friends(side, theirs, terrain_b, scouts_b, cell)
    })
      and if is_watched_by_friends(side, ours, terrain_a, scouts_a, cell) {
        is_watched_by_friends(side, theirs, terrain_b, scouts_b, cell)
      }
  }

  prove every id, scout in scouts_a {
    if ours.are_friends(side, id.side) and not scout.has_fallen {
      scouts_b.get(id) is some(twin)
        and not twin.has_fallen
        and (twin.cell, twin.sight_range) == (scout.cell, scout.sight_range)
    }
  } by {
    // A scout watches its own cell, so it's one of the pieces that the games share.
    sight_rule.neighbors_are_watched(terrain_a, scout.cell, scout.sight_range, scout.cell)
  }

  prove every id, scout in scouts_a {
    every cell: Cell {
      if ours.are_friends(side, id.side) and not scout.has_fallen {
        sees(terrain_a, scout.cell, scout.sight_range, cell)
            == sees(terrain_b, scout.cell, scout.sight_range, cell)
          and watches(terrain_a, scout.cell, scout.sight_range, cell)
            == watches(terrain_b, scout.cell, scout.sight_range, cell)
      }
    }
  } by {
    sight_rule.hidden_ground_changes_nothing(
      terrain_a, terrain_b, scout.cell, scout.sight_range, cell,
    )
  }
}

proof fn news_is_alike(
  a: Memory,
  b: Memory,
  old_a: Memory,
  old_b: Memory,
  ours: Sight,
  theirs: Sight,
  side: u8,
  alliances_a: Alliances,
  alliances_b: Alliances,
  terrain_a: Terrain,
  terrain_b: Terrain,
  scouts_a: Map<ScoutId, Scout>,
  scouts_b: Map<ScoutId, Scout>,
) {
  require old_a.is_like(old_b), a.chart.fits(terrain_a), b.chart.fits(terrain_b)
  require is_informed(a, old_a, ours, side, alliances_a, scouts_a),
    is_informed(b, old_b, theirs, side, alliances_b, scouts_b)
  require alliances_a.are_same_for(side, alliances_b)
  require every cell: Cell {
    ours.ground.has(cell) == theirs.ground.has(cell)
      and ours.watched.has(cell) == theirs.watched.has(cell)
      and if ours.ground.has(cell) { terrain_a.get(cell) == terrain_b.get(cell) }
  }

  require every id, scout in scouts_a {
    if ours.watched.has(scout.cell) or is_fall_reported(id, ours, side, alliances_a, scouts_a) {
      scouts_b.get(id) is some(twin)
        and (twin.cell, twin.has_fallen) == (scout.cell, scout.has_fallen)
    }
  }

  require every id, scout in scouts_b {
    if ours.watched.has(scout.cell) or is_fall_reported(id, theirs, side, alliances_b, scouts_b) {
      scouts_a.get(id) is some(twin)
        and (twin.cell, twin.has_fallen) == (scout.cell, scout.has_fallen)
    }
  }

  claim a.is_like(b)

  chart.like_charts_are_identical(a.chart, b.chart)
  prove every id: ScoutId { a.known_fall(id) == b.known_fall(id) }
  prove every id: ScoutId { a.last_sighting(id) == b.last_sighting(id) }
  prove every id: ScoutId {
    every cell: Cell { a.allows(id, cell) == b.allows(id, cell) }
  } by {
    memory.like_memories_have_one_track(old_a, old_b, id)
  }
}

proof fn own_looking_is_alike(
  a: Sides,
  b: Sides,
  old_a: Sides,
  old_b: Sides,
  terrain_a: Terrain,
  terrain_b: Terrain,
  scouts_a: Map<ScoutId, Scout>,
  scouts_b: Map<ScoutId, Scout>,
  side: u8,
) {
  require side < old_a.known.size == old_b.known.size,
    old_a.firsthand[side].is_like(old_b.firsthand[side])
  require a.has_looked(old_a, terrain_a, scouts_a), b.has_looked(old_b, terrain_b, scouts_b)
  require a.fit(terrain_a, scouts_a), b.fit(terrain_b, scouts_b)
  require are_placed(scouts_a, terrain_a, a.known.size),
    are_placed(scouts_b, terrain_b, b.known.size)
  require shows_nothing_else(side, no_allies(), terrain_a, scouts_a, terrain_b, scouts_b)
  require shows_nothing_else(side, no_allies(), terrain_b, scouts_b, terrain_a, scouts_a)
  claim side < a.known.size == b.known.size and a.firsthand[side].is_like(b.firsthand[side])

  prove every ours: Sight {
    every theirs: Sight {
      if is_sight_of_friends(ours, side, no_allies(), terrain_a, scouts_a)
          and is_sight_of_friends(theirs, side, no_allies(), terrain_b, scouts_b)
          and is_informed(
            a.firsthand[side],
            old_a.firsthand[side],
            ours,
            side,
            no_allies(),
            scouts_a,
          )
          and is_informed(
            b.firsthand[side],
            old_b.firsthand[side],
            theirs,
            side,
            no_allies(),
            scouts_b,
          ) {
        a.firsthand[side].is_like(b.firsthand[side])
      }
    }
  } by {
    seen_in_both(side, no_allies(), no_allies(), terrain_a, terrain_b, scouts_a, scouts_b)
    seen_in_both(side, no_allies(), no_allies(), terrain_b, terrain_a, scouts_b, scouts_a)
    news_is_alike(
      a.firsthand[side],
      b.firsthand[side],
      old_a.firsthand[side],
      old_b.firsthand[side],
      ours,
      theirs,
      side,
      no_allies(),
      no_allies(),
      terrain_a,
      terrain_b,
      scouts_a,
      scouts_b,
    )
  }
}

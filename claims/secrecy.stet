// Rule 1: nothing that neither a side nor an ally saw, suffered or found changes what that side is
// told, or how its scouts walk.
//
// Take any two games that look alike to a side, however else they differ. It's given the same
// answers in both. They look alike when they begin, and after each call they still do, unless the
// side or an ally has seen something that differs. Nothing calls the functions here. They make the
// real calls so that their claims can be proved.

part of fog

import ../alliances { Alliances, no_allies }
import ../sides { is_seen_by_friends, is_watched_by_friends }

// Whether a side knows the same in two games, and has the same scouts, orders and allies.
pub spec fn World.looks_like(self, other: World, side: u8) -> Bool {
  side < @sides.known.size == other.sides.known.size
    and @sides.known[side].is_like(other.sides.known[side])
    and @sides.alliances.are_same_for(side, other.sides.alliances)
    and have_same_scouts(@scouts, other.scouts, side)
}

// Whether a side's own scouts have seen the same in two games.
spec fn World.has_same_firsthand(self, other: World, side: u8) -> Bool {
  side < @sides.known.size == other.sides.known.size
    and @sides.firsthand[side].is_like(other.sides.firsthand[side])
}

// Whether each of a side's new allies has seen the same for itself in two games. It doesn't call
// `is_new`, since a slip there would then excuse the very leak that it made.
spec fn World.hands_over_the_same(self, other: World, side: u8) -> Bool {
  every ally: u8 {
    if ally < @sides.known.size
        and @sides.alliances.has(side, ally)
        and not @sides.alliances.had_at_last_tick(side, ally) {
      @has_same_firsthand(other, ally)
    }
  }
}

// Whether all that a side and its allies can see in one game is there in the other too, and so are
// their own fallen.
spec fn World.shows_nothing_else(self, other: World, side: u8) -> Bool {
  shows_nothing_else(side, @sides.alliances, @terrain, @scouts, other.terrain, other.scouts)
}

// The same for a side's own scouts alone.
spec fn World.shows_nothing_else_firsthand(self, other: World, side: u8) -> Bool {
  shows_nothing_else(side, no_allies(), @terrain, @scouts, other.terrain, other.scouts)
}

// Whether the ground, the pieces and the remains that a side and its allies see are in another
// world too, where their scouts have the same ranges, and their fallen lie in the same cells.
spec fn shows_nothing_else(
  side: u8,
  alliances: Alliances,
  terrain: Terrain,
  scouts: Map<ScoutId, Scout>,
  other_terrain: Terrain,
  other_scouts: Map<ScoutId, Scout>,
) -> Bool {
  (every cell: Cell {
    if is_seen_by_friends(side, alliances, terrain, scouts, cell) {
      other_terrain.get(cell) == terrain.get(cell)
    }
  })
    and every id, scout in scouts {
      if is_watched_by_friends(side, alliances, terrain, scouts, scout.cell)
          or (scout.has_fallen and alliances.are_friends(side, id.side)) {
        other_scouts.get(id) is some(twin)
          and (twin.cell, twin.has_fallen) == (scout.cell, scout.has_fallen)
          and if alliances.are_friends(side, id.side) and not scout.has_fallen {
            twin.sight_range == scout.sight_range
          }
      }
    }
}

// A side is given the same answers in games that look alike to it, and the same refusals.
pub proof fn answers_are_alike(a: World, b: World, side: u8, id: ScoutId) {
  require a.looks_like(b, side)
  claim a.map(side) == b.map(side)
  claim a.view(side) == b.view(side)
  claim if a.possible_cells(side, id) returns cells { b.possible_cells(side, id) == cells }
  claim if a.possible_cells(side, id) fails problem {
    b.possible_cells(side, id) fails other and other == problem
  }

  claim if id.side == side and a.goal(id) returns goal { b.goal(id) == goal }
  claim if id.side == side and a.goal(id) fails problem {
    b.goal(id) fails other and other == problem
  }

  chart.like_charts_are_identical(a.sides.known[side].chart, b.sides.known[side].chart)
  memory.like_memories_have_one_view(a.sides.known[side], b.sides.known[side])
  memory.like_memories_have_one_track(a.sides.known[side], b.sides.known[side], id)
}

// New games of one size look alike, whatever their ground.
fn begin_both(
  width: u16,
  height: u16,
  tiles: [RawTile],
  other_tiles: [RawTile],
  side_count: u8,
  side: u8,
) -> (World, World) fails Problem {
  claim if succeeds and side < side_count {
    result.0.looks_like(result.1, side) and result.0.has_same_firsthand(result.1, side)
  }

  (World(width, height, tiles, side_count), World(width, height, other_tiles, side_count))
}

// What other sides do between ticks makes no difference, even if it's done in only one game.
fn make_rivals_call(edit a: World, b: World, side: u8, call: Call) {
  claim if (old a).looks_like(b, side) and not call.is_by(side) { a.looks_like(b, side) }
  claim identical(a.sides.firsthand, old a.sides.firsthand)

  _ = a.make(call)
}

// A side's own call ends the same way in both games. The exception is that `add_scout` refuses
// water that nobody has seen.
fn make_own_call(edit a: World, edit b: World, side: u8, call: Call) -> (Problem?, Problem?) {
  spec finds_water =
    call is :add_scout(_, cell, _) and is_land(old a.terrain, cell) != is_land(old b.terrain, cell)
  claim if (old a).looks_like(old b, side) and call.is_by(side) and not finds_water {
    a.looks_like(b, side) and result.0 == result.1
  }

  prove if a.looks_like(b, side) { a.terrain.extent == b.terrain.extent }
  proof if a.looks_like(b, side) and call is :order_to_scout(_, target) {
    memory.like_memories_have_one_track(a.sides.known[side], b.sides.known[side], target)
  }

  (a.make(call), b.make(call))
}

// A tick keeps two games alike, so long as they show a side and its allies the same.
fn tick_both(edit a: World, edit b: World, side: u8) {
  spec began_alike = (old a).looks_like(old b, side) and (old a).hands_over_the_same(old b, side)

  // Scouts move before they look, so where they go doesn't depend even on what they then see.
  claim if began_alike { have_same_scouts(a.scouts, b.scouts, side) }
  claim if began_alike and a.shows_nothing_else(b, side) and b.shows_nothing_else(a, side) {
    a.looks_like(b, side)
  }

  // What a side has to hand over depends only on what its own scouts see, and not on its allies.
  claim if (old a).has_same_firsthand(old b, side)
      and a.shows_nothing_else_firsthand(b, side)
      and b.shows_nothing_else_firsthand(a, side) {
    a.has_same_firsthand(b, side)
  }

  a.tick()
  b.tick()
  proof if began_alike { ticks_are_alike(a, b, old a, old b, side) }
  proof firsthand_is_alike(a, b, old a, old b, side)
}

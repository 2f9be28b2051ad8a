// Rule 1: a side's view never changes because of something that neither it nor an ally saw.
//
// Take any two games that look alike to a side, however else they differ. It's given the same
// answers in both. They look alike when they begin, and after each call they still do, unless the
// side or an ally has seen something that differs. Nothing calls the functions here. They make the
// real calls so that their claims can be proved.

part of fog

// Whether a side knows the same in two games, and has the same scouts, orders and allies.
pub spec fn World.looks_like(self, other: World, side: u8) -> Bool {
  side < @sides.known.size == other.sides.known.size
    and @sides.known[side].is_like(other.sides.known[side])
    and @sides.alliances.are_same_for(side, other.sides.alliances)
    and @has_same_scouts(other, side)
}

spec fn World.has_same_scouts(self, other: World, side: u8) -> Bool {
  every id: ScoutId {
    if id.side == side { identical(@scouts.get(id), other.scouts.get(id)) }
  }
}

// Whether each of a side's new allies has seen the same for itself in two games.
spec fn World.hands_over_the_same(self, other: World, side: u8) -> Bool {
  every ally in 0..min(@sides.known.size, other.sides.known.size) {
    if @sides.alliances.is_new(side, u8(ally)) {
      @sides.firsthand[ally].is_like(other.sides.firsthand[ally])
    }
  }
}

// Whether all that a side and its allies can see in one game is there in the other too.
spec fn World.shows_nothing_else(self, other: World, side: u8) -> Bool {
  sides.shows_nothing_else(side, @sides.alliances, @terrain, @scouts, other.terrain, other.scouts)
}

pub proof fn answers_are_alike(a: World, b: World, side: u8, id: ScoutId) {
  require a.looks_like(b, side)
  claim a.map(side) == b.map(side)
  claim a.view(side) == b.view(side)
  claim if a.possible_cells(side, id) returns cells { b.possible_cells(side, id) == cells }
  claim if a.possible_cells(side, id) fails problem {
    b.possible_cells(side, id) fails other and other == problem
  }

  claim if id.side == side and a.goal(id) returns goal { b.goal(id) == goal }
  claim if id.side == side and a.goal(id) fails problem {
    b.goal(id) fails other and other == problem
  }

  unfold a.sides.known[side].is_like(b.sides.known[side])
  chart.like_charts_are_identical(a.sides.known[side].chart, b.sides.known[side].chart)
  memory.like_memories_have_one_view(a.sides.known[side], b.sides.known[side])
  memory.like_memories_have_one_track(a.sides.known[side], b.sides.known[side], id)
}

fn tick_both(edit a: World, edit b: World, side: u8) {
  spec began_alike = (old a).looks_like(old b, side) and (old a).hands_over_the_same(old b, side)

  // Scouts move before they look, so where they go doesn't depend even on what they then see.
  claim if began_alike { a.has_same_scouts(b, side) }
  claim if began_alike and a.shows_nothing_else(b, side) and b.shows_nothing_else(a, side) {
    a.looks_like(b, side)
  }

  a.tick()
  b.tick()
  proof if began_alike { ticks_are_alike(a, b, old a, old b, side) }
}

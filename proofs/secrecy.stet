// Why a tick keeps two games alike.

part of fog

proof fn ticks_are_alike(a: World, b: World, old_a: World, old_b: World, side: u8) {
  spec is_alike = have_same_scouts(a.scouts, b.scouts, side)
    and if a.shows_nothing_else(b, side) and b.shows_nothing_else(a, side) { a.looks_like(b, side) }

  require old_a.looks_like(old_b, side), old_a.hands_over_the_same(old_b, side)
  require a.is_tick_after(old_a), b.is_tick_after(old_b)

  claim is_alike

  prove every ours: Sides {
    every theirs: Sides {
      if a.is_tick_by(old_a, ours) and b.is_tick_by(old_b, theirs) { is_alike }
    }
  } by {
    steps_are_alike(a, b, old_a, old_b, ours, theirs, side)
  }
}

proof fn steps_are_alike(
  a: World,
  b: World,
  old_a: World,
  old_b: World,
  ours: Sides,
  theirs: Sides,
  side: u8,
) {
  require old_a.looks_like(old_b, side), old_a.hands_over_the_same(old_b, side)
  require a.is_tick_by(old_a, ours), b.is_tick_by(old_b, theirs)
  claim have_same_scouts(a.scouts, b.scouts, side)
  claim if a.shows_nothing_else(b, side) and b.shows_nothing_else(a, side) { a.looks_like(b, side) }

  sides.sharing_is_alike(ours, theirs, old_a.sides, old_b.sides, side)
  chart.like_charts_are_identical(ours.known[side].chart, theirs.known[side].chart)
  walks.walks_are_alike(
    a.scouts, b.scouts, old_a.scouts, old_b.scouts, ours.known, theirs.known, side,
  )

  if a.shows_nothing_else(b, side) and b.shows_nothing_else(a, side) {
    sides.looking_is_alike(
      a.sides, b.sides, ours, theirs, a.terrain, b.terrain, a.scouts, b.scouts, side,
    )
  }
}

proof fn firsthand_is_alike(a: World, b: World, old_a: World, old_b: World, side: u8) {
  spec sees_the_same = old_a.has_same_firsthand(old_b, side)
    and a.shows_nothing_else_firsthand(b, side)
    and b.shows_nothing_else_firsthand(a, side)

  require a.is_tick_after(old_a), b.is_tick_after(old_b)

  claim if sees_the_same { a.has_same_firsthand(b, side) }

  prove every ours: Sides {
    every theirs: Sides {
      if sees_the_same and a.is_tick_by(old_a, ours) and b.is_tick_by(old_b, theirs) {
        a.has_same_firsthand(b, side)
      }
    }
  } by {
    sides.own_looking_is_alike(
      a.sides, b.sides, ours, theirs, a.terrain, b.terrain, a.scouts, b.scouts, side,
    )
  }
}

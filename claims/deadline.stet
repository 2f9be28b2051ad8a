// Rule 12: if a side's map shows a walkable way of n steps over mapped ground, its scout with range
// 0 arrives within n ticks, unless it's given another order or is removed.
//
// Nothing calls the function here. It makes the real calls so that its claim can be proved.

part of fog

// Whether a scout with range 0 has arrived at a goal, or is on its way there and has a mapped way
// of at most `steps` steps.
spec fn World.is_within(self, steps: Int, id: ScoutId, goal: Cell) -> Bool {
  id.side < @sides.known.size
    and @scouts.get(id) is some(scout)
    and scout.is_within(steps, goal, @sides.known[id.side].chart)
}

// Plays a tick after each list of calls. They can be any that don't order or remove this scout.
fn play_ticks(edit world: World, calls_by_tick: [List<Call>], id: ScoutId, goal: Cell) {
  proved require world.is_within(calls_by_tick.size, id, goal)
  claim world.scouts.get(id) is some(scout) and scout.cell == goal and scout.goal is none

  for done, calls in calls_by_tick {
    invariant world.is_within(calls_by_tick.size - done, id, goal)

    for call in calls {
      if call is :order(named, _) | :order_to_scout(named, _) | :remove_scout(named)
          and named == id {
        continue
      }

      _ = world.make(call)
    }

    spec before = world
    world.tick()
    proof tick_brings_nearer(world, before, calls_by_tick.size - done, id, goal)
  }
}

proof fn tick_brings_nearer(world: World, before: World, steps: Int, id: ScoutId, goal: Cell) {
  require before.is_within(steps, id, goal), world.is_tick_after(before), steps > 0
  claim world.is_within(steps - 1, id, goal)

  prove every shared: Sides {
    if world.is_tick_by(before, shared) { world.is_within(steps - 1, id, goal) }
  } by {
    if world.is_tick_by(before, shared) {
      (earlier, walked_by, latest) = (
        before.sides.known[id.side].chart,
        shared.known[id.side].chart,
        world.sides.known[id.side].chart,
      )
      sides.charts_are_kept(
        before.sides,
        shared,
        world.sides,
        world.terrain,
        world.scouts,
        u8(id.side),
      )
      scout.stays_within(before.scouts[id], steps, goal, walked_by, earlier)
      scout.walk_brings_nearer(world.scouts[id], before.scouts[id], steps, goal, walked_by)

      // What the side then sees can't take the rest of the way from it.
      scout.stays_within(world.scouts[id], steps - 1, goal, latest, walked_by)
    }
  }
}

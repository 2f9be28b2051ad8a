// What each side knows, and who shares it.

import ./map/grid { Extent }
import ./map/terrain { Terrain }
import ./memory { Memory }
import ./report { Report }
import ./scout { Scout, ScoutId }
import ./sight { Sight }

pub type Sides {
  // What each side has seen or been shown.
  pub readonly known: List<Memory>,
  // What each side's own scouts have seen. A new ally is given only this, so that it learns nothing
  // that a third side saw.
  firsthand: List<Memory>,
  // Each alliance is here twice, once with each side first.
  alliances: Set<(u8, u8)> = Set(),
  alliances_at_last_tick: Set<(u8, u8)> = Set(),
}

pub fn Sides.new(extent: Extent, count: u8) -> Sides {
  memories = List.filled(count, Memory.blank(extent))
  Sides { known: memories, firsthand: memories }
}

pub fn Sides.set_alliance(edit self, side: u8, other: u8, are_allied: Bool) {
  for pair in [(side, other), (other, side)] {
    if are_allied { @alliances.add(pair) } else { @alliances.swap_remove(pair) }
  }
}

// Gives each side what its new allies saw before this tick.
pub fn Sides.share_maps(edit self) {
  for (side, ally) in @alliances {
    if not @alliances_at_last_tick.has((side, ally)) { @known[side].absorb(@firsthand[ally]) }
  }

  @alliances_at_last_tick = @alliances
}

// Moves on to the next tick, and tells each side what its scouts and its allies' scouts can see.
pub fn Sides.look_around(edit self, terrain: Terrain, scouts: Map<ScoutId, Scout>) {
  own = sights(@known.size, terrain, scouts)
  var shared = copy own
  for (side, ally) in @alliances { shared[side].add_all(own[ally]) }
  for side in 0..own.size {
    @firsthand[side].advance(Report.of(own[side], terrain, scouts))
    @known[side].advance(Report.of(shared[side], terrain, scouts))
  }
}

// Returns what each side's own scouts can see.
fn sights(side_count: Size, terrain: Terrain, scouts: Map<ScoutId, Scout>) -> List<Sight> {
  var by_side = List.filled(side_count, Sight.blind(terrain.extent))
  for id, scout in scouts {
    by_side[id.side].look_around(terrain, scout.cell, scout.sight_range)
  }

  by_side
}

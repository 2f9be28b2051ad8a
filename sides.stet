// What each side knows, and who shares it. A tick calls `share_maps` before the scouts walk, and
// `look_around` after.

part claims/sides, proofs/sides

import ./alliances { Alliances, no_allies }
import ./chart
import ./map/grid { Cell, Extent }
import ./map/terrain { Terrain, is_land, is_move }
import ./memory { Memory }
import ./report { Report, is_fall_reported }
import ./scout { Scout, ScoutId }
import ./sight { Sight }
import ./sight_rule { sees, watches }

pub type Sides {
  // What each side has seen or been shown.
  pub readonly known: List<Memory>,
  // What each side's own scouts have seen. A new ally is given only this, so that it learns nothing
  // that a third side saw.
  pub readonly firsthand: List<Memory>,
  pub readonly alliances: Alliances = no_allies(),
}
  claim @firsthand.size == @known.size <= 255
  // Every memory is at the same tick.
  claim every side in 0..@known.size {
    @known[side].chart.now == @known[0].chart.now
      and @firsthand[side].chart.now == @known[0].chart.now
  }

pub fn Sides.new(extent: Extent, count: u8) -> Sides {
  claim result.known.size == count and result.are_blank(extent)
  claim every terrain: Terrain {
    if terrain.extent == extent { result.fit(terrain, Map()) }
  }

  memories = List.filled(count, Memory.blank(extent))
  Sides { known: memories, firsthand: memories }
}

pub fn Sides.set_alliance(edit self, side: u8, other: u8, are_allied: Bool) {
  claim identical(self, Sides { ..old self, alliances: @alliances })
  claim @alliances.is_set_from(old @alliances, side, other, are_allied)

  @alliances.set(side, other, are_allied)
}

// Gives each side what its new allies saw before this tick. The real world is only for the proof.
pub fn Sides.share_maps(
  edit self,
  terrain: ProofOnly<Terrain>,
  scouts: ProofOnly<Map<ScoutId, Scout>>,
) {
  proved require @fit(terrain, scouts)
  claim @fit(terrain, scouts) and @known.size == old @known.size
  claim @has_shared(old self)
  claim every side in 0..@known.size { @known[side].chart.keeps((old @known)[side].chart) }

  for side, edit memory in @known {
    hear_from_new_allies(edit memory, u8(side), @firsthand, @alliances, terrain, scouts)
  }

  @alliances.note_tick()
}

// The allies take turns in the order of their numbers. The order of their alliances would depend on
// what other sides had done.
fn hear_from_new_allies(
  edit memory: Memory,
  side: u8,
  firsthand: [Memory],
  alliances: Alliances,
  terrain: ProofOnly<Terrain>,
  scouts: ProofOnly<Map<ScoutId, Scout>>,
) {
  proved require firsthand.size <= 255, memory.fits(terrain, scouts)
  proved require every theirs in firsthand {
    theirs.fits(terrain, scouts) and theirs.chart.now == memory.chart.now
  }

  claim memory.fits(terrain, scouts) and memory.chart.keeps(old memory.chart)
  claim memory.chart.now == old memory.chart.now
  claim has_heard(memory, old memory, side, firsthand, alliances, firsthand.size)

  for ally, theirs in firsthand {
    invariant memory.fits(terrain, scouts) and memory.chart.keeps(old memory.chart)

    if alliances.is_new(side, u8(ally)) { memory.absorb(theirs, terrain, scouts) }
  }
}

// Moves on to the next tick, and tells each side what its scouts and its allies' scouts can see.
pub fn Sides.look_around(edit self, terrain: Terrain, scouts: Map<ScoutId, Scout>) {
  proved require @fit_before_moves(terrain, scouts), are_placed(scouts, terrain, @known.size)
  claim @fit(terrain, scouts) and @known.size == old @known.size
  claim every side in 0..@known.size { @known[side].chart.keeps((old @known)[side].chart) }
  claim every memory in @known { shows_all_watched(memory, scouts) }

  // A side learns what it and its allies see, and keeps as firsthand only what it sees itself.
  claim @has_looked(old self, terrain, scouts)

  own = sights(@known.size, terrain, scouts)
  inform_each(edit @firsthand, own, no_allies(), terrain, scouts)
  shared = List.filled_by(own.size, side => pooled(u8(side), own, @alliances))
  prove every side, sight in shared {
    is_sight_of_friends(sight, u8(side), @alliances, terrain, scouts)
  } by {
    pooled_is_shared(sight, u8(side), own, @alliances, terrain, scouts)
  }

  inform_each(edit @known, shared, @alliances, terrain, scouts)
}

// Returns what each side's own scouts can see.
fn sights(side_count: Size, terrain: Terrain, scouts: Map<ScoutId, Scout>) -> List<Sight> {
  proved require side_count <= 255, are_placed(scouts, terrain, side_count)
  claim result.size == side_count
  claim every side, sight in result {
    is_sight_of_friends(sight, u8(side), no_allies(), terrain, scouts)
  }

  var by_side = List.filled(side_count, Sight.blind(terrain.extent))
  for id, scout in scouts {
    invariant every side, sight in by_side {
      sight.is_on(terrain.extent) and every cell: Cell {
        (not sight.ground.has(cell)
            or is_seen_by_friends(u8(side), no_allies(), terrain, scouts, cell))
          and (not sight.watched.has(cell)
            or is_watched_by_friends(u8(side), no_allies(), terrain, scouts, cell))
      }
    }

    invariant every done, other in scouts {
      _rest.has(done) or other.has_fallen or every cell: Cell {
        (by_side[done.side].ground.has(cell)
            or not sees(terrain, other.cell, other.sight_range, cell))
          and (by_side[done.side].watched.has(cell)
            or not watches(terrain, other.cell, other.sight_range, cell))
      }
    }

    if scout.has_fallen { continue }
    by_side[id.side].look_around(terrain, scout.cell, scout.sight_range)
  }

  by_side
}

// Adds to a side's sight that of its allies, but not that of theirs.
fn pooled(side: u8, own: [Sight], alliances: Alliances) -> Sight {
  proved require side < own.size <= 255, every sight in own { sight.is_on(own[side].ground.extent) }
  claim result.is_on(own[side].ground.extent)
  claim is_pooled(result, side, own, alliances, own.size)

  var shared = copy own[side]
  for other, sight in own {
    if alliances.has(side, u8(other)) { shared.add_all(sight) }
  }

  shared
}

// Tells each side what's in its sight, and of its own and its allies' fallen.
fn inform_each(
  edit memories: [Memory],
  sights: [Sight],
  alliances: Alliances,
  terrain: Terrain,
  scouts: Map<ScoutId, Scout>,
) {
  require sights.size == memories.size
  proved require memories.size <= 255, are_placed(scouts, terrain, 255)
  proved require every sight in sights { sight.is_on(terrain.extent) }
  proved require every memory in memories { memory.fits_before_moves(terrain, scouts) }
  claim every side, memory in memories {
    memory.fits(terrain, scouts)
      and is_informed(memory, (old memories)[side], sights[side], u8(side), alliances, scouts)
  }

  for side, edit memory in memories {
    inform(edit memory, sights[side], u8(side), alliances, terrain, scouts)
  }
}

fn inform(
  edit memory: Memory,
  sight: Sight,
  side: u8,
  alliances: Alliances,
  terrain: Terrain,
  scouts: Map<ScoutId, Scout>,
) {
  proved require memory.fits_before_moves(terrain, scouts), sight.is_on(terrain.extent)
  proved require are_placed(scouts, terrain, 255)
  claim memory.fits(terrain, scouts)
  claim is_informed(memory, old memory, sight, side, alliances, scouts)

  memory.advance(Report.of(sight, side, alliances, terrain, scouts))
  proof chart.allows_the_truth(memory.chart, terrain)
}

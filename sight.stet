// What scouts can see over hills and forests.

part proofs/sight

import ./map/cell_set { CellSet }
import ./map/grid { Cell, Extent }
import ./map/terrain { Terrain, Tile }
import ./sight_rule { Quarter, last_bearing, sees, watches }

// These are in meters above the ground. A scout's eyes are at the top of it.
export const scout_height = 2
export const tree_height = 6

// What some scouts can see at one moment.
pub data Sight {
  // The cells whose ground is in sight.
  ground: CellSet,
  // Those of them where any piece would be in sight too. Trees hide a piece unless it's next to
  // the scout that's looking.
  watched: CellSet,
}

pub spec fn Sight.is_on(self, extent: Extent) -> Bool {
  @ground.extent == extent and @watched.extent == extent
}

pub fn Sight.blind(extent: Extent) -> Sight {
  Sight { ground: CellSet.empty(extent), watched: CellSet.empty(extent) }
}

pub fn Sight.add_all(edit self, other: Sight) {
  proved require @is_on(other.ground.extent), other.is_on(other.ground.extent)

  @ground.add_all(other.ground)
  @watched.add_all(other.watched)
}

// Adds what a scout sees within a circle of `range` cells, along every straight line from the
// middle of its cell. The range only says where those lines end.
pub fn Sight.look_around(edit self, terrain: Terrain, from: Cell, range: u8) {
  proved require @is_on(terrain.extent), terrain.extent.has(from)
  claim @is_on(terrain.extent)

  // It adds just what the rule of sight says.
  claim every cell: Cell {
    @ground.has(cell) == ((old @ground).has(cell) or sees(terrain, from, range, cell))
  }

  claim every cell: Cell {
    @watched.has(cell) == ((old @watched).has(cell) or watches(terrain, from, range, cell))
  }

  @ground.add(from)
  @watched.add(from)
  eyes = Int(terrain.at(from).height) + scout_height
  spec before = self
  for done, quarter in Quarter.all {
    invariant @adds_only_seen(before, terrain, from, range)
    invariant every i in 0..done {
      @has_looked(terrain, Gaze { from, eyes, range, quarter: Quarter.all[i] }, 2 * range + 1)
    }

    @look_over_quarter(terrain, Gaze { from, eyes, range, quarter })
  }

  proof quarters_fill_the_circle(self, terrain, from, eyes, range)
}

// A scout that's looking over a quarter of its circle, with its eyes at a height in meters.
data Gaze { from: Cell, eyes: Int, range: u8, quarter: Quarter }

// How steeply a line climbs from a scout's eyes: by `rise` meters in `run` steps.
data Slope { rise: Int, run: Int }

const straight_down = Slope { rise: -1, run: 0 }

fn Slope.is_below(self, other: Slope) -> Bool {
  proved require @is_possible(), other.is_possible()

  @rise * other.run < other.rise * @run
}

// The lines whose bearings are in `start..end`, which all have the same horizon. A line's horizon
// is the steepest climb to the top of a cell that it has crossed.
data Fan { start: Int, end: Int, horizon: Slope }

// Follows all the lines in a quarter of the circle, a diagonal of cells at a time. The cells where
// x + y is the same meet at their corners, so each line crosses just one of them.
fn Sight.look_over_quarter(edit self, terrain: Terrain, gaze: Gaze) {
  proved require @is_on(terrain.extent), gaze.is_on(terrain)
  claim @adds_only_seen(old self, terrain, gaze.from, gaze.range)
  claim @has_looked(terrain, gaze, 2 * gaze.range + 1)

  var fans: List<Fan> = [Fan { start: 0, end: last_bearing + 1, horizon: straight_down }]
  var next = List<Fan>()
  for diagonal in 1..2 * Int(gaze.range) + 1 {
    // Each fan has its lines' true horizon, and every line that gets this far is in some fan.
    invariant next.is_empty() and are_fans(fans, terrain, gaze, diagonal)
    invariant have_all_lines(fans, terrain, gaze, diagonal)
    invariant @has_looked(terrain, gaze, diagonal)

    spec before = self
    @look_over_diagonal(terrain, gaze, diagonal, fans, edit next)
    proof lines_go_on(self, before, fans, next, terrain, gaze, diagonal)
    swap(edit fans, edit next)
    next.clear()
  }
}

inline fn Sight.look_over_diagonal(
  edit self,
  terrain: Terrain,
  gaze: Gaze,
  diagonal: Int,
  fans: [Fan],
  edit next: List<Fan>,
) {
  proved require @is_on(terrain.extent), gaze.is_on(terrain), 1 <= diagonal <= 510
  proved require are_fans(fans, terrain, gaze, diagonal), next.is_empty()
  claim @adds_only_seen(old self, terrain, gaze.from, gaze.range)
  claim are_fans(next, terrain, gaze, diagonal + 1)
  claim every fan in fans {
    @has_followed(next, terrain, gaze, diagonal, fan.start, fan.end)
  }

  for fan in fans { @look_along(terrain, gaze, diagonal, fan, edit next) }
}

// Takes a fan across a diagonal, splitting it at each corner. The parts that go on are added to
// `next`.
inline fn Sight.look_along(
  edit self,
  terrain: Terrain,
  gaze: Gaze,
  diagonal: Int,
  fan: Fan,
  edit next: List<Fan>,
) {
  proved require @is_on(terrain.extent), gaze.is_on(terrain), 1 <= diagonal <= 510
  proved require is_fan(fan, terrain, gaze, diagonal), are_fans(next, terrain, gaze, diagonal + 1)
  claim @adds_only_seen(old self, terrain, gaze.from, gaze.range) and keeps_lines(next, old next)
  claim are_fans(next, terrain, gaze, diagonal + 1)
  claim @has_followed(next, terrain, gaze, diagonal, fan.start, fan.end)

  var start = fan.start, y = row_of(start, diagonal)
  while start < fan.end {
    // The first line that's left crosses row y.
    invariant start == fan.end or sight_rule.passes_through(start, diagonal - y, y)
    decreases fan.end - start

    end = min(first_bearing_past(proof_only(start), y, diagonal), fan.end)
    @look_into(terrain, gaze, diagonal - y, y, Fan { ..fan, start, end }, edit next)
    (start, y) = (end, y + 1)
  }
}

// Takes a fan across the one cell that all its lines cross, unless that's out of range or off the
// map.
inline fn Sight.look_into(
  edit self,
  terrain: Terrain,
  gaze: Gaze,
  x: Int,
  y: Int,
  fan: Fan,
  edit next: List<Fan>,
) {
  proved require @is_on(terrain.extent), gaze.is_on(terrain), x >= 0, y >= 0, 1 <= x + y <= 510
  proved require is_fan(fan, terrain, gaze, x + y), are_fans(next, terrain, gaze, x + y + 1)
  proved require every bearing in fan.start..fan.end { sight_rule.passes_through(bearing, x, y) }
  claim @adds_only_seen(old self, terrain, gaze.from, gaze.range) and keeps_lines(next, old next)
  claim are_fans(next, terrain, gaze, x + y + 1)
  claim @has_followed(next, terrain, gaze, x + y, fan.start, fan.end)

  cell = Cell { x: gaze.from.x + gaze.quarter.east * x, y: gaze.from.y + gaze.quarter.south * y }
  proof crosses_only(fan, gaze, x, y, cell)
  if not is_within(x, y, gaze.range) or not terrain.extent.has(cell) { return }
  horizon = @look_at(terrain, gaze, cell, max(x, y), fan.horizon)
  proof horizon_rises(fan, horizon, terrain, gaze, cell)
  prove if max(x, y) <= 1 or not fan.horizon.hides(terrain, gaze, cell) {
    sight_rule.shows(terrain, gaze.from, gaze.quarter, fan.start, cell)
      and sees(terrain, gaze.from, gaze.range, cell)
  }

  add_fan(edit next, Fan { ..fan, horizon })
}

// Returns the row in which a line crosses a diagonal.
fn row_of(bearing: Int, diagonal: Int) -> Int {
  proved require 0 <= bearing <= last_bearing, 1 <= diagonal <= 510
  claim sight_rule.passes_through(bearing, diagonal - result, result)

  (2 * bearing * diagonal + last_bearing) / (2 * last_bearing)
}

// Returns the first line that crosses a diagonal in a later row than `y`, where `start` does.
fn first_bearing_past(start: ProofOnly<Int>, y: Int, diagonal: Int) -> Int {
  proved require sight_rule.passes_through(start, diagonal - y, y), diagonal <= 510
  claim result > start and 0 <= y <= diagonal
  claim every bearing in start..result { sight_rule.passes_through(bearing, diagonal - y, y) }
  claim result > last_bearing or sight_rule.passes_through(result, diagonal - y - 1, y + 1)

  // A division is faster in 32 bits.
  Int(u32((2 * y + 1) * last_bearing) / u32(2 * diagonal)) + 1
}

// Joins a fan to the one before it where it can, which keeps the list about as short as a diagonal.
fn add_fan(edit fans: List<Fan>, fan: Fan) {
  proved require fan.start < fan.end, every other in fans { other.start < other.end }
  claim keeps_lines(fans, old fans)
  claim every bearing in fan.start..fan.end { have_line(fans, bearing) }
  claim every fan_now in fans { is_made_of(fan_now, (old fans) + [fan]) }

  if edit fans.last() is some(last) and last.end == fan.start and last.horizon == fan.horizon {
    last.end = fan.end
  } else {
    fans.push(fan)
  }
}

// Adds a cell that's `run` steps away if it's in sight over a horizon, and returns the horizon
// behind it. Only a cell that's shown to the scout can raise that. If a hidden cell could, the
// shadow that it cast would give it away.
inline fn Sight.look_at(
  edit self,
  terrain: Terrain,
  gaze: Gaze,
  cell: Cell,
  run: Int,
  horizon: Slope,
) -> Slope {
  spec is_shown = run == 1 or not horizon.hides(terrain, gaze, cell)
  proved require @is_on(terrain.extent), gaze.is_on(terrain), terrain.extent.has(cell)
  proved require horizon.is_possible(), run == sight_rule.steps(gaze.from, cell), 1 <= run <= 510
  claim @is_on(terrain.extent)
    and is_steepest(result, horizon, sight_rule.top(terrain, cell) - gaze.eyes, run)
  claim every other: Cell {
    @ground.has(other) == ((old @ground).has(other) or other == cell and is_shown)
      and @watched.has(other)
        == ((old @watched).has(other)
          or other == cell and is_shown and sight_rule.shows_pieces(terrain, gaze.from, cell))
  }

  (tile, eyes) = (terrain.at(cell), gaze.eyes)
  to_top = Slope { rise: top_of(tile) - eyes, run }
  to_head = Slope { rise: max(top_of(tile), Int(tile.height) + scout_height) - eyes, run }
  if run > 1 and to_head.is_below(horizon) { return horizon }

  @ground.add(cell)
  if tile.ground != :forest or run == 1 { @watched.add(cell) }
  if to_top.is_below(horizon) { horizon } else { to_top }
}

fn top_of(tile: Tile) -> Int {
  Int(tile.height) + if tile.ground == :forest { tree_height } else { 0 }
}

// The circle reaches half a cell past the range, which rounds its outline and takes in the corners
// at a range of 1.
fn is_within(x: Int, y: Int, range: u8) -> Bool {
  proved require 0 <= x <= 510, 0 <= y <= 510

  x * x + y * y <= Int(range) * range + range
}

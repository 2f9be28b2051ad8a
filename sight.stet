// What scouts can see over hills and forests.

import ./map/cell_set { CellSet }
import ./map/grid { Cell, Extent }
import ./map/terrain { Terrain, Tile }

// These are in meters above the ground. A scout's eyes are at the top of it.
export const scout_height = 2
export const tree_height = 6

// What some scouts can see at one moment.
pub data Sight {
  // The cells whose ground is in sight.
  ground: CellSet,
  // Those of them where any piece would be in sight too. Trees hide a piece unless it's next to
  // the scout that's looking.
  watched: CellSet,
}

pub fn Sight.blind(extent: Extent) -> Sight {
  Sight { ground: CellSet.empty(extent), watched: CellSet.empty(extent) }
}

pub fn Sight.add_all(edit self, other: Sight) {
  @ground.add_all(other.ground)
  @watched.add_all(other.watched)
}

// Adds what a scout sees within a circle of `range` cells, along every straight line from the
// middle of its cell. The range only says where those lines end.
pub fn Sight.look_around(edit self, terrain: Terrain, from: Cell, range: u8) {
  @ground.add(from)
  @watched.add(from)
  for quarter in Quarter.all { @look_over_quarter(terrain, from, range, quarter) }
}

table Quarter | east: Int | south: Int {
  southeast   | 1         | 1
  northeast   | 1         | -1
  southwest   | -1        | 1
  northwest   | -1        | -1
}

// In each quarter, the line with bearing `b` heads for the point (last_bearing - b, b). So bearings
// go from 0 along the scout's row to this along its column. It's odd, so no line touches a corner,
// where it would slip between two cells. And it's more than 2 * 510 * 510, so there's a line
// between any two corners in range, unless they're exactly in line.
const last_bearing = 1_000_001

// How steeply a line climbs from a scout's eyes: by `rise` meters in `run` steps.
data Slope { rise: Int, run: Int }

const straight_down = Slope { rise: -1, run: 0 }

fn Slope.is_below(self, other: Slope) -> Bool { @rise * other.run < other.rise * @run }

// The lines whose bearings are in `start..end`, which all have the same horizon. A line's horizon
// is the steepest climb to the top of a cell that it has crossed.
data Fan { start: Int, end: Int, horizon: Slope }

// Follows all the lines in a quarter of the circle, a diagonal of cells at a time. The cells where
// x + y is the same meet at their corners, so each line crosses just one of them.
fn Sight.look_over_quarter(edit self, terrain: Terrain, from: Cell, range: u8, quarter: Quarter) {
  eyes = Int(terrain.at(from).height) + scout_height
  var fans: List<Fan> = [Fan { start: 0, end: last_bearing + 1, horizon: straight_down }]
  var next = List<Fan>()
  for diagonal in 1..=2 * Int(range) {
    for fan in fans {
      var start = fan.start, y = row_of(start, diagonal)
      while start < fan.end {
        end = min(first_bearing_past(y, diagonal), fan.end)
        x = diagonal - y
        cell = Cell { x: from.x + quarter.east * x, y: from.y + quarter.south * y }
        if is_within(x, y, range) and terrain.extent.has(cell) {
          horizon = @look_at(cell, terrain.at(cell), max(x, y), eyes, fan.horizon)
          add_fan(edit next, Fan { start, end, horizon })
        }

        (start, y) = (end, y + 1)
      }
    }

    swap(edit fans, edit next)
    next.clear()
  }
}

// Returns the row in which a line crosses a diagonal.
fn row_of(bearing: Int, diagonal: Int) -> Int {
  (2 * bearing * diagonal + last_bearing) / (2 * last_bearing)
}

// Returns the first line that crosses a diagonal in a later row than `y`.
fn first_bearing_past(y: Int, diagonal: Int) -> Int {
  (2 * y + 1) * last_bearing / (2 * diagonal) + 1
}

// Joins a fan to the one before it where it can, which keeps the list about as short as a diagonal.
fn add_fan(edit fans: List<Fan>, fan: Fan) {
  if edit fans.last() is some(last) and last.end == fan.start and last.horizon == fan.horizon {
    last.end = fan.end
  } else {
    fans.push(fan)
  }
}

// Adds a cell that's `run` steps away if it's in sight over a horizon, and returns the horizon
// behind it. Only a cell that's shown to the scout can raise that. If a hidden cell could, the
// shadow that it cast would give it away.
fn Sight.look_at(edit self, cell: Cell, tile: Tile, run: Int, eyes: Int, horizon: Slope) -> Slope {
  to_top = Slope { rise: top_of(tile) - eyes, run }
  to_head = Slope { rise: max(top_of(tile), Int(tile.height) + scout_height) - eyes, run }
  if run > 1 and to_head.is_below(horizon) { return horizon }

  @ground.add(cell)
  if tile.ground != :forest or run == 1 { @watched.add(cell) }
  if to_top.is_below(horizon) { horizon } else { to_top }
}

fn top_of(tile: Tile) -> Int {
  Int(tile.height) + if tile.ground == :forest { tree_height } else { 0 }
}

// The circle reaches half a cell past the range, which rounds its outline and takes in the corners
// at a range of 1.
fn is_within(x: Int, y: Int, range: Int) -> Bool { x * x + y * y <= range * range + range }

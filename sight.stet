// What scouts can see over hills and forests.

import ./map/cell_set { CellSet }
import ./map/grid { Cell, Extent }
import ./map/terrain { Terrain, Tile }

// These are in meters above the ground. A scout's eyes are at the top of it.
export const scout_height = 2
export const tree_height = 6

// What some scouts can see at one moment.
pub data Sight {
  // The cells whose ground is in sight.
  ground: CellSet,
  // Those of them where any piece would be in sight too. Trees hide a piece unless it's next to
  // the scout that's looking.
  watched: CellSet,
}

pub fn Sight.blind(extent: Extent) -> Sight {
  Sight { ground: CellSet.empty(extent), watched: CellSet.empty(extent) }
}

pub fn Sight.add_all(edit self, other: Sight) {
  @ground.add_all(other.ground)
  @watched.add_all(other.watched)
}

// Adds what a scout sees within a circle of `range` cells, along every straight line from the
// middle of its cell. The range only says where those lines end.
pub fn Sight.look_around(edit self, terrain: Terrain, from: Cell, range: u8) {
  @ground.add(from)
  @watched.add(from)
  for (east, south) in [(1, 1), (1, -1), (-1, 1), (-1, -1)] {
    @look_over_quarter(terrain, from, range, east, south)
  }
}

// How steeply a line climbs from a scout's eyes: by `rise` meters in `run` steps.
data Slope { rise: Int, run: Int }

const straight_down = Slope { rise: -1, run: 0 }

fn Slope.is_below(self, other: Slope) -> Bool { @rise * other.run < other.rise * @run }

// The lines between two bearings, which all have the same horizon. A line's bearing is y / (x + y)
// for any point on it, so it goes from 0 along the scout's row to 1 along its column. Its horizon
// is the steepest climb to the top of a cell that it has crossed.
data Fan { start: F64, end: F64, horizon: Slope }

// Follows all the lines in a quarter of the circle, a diagonal of cells at a time. The cells where
// x + y is the same meet at their corners, so each line crosses just one of them. A line that's
// exactly on a corner is left out, since it would slip between two cells.
fn Sight.look_over_quarter(
  edit self,
  terrain: Terrain,
  from: Cell,
  range: u8,
  east: Int,
  south: Int,
) {
  eyes = Int(terrain.at(from).height) + scout_height
  var fans: List<Fan> = [Fan { start: 0.0, end: 1.0, horizon: straight_down }], next = List<Fan>()
  for diagonal in 1..=2 * Int(range) {
    var y = 0, corner = corner_after(0, diagonal)
    for fan in fans {
      var start = fan.start
      while start < fan.end {
        while corner <= start {
          y += 1
          corner = corner_after(y, diagonal)
        }

        end = min(corner, fan.end)
        x = diagonal - y
        cell = Cell { x: from.x + east * x, y: from.y + south * y }
        if is_within(x, y, range) and terrain.extent.has(cell) {
          horizon = @look_at(cell, terrain.at(cell), max(x, y), eyes, fan.horizon)
          add_fan(edit next, Fan { start, end, horizon })
        }

        start = end
      }
    }

    swap(edit fans, edit next)
    next.clear()
  }
}

// Returns the bearing of the corner where a diagonal's cell in row `y` meets that in the next row.
// It's one division of small whole numbers, so corners that are in line get exactly the same
// bearing.
fn corner_after(y: Int, diagonal: Int) -> F64 { F64(2 * y + 1) / F64(2 * diagonal) }

// Joins a fan to the one before it where it can, which keeps the list about as short as a diagonal.
fn add_fan(edit fans: List<Fan>, fan: Fan) {
  if edit fans.last() is some(last) and last.end == fan.start and last.horizon == fan.horizon {
    last.end = fan.end
  } else {
    fans.push(fan)
  }
}

// Adds a cell that's `run` steps away if it's in sight over a horizon, and returns the horizon
// behind it. Only a cell that's shown to the scout can raise that. If a hidden cell could, the
// shadow that it cast would give it away.
fn Sight.look_at(edit self, cell: Cell, tile: Tile, run: Int, eyes: Int, horizon: Slope) -> Slope {
  to_top = Slope { rise: top_of(tile) - eyes, run }
  to_head = Slope { rise: max(top_of(tile), Int(tile.height) + scout_height) - eyes, run }
  if run > 1 and to_head.is_below(horizon) { return horizon }

  @ground.add(cell)
  if tile.ground != :forest or run == 1 { @watched.add(cell) }
  if to_top.is_below(horizon) { horizon } else { to_top }
}

fn top_of(tile: Tile) -> Int {
  Int(tile.height) + if tile.ground == :forest { tree_height } else { 0 }
}

// The circle reaches half a cell past the range, which rounds its outline and takes in the corners
// at a range of 1.
fn is_within(x: Int, y: Int, range: Int) -> Bool { x * x + y * y <= range * range + range }

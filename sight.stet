// What scouts can see over hills and forests.

import ./map/cell_set { CellSet }
import ./map/grid { Cell, Extent }
import ./map/terrain { Terrain, Tile }

// These are in meters above the ground. A scout's eyes are at the top of it.
export const scout_height = 2
export const tree_height = 6

// What some scouts can see at one moment.
pub data Sight {
  // The cells whose ground is in sight.
  ground: CellSet,
  // Those of them where any piece would be in sight too. Trees hide a piece unless it's next to
  // the scout that's looking.
  watched: CellSet,
}

pub fn Sight.blind(extent: Extent) -> Sight {
  Sight { ground: CellSet.empty(extent), watched: CellSet.empty(extent) }
}

pub fn Sight.add_all(edit self, other: Sight) {
  @ground.add_all(other.ground)
  @watched.add_all(other.watched)
}

// Adds what a scout sees within a circle of `range` cells. It looks along a line toward each cell
// on the edge of the square around that circle.
pub fn Sight.look_around(edit self, terrain: Terrain, from: Cell, range: u8) {
  @ground.add(from)
  @watched.add(from)
  for along in -Int(range)..Int(range) {
    @look_along(terrain, from, range, along, -Int(range))
    @look_along(terrain, from, range, range, along)
    @look_along(terrain, from, range, -along, range)
    @look_along(terrain, from, range, -Int(range), -along)
  }
}

// How steeply a line climbs from a scout's eyes: by `rise` meters in `run` steps.
data Slope { rise: Int, run: Int }

fn Slope.is_below(self, other: Slope) -> Bool { @rise * other.run < other.rise * @run }

// Only a cell that this line has shown to the scout can raise its horizon. If a hidden cell could,
// the shadow that it cast would give it away.
fn Sight.look_along(edit self, terrain: Terrain, from: Cell, range: u8, dx: Int, dy: Int) {
  eyes = Int(terrain.at(from).height) + scout_height
  var horizon: Slope? = none
  for run in 1..=Int(range) {
    (x, y) = (part_of(dx, run, range), part_of(dy, run, range))
    cell = Cell { x: from.x + x, y: from.y + y }
    if not is_within(x, y, range) or not terrain.extent.has(cell) { return }

    tile = terrain.at(cell)
    to_top = Slope { rise: top_of(tile) - eyes, run }
    to_head = Slope { rise: max(top_of(tile), Int(tile.height) + scout_height) - eyes, run }
    if horizon is some(lowest) and to_head.is_below(lowest) { continue }

    @ground.add(cell)
    if tile.ground != :forest or run == 1 { @watched.add(cell) }
    if horizon is some(lowest) and to_top.is_below(lowest) { continue }
    horizon = to_top
  }
}

fn top_of(tile: Tile) -> Int {
  Int(tile.height) + if tile.ground == :forest { tree_height } else { 0 }
}

// Returns `whole * run / range`, to the nearest cell. It rounds alike on both sides of zero, so
// that no direction is favored.
fn part_of(whole: Int, run: Int, range: Int) -> Int {
  whole.sign() * ((2 * whole.abs() * run + range) / (2 * range))
}

// The circle reaches half a cell past the range, which rounds its outline and takes in the corners
// at a range of 1.
fn is_within(x: Int, y: Int, range: Int) -> Bool { x * x + y * y <= range * range + range }

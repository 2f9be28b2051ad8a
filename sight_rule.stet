// The rule of sight as NOTES.md gives it, and what follows from it. sight.stet is proved to follow
// it, and its code takes only the numbering of the lines from here.

part proofs/sight_rule

import ./map/grid { Cell }
import ./map/terrain { Terrain }

pub table Quarter | east: Int | south: Int {
  southeast       | 1         | 1
  northeast       | 1         | -1
  southwest       | -1        | 1
  northwest       | -1        | -1
}

// In each quarter, the line with bearing `b` heads for the point (last_bearing - b, b). So bearings
// go from 0 along the scout's row to this along its column. It's odd, so no line touches a corner,
// where it would slip between two cells. And it's more than 2 * 510 * 510, so there's a line
// between any two corners in range, unless they're exactly in line.
pub const last_bearing = 1_000_001

// Whether a scout at `from` sees a cell's ground.
pub spec fn sees(terrain: Terrain, from: Cell, range: Int, cell: Cell) -> Bool {
  opaque
  is_in_range(from, range, cell) and is_in_view(terrain, from, cell)
}

// Whether it would see a piece there too.
pub spec fn watches(terrain: Terrain, from: Cell, range: Int, cell: Cell) -> Bool {
  sees(terrain, from, range, cell) and shows_pieces(terrain, from, cell)
}

pub spec fn shows_pieces(terrain: Terrain, from: Cell, cell: Cell) -> Bool {
  terrain.extent.has(cell) and (terrain.at(cell).ground != :forest or steps(from, cell) <= 1)
}

pub spec fn is_in_range(from: Cell, range: Int, cell: Cell) -> Bool {
  is_in_circle(cell.x - from.x, cell.y - from.y, range)
}

pub spec fn is_in_circle(dx: Int, dy: Int, range: Int) -> Bool {
  dx * dx + dy * dy <= range * range + range
}

// Whether a cell would be seen, if it were in range.
pub spec fn is_in_view(terrain: Terrain, from: Cell, cell: Cell) -> Bool {
  terrain.extent.has(cell)
    and (cell == from or any quarter: Quarter {
      any bearing in 0..last_bearing + 1 { shows(terrain, from, quarter, bearing, cell) }
    })
}

// Whether a line gets into a cell that's next to the scout, or gets into any other cell without
// crossing one that shades it.
pub spec fn shows(
  terrain: Terrain,
  from: Cell,
  quarter: Quarter,
  bearing: Int,
  cell: Cell,
) -> Bool {
  crosses(from, quarter, bearing, cell)
    and (steps(from, cell) <= 1
      or not is_shaded(terrain, from, quarter, bearing, diagonal_of(from, cell), cell))
}

// Whether a line crosses a cell that shades the target before it gets to a diagonal.
pub spec fn is_shaded(
  terrain: Terrain,
  from: Cell,
  quarter: Quarter,
  bearing: Int,
  diagonal: Int,
  target: Cell,
) -> Bool {
  any cell: Cell {
    crosses(from, quarter, bearing, cell)
      and diagonal_of(from, cell) < diagonal
      and shades(terrain, from, cell, target)
  }
}

// Whether a line crosses a cell other than the scout's.
pub spec fn crosses(from: Cell, quarter: Quarter, bearing: Int, cell: Cell) -> Bool {
  passes_through(bearing, quarter.east * (cell.x - from.x), quarter.south * (cell.y - from.y))
}

// Whether a line passes between the corners (x + 0.5, y - 0.5) and (x - 0.5, y + 0.5).
pub spec fn passes_through(bearing: Int, x: Int, y: Int) -> Bool {
  opaque
  x >= 0
    and y >= 0
    and x + y > 0
    and (2 * y - 1) * last_bearing < 2 * bearing * (x + y) < (2 * y + 1) * last_bearing
}

// Whether the climb to a cell's top is greater than that to the head of a scout in the target, or
// to its treetops.
pub spec fn shades(terrain: Terrain, from: Cell, cell: Cell, target: Cell) -> Bool {
  eyes = level(terrain, from) + 2
  terrain.extent.has(cell)
    and is_steeper(
      top(terrain, cell) - eyes,
      steps(from, cell),
      head(terrain, target) - eyes,
      steps(from, target),
    )
}

pub spec fn is_steeper(rise: Int, run: Int, other_rise: Int, other_run: Int) -> Bool {
  opaque
  rise * other_run > other_rise * run
}

pub spec fn level(terrain: Terrain, cell: Cell) -> Int {
  if terrain.extent.has(cell) { terrain.at(cell).height } else { 0 }
}

pub spec fn top(terrain: Terrain, cell: Cell) -> Int {
  level(terrain, cell) + if is_forest(terrain, cell) { 6 } else { 0 }
}

pub spec fn head(terrain: Terrain, cell: Cell) -> Int {
  level(terrain, cell) + if is_forest(terrain, cell) { 6 } else { 2 }
}

spec fn is_forest(terrain: Terrain, cell: Cell) -> Bool {
  terrain.extent.has(cell) and terrain.at(cell).ground == :forest
}

pub spec fn steps(from: Cell, cell: Cell) -> Int { max(gap(from.x, cell.x), gap(from.y, cell.y)) }

pub spec fn diagonal_of(from: Cell, cell: Cell) -> Int { gap(from.x, cell.x) + gap(from.y, cell.y) }

spec fn gap(a: Int, b: Int) -> Int { max(a - b, b - a) }

// What follows from the rule.

// A scout watches its own cell and, with a range of 1 or more, the eight around it.
pub proof fn neighbors_are_watched(terrain: Terrain, from: Cell, range: u8, cell: Cell) {
  require terrain.extent.has(cell), steps(from, cell) <= min(range, 1)
  claim watches(terrain, from, range, cell)

  if cell != from {
    quarter: Quarter = if cell.x >= from.x {
      if cell.y >= from.y { :southeast } else { :northeast }
    } else if cell.y >= from.y {
      :southwest
    } else {
      :northwest
    }

    bearing = if cell.y == from.y {
      0
    } else if cell.x == from.x {
      last_bearing
    } else {
      last_bearing / 2
    }

    prove shows(terrain, from, quarter, bearing, cell)
  }
}

// Nothing is seen that's more than half a cell beyond a scout's range.
pub proof fn nothing_is_seen_out_of_range(terrain: Terrain, from: Cell, range: u8, cell: Cell) {
  require sees(terrain, from, range, cell)
  claim steps(from, cell) <= range
  claim 4 * ((cell.x - from.x) * (cell.x - from.x) + (cell.y - from.y) * (cell.y - from.y))
    < (2 * range + 1) * (2 * range + 1)
}

// Rule 8. Beyond the eight cells around it, a scout sees nothing outside a barrier that's taller
// than both it and what's there.
pub proof fn barriers_hide(
  terrain: Terrain,
  from: Cell,
  range: u8,
  inside: Set<Cell>,
  target: Cell,
) {
  require terrain.extent.has(from),
    inside.has(from),
    not inside.has(target),
    steps(from, target) > 1
  require is_enclosed(terrain, inside, max(level(terrain, from) + 2, head(terrain, target)))
  claim not sees(terrain, from, range, target)

  prove every quarter: Quarter {
    every bearing in 0..last_bearing + 1 {
      not (terrain.extent.has(target) and shows(terrain, from, quarter, bearing, target))
    }
  } by {
    line_stays_inside(terrain, from, quarter, bearing, inside, target, target)
  }
}

// Whether every way out of some cells, across an edge, leads off the map or into a cell that's
// taller than `height`. So those may meet only at their corners.
pub spec fn is_enclosed(terrain: Terrain, inside: Set<Cell>, height: Int) -> Bool {
  every cell in inside {
    every next: Cell {
      if diagonal_of(cell, next) == 1 and terrain.extent.has(next) and not inside.has(next) {
        top(terrain, next) > height
      }
    }
  }
}

// Rule 9. From the same spot, a longer range sees the same within the shorter one.
pub proof fn longer_range_sees_no_less(
  terrain: Terrain,
  from: Cell,
  range: u8,
  longer: u8,
  cell: Cell,
) {
  require range <= longer
  claim sees(terrain, from, range, cell)
    == (sees(terrain, from, longer, cell) and is_in_range(from, range, cell))
  claim watches(terrain, from, range, cell)
    == (watches(terrain, from, longer, cell) and is_in_range(from, range, cell))
}

// Rule 10. A scout sees the same on two maps that differ only in ground that's hidden on both.
pub proof fn hidden_ground_changes_nothing(
  a: Terrain,
  b: Terrain,
  from: Cell,
  range: u8,
  cell: Cell,
) {
  require a.extent == b.extent, a.extent.has(from), differ_only_unseen(a, b, from, range)
  claim sees(a, from, range, cell) == sees(b, from, range, cell)
  claim watches(a, from, range, cell) == watches(b, from, range, cell)

  if sees(a, from, range, cell) { seen_on_both(a, b, from, range, cell) }

  // The same goes the other way around.
  if sees(b, from, range, cell) { seen_on_both(b, a, from, range, cell) }
}

pub spec fn differ_only_unseen(a: Terrain, b: Terrain, from: Cell, range: Int) -> Bool {
  every cell: Cell {
    if a.extent.has(cell)
        and b.extent.has(cell)
        and (sees(a, from, range, cell) or sees(b, from, range, cell)) {
      a.at(cell) == b.at(cell)
    }
  }
}

// The numbered lines miss no gap. Each corner here follows row `y` of a diagonal, and if the second
// has the greater bearing, some line passes between them.
pub proof fn a_line_passes_each_gap(y: Size, diagonal: Int, other_y: Size, other_diagonal: Int) {
  require y < diagonal <= 510, other_y < other_diagonal <= 510
  require (2 * y + 1) * other_diagonal < (2 * other_y + 1) * diagonal
  claim any bearing in 0..last_bearing + 1 {
    is_past_corner(bearing, y, diagonal) and not is_past_corner(bearing, other_y, other_diagonal)
  }

  first = (2 * y + 1) * last_bearing / (2 * diagonal) + 1
  prove 2 * first * other_diagonal * diagonal < (2 * other_y + 1) * last_bearing * diagonal
  prove is_past_corner(first, y, diagonal) and not is_past_corner(first, other_y, other_diagonal)
}

pub spec fn is_past_corner(bearing: Int, y: Int, diagonal: Int) -> Bool {
  opaque
  2 * bearing * diagonal > (2 * y + 1) * last_bearing
}

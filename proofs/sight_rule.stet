// Facts about lines and slopes.

part of sight_rule

// A line never turns back.
proof fn passes_in_order(bearing: Int, x: Int, y: Int, far_x: Int, far_y: Int) {
  require 0 <= bearing <= last_bearing, x + y <= far_x + far_y
  require passes_through(bearing, x, y), passes_through(bearing, far_x, far_y)
  claim 0 <= x <= far_x and 0 <= y <= far_y
}

// A line comes into a cell across one of its edges.
proof fn passes_an_edge(bearing: Int, x: Int, y: Int) {
  require 0 <= bearing <= last_bearing, passes_through(bearing, x, y), x + y > 1
  claim x > 0 and passes_through(bearing, x - 1, y) or y > 0 and passes_through(bearing, x, y - 1)
}

// Whether a cell is in the rectangle that has two others at its corners.
pub spec fn is_between(from: Cell, cell: Cell, far: Cell) -> Bool {
  (from.x <= cell.x <= far.x or far.x <= cell.x <= from.x)
    and (from.y <= cell.y <= far.y or far.y <= cell.y <= from.y)
}

pub proof fn crosses_in_order(from: Cell, quarter: Quarter, bearing: Int, cell: Cell, far: Cell) {
  require 0 <= bearing <= last_bearing, diagonal_of(from, cell) <= diagonal_of(from, far)
  require crosses(from, quarter, bearing, cell), crosses(from, quarter, bearing, far)
  claim is_between(from, cell, far) and cell != from

  passes_in_order(
    bearing,
    quarter.east * (cell.x - from.x),
    quarter.south * (cell.y - from.y),
    quarter.east * (far.x - from.x),
    quarter.south * (far.y - from.y),
  )
}

pub proof fn nearer_is_in_range(from: Cell, cell: Cell, far: Cell, range: Int) {
  require is_between(from, cell, far), range >= 0, is_in_range(from, range, far)
  claim is_in_range(from, range, cell) and steps(from, far) <= range
}

// Returns the cell that a line crosses just before another.
spec fn cell_before(from: Cell, quarter: Quarter, bearing: Int, cell: Cell) -> Cell {
  opaque

  require 0 <= bearing <= last_bearing,
    crosses(from, quarter, bearing, cell),
    diagonal_of(from, cell) > 1
  claim crosses(from, quarter, bearing, result) and is_between(from, result, cell)
  claim diagonal_of(result, cell) == 1 and diagonal_of(from, result) == diagonal_of(from, cell) - 1

  (x, y) = (quarter.east * (cell.x - from.x), quarter.south * (cell.y - from.y))
  proof passes_an_edge(bearing, x, y)
  if x > 0 and passes_through(bearing, x - 1, y) {
    Cell { ..cell, x: cell.x - quarter.east }
  } else {
    Cell { ..cell, y: cell.y - quarter.south }
  }
}

pub proof fn crosses_each_diagonal(
  terrain: Terrain,
  from: Cell,
  quarter: Quarter,
  bearing: Int,
  far: Cell,
  diagonal: Int,
  range: Int,
) {
  require 0 <= bearing <= last_bearing,
    crosses(from, quarter, bearing, far),
    1 <= diagonal <= diagonal_of(from, far)
  require terrain.extent.has(from),
    terrain.extent.has(far),
    range >= 0,
    is_in_range(from, range, far)
  decreases diagonal_of(from, far)
  claim any cell: Cell {
    crosses(from, quarter, bearing, cell)
      and terrain.extent.has(cell)
      and is_in_range(from, range, cell)
      and diagonal_of(from, cell) == diagonal
  }

  if diagonal < diagonal_of(from, far) {
    cell = cell_before(from, quarter, bearing, far)
    crosses_each_diagonal(terrain, from, quarter, bearing, cell, diagonal, range)
  }
}

// A line that shows the target has crossed no barrier on its way, so it's still inside.
proof fn line_stays_inside(
  terrain: Terrain,
  from: Cell,
  quarter: Quarter,
  bearing: Int,
  inside: Set<Cell>,
  target: Cell,
  cell: Cell,
) {
  spec eyes = level(terrain, from) + 2

  require terrain.extent.has(from),
    terrain.extent.has(target),
    inside.has(from),
    steps(from, target) > 1
  require is_enclosed(terrain, inside, max(eyes, head(terrain, target)))
  require 0 <= bearing <= last_bearing, shows(terrain, from, quarter, bearing, target)
  require crosses(from, quarter, bearing, cell),
    diagonal_of(from, cell) <= diagonal_of(from, target)
  decreases diagonal_of(from, cell)

  claim inside.has(cell)

  crosses_in_order(from, quarter, bearing, cell, target)
  if diagonal_of(from, cell) > 1 {
    line_stays_inside(
      terrain,
      from,
      quarter,
      bearing,
      inside,
      target,
      cell_before(from, quarter, bearing, cell),
    )
  }

  if not inside.has(cell) {
    nearer_and_taller_is_steeper(
      top(terrain, cell) - eyes,
      steps(from, cell),
      head(terrain, target) - eyes,
      steps(from, target),
    )
  }
}

proof fn nearer_and_taller_is_steeper(rise: Int, run: Int, far_rise: Int, far_run: Int) {
  require rise > 0, rise > far_rise, 0 < run <= far_run
  claim is_steeper(rise, run, far_rise, far_run)
}

proof fn seen_on_both(a: Terrain, b: Terrain, from: Cell, range: u8, target: Cell) {
  require a.extent == b.extent, a.extent.has(from), differ_only_unseen(a, b, from, range)
  require sees(a, from, range, target)
  claim sees(b, from, range, target)

  unfold sees(a, from, range, target)
  prove every quarter: Quarter {
    every bearing in 0..last_bearing + 1 {
      if shows(a, from, quarter, bearing, target) { shows(b, from, quarter, bearing, target) }
    }
  } by {
    prove every cell: Cell {
      if crosses(from, quarter, bearing, cell)
          and diagonal_of(from, cell) < diagonal_of(from, target) {
        not shades(b, from, cell, target)
      }
    } by {
      shade_is_shared(a, b, from, range, quarter, bearing, target, cell)
    }
  }
}

// A hidden cell that shades the target is itself shaded by a nearer one, which shades the target
// too. So the nearest is seen, and is the same on both maps.
proof fn shade_is_shared(
  a: Terrain,
  b: Terrain,
  from: Cell,
  range: u8,
  quarter: Quarter,
  bearing: Int,
  target: Cell,
  cell: Cell,
) {
  require a.extent == b.extent,
    a.extent.has(from),
    a.extent.has(target),
    differ_only_unseen(a, b, from, range)
  require a.at(from) == b.at(from), a.at(target) == b.at(target), is_in_range(from, range, target)
  require 0 <= bearing <= last_bearing, crosses(from, quarter, bearing, target)
  require not is_shaded(a, from, quarter, bearing, diagonal_of(from, target), target)
  require crosses(from, quarter, bearing, cell), diagonal_of(from, cell) < diagonal_of(from, target)
  decreases diagonal_of(from, cell)

  claim not shades(b, from, cell, target)

  crosses_in_order(from, quarter, bearing, cell, target)
  nearer_is_in_range(from, cell, target, range)
  if shades(b, from, cell, target) {
    prove every nearer: Cell {
      if crosses(from, quarter, bearing, nearer)
          and diagonal_of(from, nearer) < diagonal_of(from, cell) {
        not shades(b, from, nearer, cell)
      }
    } by {
      shade_is_shared(a, b, from, range, quarter, bearing, target, nearer)
      shade_carries_on(b, from, nearer, cell, target)
    }

    prove shows(b, from, quarter, bearing, cell)
    prove shades(a, from, cell, target)
  }
}

proof fn shade_carries_on(terrain: Terrain, from: Cell, near: Cell, cell: Cell, far: Cell) {
  require near != from, cell != from, far != from
  require shades(terrain, from, near, cell), shades(terrain, from, cell, far)

  claim shades(terrain, from, near, far)
}

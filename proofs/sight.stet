// Why following fans of lines finds just the cells that the rule of sight does.

part of sight

spec fn Gaze.is_on(self, terrain: Terrain) -> Bool {
  terrain.extent.has(@from) and @eyes == sight_rule.level(terrain, @from) + 2
}

// Whether a line crosses a cell that's on the map and in range.
spec fn Gaze.reaches(self, terrain: Terrain, bearing: Int, cell: Cell) -> Bool {
  sight_rule.crosses(@from, @quarter, bearing, cell)
    and terrain.extent.has(cell)
    and sight_rule.is_in_range(@from, @range, cell)
}

// Whether a horizon is above the head of a scout in the target.
spec fn Slope.hides(self, terrain: Terrain, gaze: Gaze, target: Cell) -> Bool {
  self != straight_down
    and sight_rule.is_steeper(
      @rise,
      @run,
      sight_rule.head(terrain, target) - gaze.eyes,
      sight_rule.steps(gaze.from, target),
    )
}

spec fn Slope.is_possible(self) -> Bool {
  self == straight_down or -300 <= @rise <= 300 and 1 <= @run <= 510
}

// Whether a horizon hides just the cells that a line has shaded before it gets to a diagonal.
spec fn is_horizon(
  horizon: Slope,
  terrain: Terrain,
  gaze: Gaze,
  bearing: Int,
  diagonal: Int,
) -> Bool {
  opaque
  every target: Cell {
    if target != gaze.from {
      horizon.hides(terrain, gaze, target)
        == sight_rule.is_shaded(terrain, gaze.from, gaze.quarter, bearing, diagonal, target)
    }
  }
}

spec fn is_fan(fan: Fan, terrain: Terrain, gaze: Gaze, diagonal: Int) -> Bool {
  0 <= fan.start < fan.end <= last_bearing + 1
    and fan.horizon.is_possible()
    and every bearing in fan.start..fan.end {
      is_horizon(fan.horizon, terrain, gaze, bearing, diagonal)
    }
}

spec fn are_fans(fans: [Fan], terrain: Terrain, gaze: Gaze, diagonal: Int) -> Bool {
  every fan in fans { is_fan(fan, terrain, gaze, diagonal) }
}

spec fn have_line(fans: [Fan], bearing: Int) -> Bool {
  any fan in fans { fan.start <= bearing < fan.end }
}

// Whether each of a fan's lines has the horizon that it had in one of some others.
spec fn is_made_of(fan: Fan, parts: [Fan]) -> Bool {
  fan.start < fan.end and every bearing in fan.start..fan.end {
    any part in parts {
      part.start <= bearing < part.end and part.horizon == fan.horizon
    }
  }
}

spec fn keeps_lines(fans: [Fan], before: [Fan]) -> Bool {
  every bearing in 0..last_bearing + 1 {
    if have_line(before, bearing) { have_line(fans, bearing) }
  }
}

// Whether some fan has each line that gets as far as a diagonal.
spec fn have_all_lines(fans: [Fan], terrain: Terrain, gaze: Gaze, diagonal: Int) -> Bool {
  every bearing in 0..last_bearing + 1 {
    every cell: Cell {
      if gaze.reaches(terrain, bearing, cell)
          and sight_rule.diagonal_of(gaze.from, cell) >= diagonal {
        have_line(fans, bearing)
      }
    }
  }
}

// Whether a sight has all that an earlier one did, and has added nothing that's hidden.
spec fn Sight.adds_only_seen(
  self,
  before: Sight,
  terrain: Terrain,
  from: Cell,
  range: Int,
) -> Bool {
  @is_on(terrain.extent) and every cell: Cell {
    (if before.ground.has(cell) {
      @ground.has(cell)
    } else if @ground.has(cell) {
      sees(terrain, from, range, cell)
    })
      and if before.watched.has(cell) {
        @watched.has(cell)
      } else if @watched.has(cell) {
        watches(terrain, from, range, cell)
      }
  }
}

// Whether a sight has a cell, if a line shows it.
spec fn Sight.has_if_shown(self, terrain: Terrain, gaze: Gaze, bearing: Int, cell: Cell) -> Bool {
  if sight_rule.shows(terrain, gaze.from, gaze.quarter, bearing, cell) {
    @ground.has(cell)
      and if sight_rule.shows_pieces(terrain, gaze.from, cell) { @watched.has(cell) }
  }
}

// Whether a sight has all that's in view before a diagonal.
spec fn Sight.has_looked(self, terrain: Terrain, gaze: Gaze, diagonal: Int) -> Bool {
  every bearing in 0..last_bearing + 1 {
    every cell: Cell {
      if gaze.reaches(terrain, bearing, cell)
          and sight_rule.diagonal_of(gaze.from, cell) < diagonal {
        @has_if_shown(terrain, gaze, bearing, cell)
      }
    }
  }
}

// Whether a sight has all that some lines show on a diagonal, and `next` has those that go on.
spec fn Sight.has_followed(
  self,
  next: [Fan],
  terrain: Terrain,
  gaze: Gaze,
  diagonal: Int,
  start: Int,
  end: Int,
) -> Bool {
  every bearing in start..end {
    every cell: Cell {
      if gaze.reaches(terrain, bearing, cell)
          and sight_rule.diagonal_of(gaze.from, cell) == diagonal {
        have_line(next, bearing) and @has_if_shown(terrain, gaze, bearing, cell)
      }
    }
  }
}

proof fn crosses_only(fan: Fan, gaze: Gaze, x: Int, y: Int, cell: Cell) {
  require 0 <= fan.start < fan.end <= last_bearing + 1, x >= 0, y >= 0
  require every bearing in fan.start..fan.end { sight_rule.passes_through(bearing, x, y) }
  require cell.x == gaze.from.x + gaze.quarter.east * x,
    cell.y == gaze.from.y + gaze.quarter.south * y
  claim sight_rule.diagonal_of(gaze.from, cell) == x + y,
    sight_rule.steps(gaze.from, cell) == max(x, y)
  claim sight_rule.is_in_range(gaze.from, gaze.range, cell)
    == sight_rule.is_in_circle(x, y, gaze.range)
  claim is_only_cell(fan, gaze, cell)

  prove every bearing in fan.start..fan.end {
    sight_rule.crosses(gaze.from, gaze.quarter, bearing, cell)
  }

  prove every bearing in fan.start..fan.end {
    every other: Cell {
      if sight_rule.crosses(gaze.from, gaze.quarter, bearing, other)
          and sight_rule.diagonal_of(gaze.from, other) == x + y {
        other == cell
      }
    }
  }
}

// Whether all a fan's lines cross a cell, and no other on its diagonal.
spec fn is_only_cell(fan: Fan, gaze: Gaze, cell: Cell) -> Bool {
  every bearing in fan.start..fan.end {
    sight_rule.crosses(gaze.from, gaze.quarter, bearing, cell) and every other: Cell {
      if sight_rule.crosses(gaze.from, gaze.quarter, bearing, other)
          and sight_rule.diagonal_of(gaze.from, other) == sight_rule.diagonal_of(gaze.from, cell) {
        other == cell
      }
    }
  }
}

// Whether a slope is the steeper of a horizon and a climb.
spec fn is_steepest(slope: Slope, horizon: Slope, rise: Int, run: Int) -> Bool {
  if horizon != straight_down and sight_rule.is_steeper(horizon.rise, horizon.run, rise, run) {
    slope == horizon
  } else {
    slope.rise == rise and slope.run == run
  }
}

proof fn horizon_rises(fan: Fan, risen: Slope, terrain: Terrain, gaze: Gaze, cell: Cell) {
  spec diagonal = sight_rule.diagonal_of(gaze.from, cell)
  spec rise = sight_rule.top(terrain, cell) - gaze.eyes
  spec run = sight_rule.steps(gaze.from, cell)

  require gaze.is_on(terrain), terrain.extent.has(cell), 1 <= diagonal <= 510
  require is_fan(fan, terrain, gaze, diagonal), is_only_cell(fan, gaze, cell)
  require is_steepest(risen, fan.horizon, rise, run)

  claim is_fan(Fan { ..fan, horizon: risen }, terrain, gaze, diagonal + 1)
  claim every bearing in fan.start..fan.end {
    sight_rule.shows(terrain, gaze.from, gaze.quarter, bearing, cell)
      == (run <= 1 or not fan.horizon.hides(terrain, gaze, cell))
  }

  prove every target: Cell {
    if target != gaze.from {
      risen.hides(terrain, gaze, target)
        == (fan.horizon.hides(terrain, gaze, target)
          or sight_rule.shades(terrain, gaze.from, cell, target))
    }
  }

  prove every bearing in fan.start..fan.end {
    is_horizon(risen, terrain, gaze, bearing, diagonal + 1)
  } by {
    unfold is_horizon(fan.horizon, terrain, gaze, bearing, diagonal)
  }
}

proof fn lines_go_on(
  sight: Sight,
  before: Sight,
  fans: [Fan],
  next: [Fan],
  terrain: Terrain,
  gaze: Gaze,
  diagonal: Int,
) {
  require gaze.is_on(terrain), diagonal >= 1, have_all_lines(fans, terrain, gaze, diagonal)
  require before.has_looked(terrain, gaze, diagonal),
    sight.adds_only_seen(before, terrain, gaze.from, gaze.range)
  require every fan in fans {
    sight.has_followed(next, terrain, gaze, diagonal, fan.start, fan.end)
  }

  claim have_all_lines(next, terrain, gaze, diagonal + 1)
  claim sight.has_looked(terrain, gaze, diagonal + 1)

  prove every bearing in 0..last_bearing + 1 {
    every cell: Cell {
      if gaze.reaches(terrain, bearing, cell)
          and sight_rule.diagonal_of(gaze.from, cell) > diagonal {
        have_line(next, bearing)
      }
    }
  } by {
    sight_rule.crosses_each_diagonal(
      terrain, gaze.from, gaze.quarter, bearing, cell, diagonal, gaze.range,
    )
  }
}

proof fn quarters_fill_the_circle(
  sight: Sight,
  terrain: Terrain,
  from: Cell,
  eyes: Int,
  range: u8,
) {
  require every quarter: Quarter {
    sight.has_looked(terrain, Gaze { from, eyes, range, quarter }, 2 * range + 1)
  }

  claim every cell: Cell {
    if cell != from and sees(terrain, from, range, cell) {
      sight.ground.has(cell) and if watches(terrain, from, range, cell) { sight.watched.has(cell) }
    }
  } by {
    if cell != from and sees(terrain, from, range, cell) {
      sight_rule.nearer_is_in_range(from, cell, cell, range)
    }
  }
}

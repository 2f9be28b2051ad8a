// The words that the claims about a search use.

part of search

// `to` has the length of the way found to each cell that has been entered. No step that's waiting
// costs less than `best`.
spec data Lengths { to: SpecMap<Cell, u32>, best: Int }

spec fn gap(a: Cell, b: Cell) -> Int { max(a.x - b.x, b.x - a.x) + max(a.y - b.y, b.y - a.y) }

spec fn Step.cost_to(self, target: Cell) -> Int { @walked + 1 + gap(@to, target) }

pub spec fn Search.has_entered(self, cell: Cell) -> Bool {
  @entered_by.extent.has(cell) and (cell == @start or @entered_by.at(cell) is not none)
}

spec fn Search.length_to(self, cell: Cell) -> u32 { @lengths.to.get(cell) else 0 }

// Entering a cell adds four steps at most.
pub spec fn Search.work_left(self) -> Int {
  4 * (@entered_by.extent.area() - @lengths.to.size()) + @direct.size + @detours.size
}

// Whether a step is an open one, from an entered cell that's `length` steps from the start.
spec fn Search.is_step(self, to: Cell, way: Direction, length: Int, ways: Ways) -> Bool {
  ways.extent().has(to)
    and to != @start
    and @has_entered(neighbor(to, opposite(way)))
    and ways.allow(neighbor(to, opposite(way)), way)
    and @length_to(neighbor(to, opposite(way))) == length
}

// Whether each entered cell was entered by a shortest way, and each waiting step is in its stack.
spec fn Search.is_sound(self, ways: Ways) -> Bool {
  @entered_by.extent == ways.extent()
    and ways.extent().has(@start)
    and ways.extent().has(@target)
    and @entered_by.at(@start) is none
    and @length_to(@start) == 0
    and (every cell: Cell { @lengths.to.has(cell) == @has_entered(cell) })
    and every cell: Cell {
      if @has_entered(cell) {
        @length_to(cell) < @lengths.to.size()
          and takes_at_least(@length_to(cell), ways, cell, @start)
          and if @entered_by.at(cell) is some(way) {
            @is_step(cell, way, Int(@length_to(cell)) - 1, ways)
          }
      }
    }
    and every step in @direct {
      @is_step(step.to, step.direction, step.walked, ways)
        and step.cost_to(@target) == @lengths.best
    }
    and every step in @detours {
      @is_step(step.to, step.direction, step.walked, ways)
        and step.cost_to(@target) >= @lengths.best
    }
}

// Whether a step from an entered cell is ruled out, leads to another, or is waiting.
spec fn Search.covers(self, cell: Cell, way: Direction, ways: Ways) -> Bool {
  if @has_entered(cell) and ways.allow(cell, way) {
    step = Step { to: neighbor(cell, way), direction: way, walked: @length_to(cell) }
    @has_entered(step.to) or @direct.has(step) or @detours.has(step)
  }
}

spec fn Search.covers_all(self, ways: Ways) -> Bool {
  every cell: Cell {
    every way: Direction { @covers(cell, way, ways) }
  }
}

pub spec fn Search.is_valid(self, ways: Ways) -> Bool { @is_sound(ways) and @covers_all(ways) }

// Whether a search has just entered a cell, and has dealt with the steps from all the others.
spec fn Search.is_at(self, latest: Cell, walked: u32, ways: Ways) -> Bool {
  @is_sound(ways)
    and @has_entered(latest)
    and @length_to(latest) == walked
    and walked + gap(latest, @target) == @lengths.best
    and every cell: Cell {
      every way: Direction { cell == latest or @covers(cell, way, ways) }
    }
}

spec fn Search.has_same_cells(self, other: Search) -> Bool {
  @start == other.start
    and identical(@entered_by, other.entered_by)
    and identical(@lengths.to, other.lengths.to)
}

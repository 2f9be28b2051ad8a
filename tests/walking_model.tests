// A slow, plain model of how a scout should walk. It allows any of the shortest routes.

import fog { Cell, Tile }
import ./model { Model, is_step }

// Where a scout is, and where it's going.
pub data Errand { cell: Cell, goal: Cell? }

// Returns the ground that a side walked by in the last tick, which is before it looked around.
pub fn walked_by(model: Model, side: Int) -> Map<Cell, Tile> {
  var mapped = Map<Cell, Tile>()
  for look in model.looks(side) {
    if look.tick == model.now { continue }
    for cell, tile in look.ground { mapped[cell] = tile }
  }

  mapped
}

// Returns how many steps from a goal each cell is, over mapped ground alone.
pub fn mapped_steps(mapped: Map<Cell, Tile>, goal: Cell) -> Map<Cell, Int> {
  steps_to(goal, (a, b) => mapped.has(a) and mapped.has(b) and is_step(mapped[a], mapped[b]))
}

// Returns everything that a scout may do in a tick.
pub fn allowed_walks(
  model: Model,
  mapped: Map<Cell, Tile>,
  before: Errand,
  range: Int,
) -> List<Errand> {
  goal = before.goal else return [before]
  var steps = mapped_steps(mapped, goal)
  if range > 0 or not steps.has(before.cell) {
    steps =
      steps_to(goal, (a, b) => model.land.has(b) and may_be_step(mapped.get(a), mapped.get(b)))
  }

  left = steps.get(before.cell) else return [Errand { cell: before.cell, goal: none }]
  neighbors(before.cell)
    .filter(
      to => steps.get(to) == left - 1 and may_be_step(mapped.get(before.cell), mapped.get(to))
    )
    .map(to => if mapped.has(before.cell) and mapped.has(to) {
      Errand { cell: to, goal: if to == goal { none } else { goal } }
    } else {
      before
    })
}

fn may_be_step(from: Tile?, to: Tile?) -> Bool {
  if from is some(a) and to is some(b) { return is_step(a, b) }
  from?.ground != :water and to?.ground != :water
}

fn steps_to(goal: Cell, is_open: fn(Cell, Cell) -> Bool) -> Map<Cell, Int> {
  var steps = Map.of_pairs([(goal, 0)]), next = 0
  while next < steps.size {
    (here, count) = (steps.key_at(next), steps.value_at(next))
    for to in neighbors(here) {
      if not steps.has(to) and is_open(here, to) { steps[to] = count + 1 }
    }

    next += 1
  }

  steps
}

fn neighbors(cell: Cell) -> List<Cell> {
  [(0, 1), (1, 0), (0, -1), (-1, 0)].map(((dx, dy)) => Cell { x: cell.x + dx, y: cell.y + dy })
}

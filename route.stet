// Finds routes on a side's chart. A route that was found on the real terrain would give it away, by
// steering around a lake that nobody had seen.

import ./chart { Chart }
import ./map/grid { Cell, Direction, Grid, neighbor, opposite }

// The steps that are left to take, with the next one last.
pub type Route = List<Direction>

// Returns whether every step of a route may still be possible.
pub fn is_open(route: Route, chart: Chart, from: Cell) -> Bool {
  var cell = from
  for direction in reverse route {
    if not chart.may_walk(cell, direction) { return false }
    cell = neighbor(cell, direction)
  }

  true
}

data Step { to: Cell, direction: Direction }

// Returns a shortest route that may be possible, or none if the chart rules them all out.
//
// This is A*. A step either nears the goal or makes the route two steps longer, so two stacks do
// the job of its priority queue.
pub fn shortest(chart: Chart, from: Cell, goal: Cell) -> Route? {
  if chart.tile(goal)?.ground == :water { return none }

  var entered_by = Grid<Direction?>.filled(chart.extent(), none)
  var direct = List<Step>(), detours = List<Step>(), cell = from
  while cell != goal {
    for direction in worst_first(cell, goal) {
      to = neighbor(cell, direction)
      if not chart.may_walk(cell, direction) or to == from or entered_by.at(to) is not none {
        continue
      }

      step = Step { to, direction }
      if distance(to, goal) < distance(cell, goal) { direct.push(step) } else { detours.push(step) }
    }

    loop {
      if direct.is_empty() { swap(edit direct, edit detours) }
      step = try direct.pop()
      if entered_by.at(step.to) is not none { continue }
      entered_by.set(step.to, step.direction)
      cell = step.to
      break
    }
  }

  traced_back(entered_by, goal)
}

fn distance(a: Cell, b: Cell) -> Int { (a.x - b.x).abs() + (a.y - b.y).abs() }

// The last direction is tried first, so a scout closes the longer of its two distances.
fn worst_first(from: Cell, goal: Cell) -> [Direction; 4] {
  if (goal.x - from.x).abs() >= (goal.y - from.y).abs() {
    [:north, :south, :west, :east]
  } else {
    [:west, :east, :north, :south]
  }
}

fn traced_back(entered_by: Grid<Direction?>, goal: Cell) -> Route {
  var route = Route(), cell = goal
  while entered_by.at(cell) is some(direction) {
    route.push(direction)
    cell = neighbor(cell, opposite(direction))
  }

  route
}

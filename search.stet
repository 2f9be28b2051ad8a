// A search for a shortest route, which advances a step at a time.

part claims/search, proofs/search

import ./map/grid { Cell, Direction, Extent, is_near_a_map, neighbor, opposite }
import ./map/sparse_grid { SparseGrid }
import ./route { AnyRoute, Route, Ways, is_cut_off, leads, takes_at_least, way_back_is_no_shorter }

// `walked` is how far the search has come to the cell that the step leaves.
data Step { to: Cell, direction: Direction, walked: u32 }

// This is A*, which enters each cell by a shortest way from `start`. That holds whatever its target
// is, so it can be aimed at another and carry on.
//
// Two stacks do the job of a priority queue. `direct` has steps of the least cost, and a step that
// nears the target costs no more than the one before it. The rest wait in `detours`.
pub type Search {
  pub readonly start: Cell,
  pub readonly target: Cell,
  entered_by: SparseGrid<Direction>,
  direct: List<Step> = [],
  detours: List<Step> = [],
  lengths: ProofOnly<Lengths>,
}

pub fn Search.new(ways: Ways, start: Cell, target: Cell) -> Search {
  proved require ways.extent().has(start), ways.extent().has(target), start != target
  claim result.is_valid(ways) and (result.start, result.target) == (start, target)
  claim not result.has_entered(target)

  var search = Search {
    start,
    target,
    entered_by: SparseGrid<Direction>.blank(ways.extent()),
    lengths: proof_only(
      Lengths { to: SpecMap<Cell, u32>().with_entry(start, 0), best: gap(start, target) }
    ),
  }

  search.add_steps_from(start, 0, ways)
  search
}

pub fn Search.aim_at(edit self, target: Cell, ways: ProofOnly<Ways>) {
  proved require @is_valid(ways), ways.extent().has(target)
  claim @is_valid(ways) and (@start, @target) == (old @start, target)

  @target = target
  @detours.extend(@direct)
  @direct.clear()
  @lengths = proof_only(Lengths { ..@lengths, best: 0 })
}

pub fn Search.has_arrived(self) -> Bool {
  proved require @entered_by.extent.has(@target), @start != @target
  claim result == @has_entered(@target)

  @entered_by.at(@target) is not none
}

// Returns whether it has no step left to try.
pub fn Search.is_finished(self) -> Bool { @direct.is_empty() and @detours.is_empty() }

// Returns how many detours the next `advance` has to go through.
pub fn Search.detours_to_sort(self) -> Size {
  if @direct.is_empty() { @detours.size } else { 0 }
}

// Tries the most promising step, and returns whether that entered the target.
pub inline fn Search.advance(edit self, ways: Ways) -> Bool {
  proved require @is_valid(ways), not @is_finished(), not @has_entered(@target)
  claim @is_valid(ways) and (@start, @target) == (old @start, old @target)
  claim result == @has_entered(@target) and 0 <= @work_left() < (old self).work_left()

  if @direct.is_empty() { @turn_to_best_detours(proof_only(ways)) }
  proof entered_cells_fit(self, ways)
  spec before = self
  step = @direct.pop() else return false
  if @entered_by.at(step.to) is not none {
    proof step_is_spare(self, before, step, ways)
    return false
  }

  walked = step.walked + 1
  @entered_by.set(step.to, step.direction)
  @lengths = proof_only(Lengths { ..@lengths, to: @lengths.to.with_entry(step.to, walked) })
  proof step_is_taken(self, before, step, walked, ways)
  proof entered_cells_fit(self, ways)
  @add_steps_from(step.to, walked, ways)
  step.to == @target
}

// Makes the detours of the least cost direct, and drops any into a cell that has been entered.
fn Search.turn_to_best_detours(edit self, ways: ProofOnly<Ways>) {
  proved require @is_valid(ways), @direct.is_empty(), not @detours.is_empty()
  claim @is_valid(ways) and @has_same_cells(old self) and @target == old @target
  claim @direct.size + @detours.size <= old @detours.size and @detours.size < old @detours.size

  best = least_cost(@detours, @target)
  var worse = List<Step>()
  for done, step in @detours {
    // Every detour is kept, in one stack or the other, unless its cell has been entered.
    invariant every each: Step {
      (@direct.has(each) or worse.has(each))
        == (@detours[..done].has(each) and not @has_entered(each.to))
    }

    // A step of the least cost is never put back, so each turn leaves fewer detours.
    invariant worse.size < done or every i in 0..done { @detours[i].cost_to(@target) > best }

    if @entered_by.at(step.to) is not none { continue }
    if cost(step, @target) == best { @direct.push(step) } else { worse.push(step) }
  }

  // This keeps the list's memory for the next detours.
  @detours.clear()
  @detours.extend(worse)
  @lengths = proof_only(Lengths { ..@lengths, best })
  proof steps_are_regrouped(self, old self, ways)
}

inline fn Search.add_steps_from(edit self, cell: Cell, walked: u32, ways: Ways) {
  proved require @is_at(cell, walked, ways)
  claim identical(self, Search { ..old self, direct: @direct, detours: @detours })
  claim @is_valid(ways) and @direct.size + @detours.size <= old @direct.size + old @detours.size + 4

  // The last step is tried first, so a scout closes the longer of its two distances. They're
  // written out since a step is much quicker to add when its direction is a constant.
  if (@target.x - cell.x).abs() >= (@target.y - cell.y).abs() {
    @add_step(cell, :north, walked, ways)
    @add_step(cell, :south, walked, ways)
    @add_step(cell, :west, walked, ways)
    @add_step(cell, :east, walked, ways)
  } else {
    @add_step(cell, :west, walked, ways)
    @add_step(cell, :east, walked, ways)
    @add_step(cell, :north, walked, ways)
    @add_step(cell, :south, walked, ways)
  }
}

inline fn Search.add_step(edit self, cell: Cell, direction: Direction, walked: u32, ways: Ways) {
  proved require @is_at(cell, walked, ways)
  claim identical(self, Search { ..old self, direct: @direct, detours: @detours })
  claim @is_at(cell, walked, ways) and @covers(cell, direction, ways)
  claim @direct.size + @detours.size <= old @direct.size + old @detours.size + 1
  claim every way: Direction {
    if (old self).covers(cell, way, ways) { @covers(cell, way, ways) }
  }

  to = neighbor(cell, direction)
  if not @entered_by.extent.has(to) or @entered_by.at(to) is not none { return }
  if to == @start or not ways.allow(cell, direction) { return }
  step = Step { to, direction, walked }
  if leads_toward(@target, cell, direction) { @direct.push(step) } else { @detours.push(step) }
}

// Returns the way by which it came to its target.
pub fn Search.traced_back(self, ways: ProofOnly<Ways>) -> Route {
  proved require @is_sound(ways), @has_entered(@target)
  claim leads(result, ways, @start, @target) and takes_at_least(result.size, ways, @start, @target)

  proof way_back_is_no_shorter(@length_to(@target), ways, @target, @start)
  var route = Route(), cell = @target
  while @entered_by.at(cell) is some(direction) {
    invariant @has_entered(cell) and leads(route, ways, cell, @target)
    invariant route.size + @length_to(cell) == @length_to(@target)
    decreases @length_to(cell)

    route.push(direction)
    cell = neighbor(cell, opposite(direction))
  }

  route
}

fn least_cost(steps: [Step], target: Cell) -> Int {
  proved require not steps.is_empty(), is_near_a_map(target)
  proved require every step in steps { is_near_a_map(step.to) }
  claim every step in steps { step.cost_to(target) >= result }
  claim any step in steps { step.cost_to(target) == result }

  var least = cost(steps[0], target)
  for step in steps { least = min(least, cost(step, target)) }
  least
}

// The length of a route that takes a step, if nothing is in the way after that.
inline fn cost(step: Step, target: Cell) -> Int {
  proved require is_near_a_map(step.to), is_near_a_map(target)

  Int(step.walked) + 1 + (target.x - step.to.x).abs() + (target.y - step.to.y).abs()
}

inline fn leads_toward(target: Cell, from: Cell, direction: Direction) -> Bool {
  match direction {
    :north => target.y < from.y
    :east => target.x > from.x
    :south => target.y > from.y
    :west => target.x < from.x
  }
}

// Random games in which half of the scouts have a range of 0, and maps grow while they walk.

import fog { ScoutId }
import ./dice { Dice }
import ./modeled_game { Command }
import ./walking_model { mapped_steps, walked_by }

const width = 12
const height = 10

// Each side's scout 0 is blind, and its scout 1 is short-sighted, so that its map has gaps.
fn with_short_range(command: Command) -> Command {
  if command is :add(id, cell, _) { :add(id, cell, u8(id.number)) } else { command }
}

// Returns the number of steps that scouts with range 0 took by a mapped way.
fn play(take dice: Dice) -> Int {
  var game = dice.game(width, height)
  cells = game.model.land.keys()
  var due_at = Map<ScoutId, Int>(), mapped_walks = 0
  for tick in 1..=60 {
    for _ in 0..if tick == 1 { 30 } else { 2 } {
      command = with_short_range(dice.command(cells))
      game.apply(command)
      if command is :order(id, _) { _ = due_at.swap_remove(id) }
    }

    before = game.errands()
    game.tick_and_check_walks()

    // Rule 12, without the model's choice of steps.
    for id, after in game.errands() {
      goal = before[id].goal else continue
      if game.model.ranges[id] == 0
          and mapped_steps(walked_by(game.model, id.side), goal).get(before[id].cell)
            is some(steps) {
        due_at[id] = min(due_at.get(id) else Int.max_value(), tick - 1 + steps)
        mapped_walks += 1
      }

      if due_at.get(id) is some(due) {
        expect after.cell == goal or (after.goal == goal and tick < due)
      }
    }
  }

  mapped_walks
}

test "scouts walk as the model allows, and one with range 0 is never late by a mapped way" {
  set_time_limit(120s)
  var mapped_walks = 0
  for seed in 0..40 { mapped_walks += play(Dice(seed)) }

  // Games in which no way was ever mapped would show nothing.
  expect mapped_walks > 1000
}

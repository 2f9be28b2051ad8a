// Rule 1, for falls. A rival falls in one game, and only halts in its twin. Side 0 has to be told
// the same in both, until it learns of the fall.

import fog { ScoutId }
import ./answers { check_same_answers }
import ./dice { Dice }

const width = 10
const height = 8

// Returns the number of ticks in which the games were compared while side 0 had a region for it.
fn play_twins(take dice: Dice) -> Int {
  var fell = dice.game(width, height)
  cells = fell.model.land.keys()

  // It's blind, so that its own side sees the same whether it has fallen or not.
  rival = ScoutId { side: 1, number: 0 }
  fell.apply(:add(rival, dice.one_of(cells), 0))
  if not fell.is_alive(rival) { return 0 }
  for _ in 0..8 {
    for _ in 0..4 { fell.apply(dice.command(cells)) }
    fell.tick()
  }

  var halted = copy fell, compared = 0
  fell.apply(:remove(rival))
  halted.apply(:order(rival, halted.positions[rival]))
  for _ in 0..20 {
    command = dice.command(cells)
    if not (command is :order(id, _) and id == rival) {
      fell.apply(command)
      halted.apply(command)
    }

    fell.tick()
    halted.tick()
    if fell.model.looks(0).any(look => look.remains.has(rival)) { break }
    check_same_answers(fell, halted)
    view = fell.world.view(0)
    if view.lost.has(rival) or view.stale.any(marker => marker.scout == rival) { compared += 1 }
  }

  compared
}

test "until a side learns of a fall, it's told what it would be if the scout had halted" {
  set_time_limit(120s)
  var compared = 0
  for seed in 0..150 { compared += play_twins(Dice(seed)) }

  // Twins in which side 0 never knew the rival, or found it at once, would show little.
  expect compared > 200
}

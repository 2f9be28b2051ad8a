// Scouts that are sent to one cell share the work of finding routes, but only with their own side.

import fog { Fall, ScoutId }
import ../map/drawn { cell }
import ./answers { own_scouts }
import ./dice { Dice }
import ./games { blue, cell_of, goal_of, red, row_of, run, second_red, world_of }

test "rivals with the same start and goal each go by their own map" {
  var world = world_of(".........\n.~~~~~~~.\n.......~.")
  world.add_scout(red, cell(0, 2), 1)
  world.add_scout(blue, cell(0, 2), 10)
  world.tick()
  world.order(red, cell(8, 2))
  world.order(blue, cell(8, 2))
  run(edit world, 6)
  expect cell_of(world, red) == cell(6, 2) and cell_of(world, blue) == cell(4, 0)
  run(edit world, 6)
  expect cell_of(world, red) == cell(0, 2) and cell_of(world, blue) == cell(8, 2)
  run(edit world, 11)
  expect goal_of(world, red) == cell(8, 2)
  world.tick()
  expect cell_of(world, red) == cell(8, 2) and goal_of(world, red) is none
}

test "a scout that's cut off gives up, and another with the same goal arrives" {
  var world = row_of([(red, 0, 9), (second_red, 8, 9)], "....~....")
  world.tick()
  for id in [red, second_red] { world.order(id, cell(6, 0)) }
  world.tick()
  expect cell_of(world, red) == cell(0, 0) and goal_of(world, red) is none
  expect cell_of(world, second_red) == cell(7, 0) and goal_of(world, second_red) == cell(6, 0)
  world.tick()
  expect cell_of(world, second_red) == cell(6, 0) and goal_of(world, second_red) is none
}

test "a scout walks on when the rest of its group fall or are sent elsewhere" {
  third_red = ScoutId { side: 0, number: 3 }
  var world = row_of([(red, 0, 3), (second_red, 1, 3), (third_red, 11, 3)])
  world.tick()
  for id in [red, second_red, third_red] { world.order(id, cell(6, 0)) }
  world.tick()
  world.remove_scout(red)
  world.order(third_red, cell(11, 0))
  run(edit world, 4)
  expect cell_of(world, second_red) == cell(6, 0) and goal_of(world, second_red) is none
  expect cell_of(world, third_red) == cell(11, 0) and goal_of(world, third_red) is none
  expect world.view(0).fallen == [Fall { scout: red, cell: cell(1, 0), tick: 3 }]
}

test "a scout with range 0 keeps up with one that maps the way" {
  var world = row_of([(red, 0, 0), (second_red, 0, 1)], "......")
  world.tick()
  for id in [red, second_red] { world.order(id, cell(5, 0)) }
  for x in 1..=5 {
    world.tick()
    for id in [red, second_red] {
      expect cell_of(world, id) == cell(x, 0) and (goal_of(world, id) is none) == (x == 5)
    }
  }
}

const width = 16
const height = 12
const group_size = 12

fn member(side: u32, number: Int) -> ScoutId { ScoutId { side, number: u32(number) } }

test "each scout of a group walks as the model allows" {
  set_time_limit(120s)
  var dice = Dice(each(0..30))
  var game = dice.game(width, height)
  dry = game.dry_cells()
  ids = List.filled_by(2 * group_size, i => member(u32(i % 2), i))
  for id in ids { game.apply(:add(id, dice.one_of(dry), u8(dice.below(3)))) }

  for tick in 0..24 {
    if tick % 6 == 0 {
      goals = [dice.one_of(dry), dice.one_of(game.model.land.keys())]
      for id in ids { game.apply(:order(id, goals[dice.below(4) / 3])) }
    }

    game.tick_and_check_walks()
  }
}

test "a group walks the same way whatever a rival does, and in whatever order it was added" {
  set_time_limit(120s)
  var dice = Dice(each(0..30))
  var alone = dice.game(width, height)
  dry = alone.dry_cells()
  var rivaled = copy alone
  starts = List.filled_by(group_size, _ => (dice.one_of(dry), u8(dice.below(3))))
  for i, (start, range) in starts { alone.apply(:add(member(0, i), start, range)) }
  for i, (start, range) in reverse starts {
    rivaled.apply(:add(member(1, i), dice.one_of(dry), 5))
    rivaled.apply(:add(member(0, i), start, range))
  }

  for tick in 0..24 {
    goal = dice.one_of(dry)
    for i in 0..if tick % 4 == 0 { group_size } else { 0 } {
      alone.apply(:order(member(0, i), goal))
      rivaled.apply(:order(member(0, i), goal))
      rivaled.apply(:order(member(1, i), goal))
    }

    alone.tick()
    rivaled.tick()
    expect own_scouts(alone) == own_scouts(rivaled)
  }
}

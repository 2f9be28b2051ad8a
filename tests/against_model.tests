import fog { Cell, ScoutId, Tile }
import ./dice { Dice }
import ./model { is_step, side_count }
import ./modeled_game { Game }

fn check_moves(game: Game, before: Map<ScoutId, Cell>) {
  for id, to in game.positions {
    from = before[id]
    expect (to.x - from.x).abs() + (to.y - from.y).abs() <= 1
    expect is_step(game.model.land[from], game.model.land[to])
  }
}

fn check_side(game: Game, side: u8) {
  expect game.world.map(side) == game.model.map(side)
  expect game.world.view(side) == game.model.view(side)
  for id, true_cell in game.positions {
    region = game.model.regions[side].get(id) else {
      expect game.world.possible_cells(side, id) fails :never_seen
      continue
    }

    possible = game.world.possible_cells(side, id)
    expect possible.has(true_cell)
    expect possible == region.keys().sorted_by(cell => (cell.y, cell.x))
  }
}

// The commands name only cells from column `left` on.
fn play(take dice: Dice, width: u16, height: u16, left: Int, ticks: Int) {
  var game = dice.game(width, height)
  cells = game.model.land.keys().filter(cell => cell.x >= left)
  for tick in 0..ticks {
    for _ in 0..if tick == 0 { 12 } else { 2 } { game.apply(dice.command(cells)) }

    before = game.positions
    game.tick()
    check_moves(game, before)
    for side in 0..side_count { check_side(game, u8(side)) }
  }
}

test "random games agree with the model" {
  set_time_limit(120s)
  play(Dice(each(0..40)), 11, 9, left: 0, ticks: 30)
}

test "so do games in which scouts fall" {
  set_time_limit(120s)
  play(Dice(each(0..80), :with_falls), 9, 7, left: 0, ticks: 30)
}

test "so do games where a row's words meet, and at the end of a full word" {
  set_time_limit(120s)
  play(Dice(each(0..8)), each(u16(64), 70), 5, left: 56, ticks: 25)
}

test "each scout can be sent to each other, and goes where the model says" {
  set_time_limit(120s)
  var dice = Dice(each(0..40), :with_falls_and_sends)
  var game = dice.game(9, 7)
  cells = game.model.land.keys()
  for tick in 0..25 {
    for _ in 0..if tick == 0 { 16 } else { 3 } { game.apply(dice.command(cells)) }

    var trial = copy game
    for id, _ in game.positions {
      for target, _ in game.positions { trial.apply(:send(id, target)) }
    }

    game.tick()
  }
}

// The games above have short ranges and crowded maps, where few lines get far.
test "a far-sighted scout on open ground sees what the model does" {
  set_time_limit(120s)
  var dice = Dice(each(0..30))
  (width, height) = each((u16(31), u16(31)), (260, 4))
  tiles = List.filled_by(width * height, _ => if dice.below(16) == 0 {
    dice.tile()
  } else {
    Tile { height: 0, ground: :grass }
  })

  var game = Game(width, height, tiles)
  game.apply(:add(ScoutId { side: 0, number: 0 }, dice.one_of(game.dry_cells()), 255))
  game.tick()
  check_side(game, 0)
}

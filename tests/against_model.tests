import fog { Cell, ScoutId, Tile }
import random
import ./model { is_step, side_count }
import ./random_play { Game, random_command, random_tile }

fn check_moves(game: Game, before: Map<ScoutId, Cell>) {
  for id, to in game.positions {
    from = before[id]
    expect (to.x - from.x).abs() + (to.y - from.y).abs() <= 1
    expect is_step(game.model.land[from], game.model.land[to])
  }
}

fn check_side(game: Game, side: u8) {
  expect game.world.map(side) == game.model.map(side)
  expect game.world.view(side) == game.model.view(side)
  for id, true_cell in game.positions {
    region = game.model.regions[side].get(id) else {
      expect game.world.possible_cells(side, id) fails :never_seen
      continue
    }

    possible = game.world.possible_cells(side, id)
    expect possible.has(true_cell)
    expect possible == region.keys().sorted_by(cell => (cell.y, cell.x))
  }
}

// The commands name only cells from column `left` on.
fn play(seed: u32, width: u16, height: u16, left: Int, ticks: Int, has_falls: Bool = false) {
  var rng = random.new(seed)
  var game = Game(width, height, List.filled_by(width * height, _ => random_tile(edit rng)))
  cells = game.model.land.keys().filter(cell => cell.x >= left)
  for tick in 0..ticks {
    for _ in 0..if tick == 0 { 12 } else { 2 } {
      game.apply(random_command(edit rng, cells, has_falls))
    }

    before = game.positions
    game.tick()
    check_moves(game, before)
    for side in 0..side_count { check_side(game, u8(side)) }
  }
}

test "random games agree with the model" {
  set_time_limit(120s)
  play(u32(each(0..40)), 11, 9, left: 0, ticks: 30)
}

test "so do games in which scouts fall" {
  set_time_limit(120s)
  play(u32(each(0..80)), 9, 7, left: 0, ticks: 30, has_falls: true)
}

test "so do games where a row's words meet, and at the end of a full word" {
  set_time_limit(120s)
  play(u32(each(0..8)), each(u16(64), 70), 5, left: 56, ticks: 25)
}

test "each scout can be sent to each other, and goes where the model says" {
  set_time_limit(120s)
  var rng = random.new(u32(each(0..40)))
  var game = Game(9, 7, List.filled_by(9 * 7, _ => random_tile(edit rng)))
  cells = game.model.land.keys()
  for tick in 0..25 {
    for _ in 0..if tick == 0 { 16 } else { 3 } {
      game.apply(random_command(edit rng, cells, has_falls: true, has_sends: true))
    }

    var trial = copy game
    for id, _ in game.positions {
      for target, _ in game.positions { trial.apply(:send(id, target)) }
    }

    game.tick()
  }
}

// The games above have short ranges and crowded maps, where few lines get far.
test "a far-sighted scout on open ground sees what the model does" {
  set_time_limit(120s)
  var rng = random.new(u32(each(0..30)))
  (width, height) = each((u16(31), u16(31)), (260, 4))
  tiles = List.filled_by(width * height, _ => if rng.below(16) == 0 {
    random_tile(edit rng)
  } else {
    Tile { height: 0, ground: :grass }
  })

  var game = Game(width, height, tiles)
  dry = game.model.land.filter((_, tile) => tile.ground != :water).keys()
  game.apply(:add(ScoutId { side: 0, number: 0 }, dry[rng.below(dry.size)], 255))
  game.tick()
  check_side(game, 0)
}

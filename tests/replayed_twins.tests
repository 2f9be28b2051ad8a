// Rule 1 again, for the whole length of a game. The game is played once to find out what side 0
// never sees. That's then changed, wherever it is, and the game is played again.

import fog { Cell, ScoutId, Tile }
import ./answers { check_same_answers }
import ./dice { Dice, Mix }
import ./modeled_game { Command, Game }

const width = 14
const height = 12
const ticks = 16

// A game's ground, and the commands before each of its ticks.
data Script { tiles: List<Tile>, commands: List<List<Command>> }

fn cell_at(i: Int) -> Cell { Cell { x: i % width, y: i / width } }

fn random_script(edit dice: Dice) -> Script {
  cells = List.filled_by(width * height, cell_at)
  Script {
    tiles: cells.map(_ => dice.tile()),
    commands: List.filled_by(
      ticks,
      tick => List.filled_by(if tick == 0 { 12 } else { 1 }, _ => dice.command(cells)),
    ),
  }
}

fn Game.play(edit self, commands: [Command]) {
  for command in commands { @apply(command) }
  @tick()
}

fn played(script: Script) -> Game {
  var game = Game(width, height, script.tiles)
  for commands in script.commands { game.play(commands) }
  game
}

fn is_unseen(game: Game, id: ScoutId) -> Bool {
  game.model.looks(0).all(look => not look.pieces.has(id) and not look.remains.has(id))
}

// Returns a script with new ground in every cell that side 0 never saw, and without the scouts that
// it never saw.
fn with_secrets_changed(script: Script, game: Game, edit dice: Dice) -> Script {
  looks = game.model.looks(0)
  Script {
    tiles: List.filled_by(
      script.tiles.size,
      i => if looks.any(look => look.ground.has(cell_at(i))) {
        script.tiles[i]
      } else {
        dice.tile()
      },
    ),
    commands: script.commands.map(
      commands => commands.filter(
        command => not (command is :add(id, _, _) and id.side != 0 and is_unseen(game, id))
      )
    ),
  }
}

// A change may be noticed after all, if it rises into sight or turns a rival aside. Each time one
// is, this puts back the ground that the next side saw, and last of all it gives up.
fn unnoticed_twin(script: Script, game: Game, edit dice: Dice) -> Script {
  var twin = with_secrets_changed(script, game, edit dice)
  for side in [0, 0, 0, 1, 2, 3, 0] {
    other = played(twin)
    if other.model.looks(0) == game.model.looks(0) { return twin }
    for look in other.model.looks(side) + game.model.looks(side) {
      for cell, _ in look.ground { twin.tiles[cell.y * width + cell.x] = game.model.land[cell] }
    }
  }

  script
}

test "a whole game is the same for a side when all that it never saw is changed" {
  set_time_limit(120s)
  mix = each(Mix.plain, Mix.with_falls)
  var changed_cells = 0, removed_scouts = 0
  for seed in 0..40 {
    var dice = Dice(seed, mix)
    script = random_script(edit dice)
    twin = unnoticed_twin(script, played(script), edit dice)
    var a = Game(width, height, script.tiles), b = Game(width, height, twin.tiles)
    for tick in 0..ticks {
      a.play(script.commands[tick])
      b.play(twin.commands[tick])
      check_same_answers(a, b)
    }

    changed_cells += a.model.land.count((cell, tile) => tile != b.model.land[cell])
    removed_scouts += a.positions.size - b.positions.size
  }

  // Twins that were always the same game would show nothing.
  expect changed_cells > 1000 and removed_scouts > 20
}

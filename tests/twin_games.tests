// Rule 1. Two games differ in their ground, and in what the other sides do. Side 0 has to be told
// the same in both, for as long as it and its allies have seen the same.

import ./answers { check_same_answers, own_scouts }
import ./dice { Dice, Mix }
import ./modeled_game { Command, Game }

const width = 16
const height = 10

table is_by_side_0(command: Command) -> Bool {
  :add(id, _, _) or :remove(id) or :order(id, _) or :send(id, _) => id.side == 0
  :ally(a, b, _) => a == 0 or b == 0
}

fn is_by_ally(game: Game, command: Command) -> Bool {
  command is :add(id, _, _) | :remove(id) | :order(id, _) | :send(id, _)
    and game.model.alliances.has((0, Int(id.side)))
}

// Returns whether side 0 has been given the same looks in both games, up to a tick.
fn saw_the_same(a: Game, b: Game, until: Int) -> Bool {
  a.model.looks(0).filter(look => look.tick <= until)
    == b.model.looks(0).filter(look => look.tick <= until)
}

fn twins(edit dice: Dice) -> (Game, Game) {
  tiles = List.filled_by(width * height, _ => dice.tile())

  // Side 0 starts in the west, and the ground differs in the east.
  other_tiles = List.filled_by(tiles.size, i => if i % width >= 10 and dice.below(2) == 0 {
    dice.tile()
  } else {
    tiles[i]
  })

  (Game(width, height, tiles), Game(width, height, other_tiles))
}

// Returns the number of ticks in which the games were compared while a rival was out of sight.
fn play_twins(take dice: Dice) -> Int {
  var (a, b) = twins(edit dice)
  everywhere = a.model.land.keys()
  west = everywhere.filter(cell => cell.x < 6)
  east = everywhere.filter(cell => cell.x >= 10)
  var compared = 0
  for tick in 1..=40 {
    for _ in 0..if tick == 1 { 14 } else { 1 } {
      command = dice.command(if tick == 1 { west } else { everywhere })
      if command is :add(_, cell, _) and a.model.land[cell] != b.model.land[cell] { continue }
      a.apply(command)
      b.apply(command)
    }

    // An ally's secret orders are seen at once, which would end the comparison.
    secret = dice.command(east)
    if not is_by_side_0(secret) and not is_by_ally(b, secret) { b.apply(secret) }
    a.tick()
    b.tick()

    // Scouts move before they look, so where they go mustn't depend even on this tick's looks.
    if not saw_the_same(a, b, until: tick - 1) { break }
    expect own_scouts(a) == own_scouts(b)

    if not saw_the_same(a, b, until: tick) { break }
    check_same_answers(a, b)
    view = a.world.view(0)
    if view.stale.size + view.lost.size > 0 { compared += 1 }
  }

  compared
}

test "nothing that a side and its allies haven't seen changes what it's told" {
  set_time_limit(120s)
  mix = each(Mix.all)
  var compared = 0
  for seed in 0..300 { compared += play_twins(Dice(seed, mix)) }

  // Twins that always parted at once would show nothing.
  expect compared > 500
}

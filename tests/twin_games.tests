// Rule 1. Two games differ in their ground, and in what the other sides do. Side 0 has to be told
// the same in both, for as long as it and its allies have seen the same.

import random { Rng }
import ./random_play {
  Command, Game, all_regions, all_sendings, own_scouts, random_command, random_tile,
}

const width = 16
const height = 10

table is_by_side_0(command: Command) -> Bool {
  :add(id, _, _) or :remove(id) or :order(id, _) or :send(id, _) => id.side == 0
  :ally(a, b, _) => a == 0 or b == 0
}

fn is_by_ally(game: Game, command: Command) -> Bool {
  command is :add(id, _, _) | :remove(id) | :order(id, _) | :send(id, _)
    and game.model.alliances.has((0, Int(id.side)))
}

// Returns whether side 0 has been given the same looks in both games, up to a tick.
fn saw_the_same(a: Game, b: Game, until: Int) -> Bool {
  a.model.looks(0).filter(look => look.tick <= until)
    == b.model.looks(0).filter(look => look.tick <= until)
}

fn twins(edit rng: Rng) -> (Game, Game) {
  tiles = List.filled_by(width * height, _ => random_tile(edit rng))

  // Side 0 starts in the west, and the ground differs in the east.
  other_tiles = List.filled_by(tiles.size, i => if i % width >= 10 and rng.below(2) == 0 {
    random_tile(edit rng)
  } else {
    tiles[i]
  })

  (Game(width, height, tiles), Game(width, height, other_tiles))
}

// Returns the number of ticks in which the games were compared while a rival was out of sight.
fn play_twins(seed: u32, has_falls: Bool, has_sends: Bool) -> Int {
  var rng = random.new(seed)
  var (a, b) = twins(edit rng)
  everywhere = a.model.land.keys()
  west = everywhere.filter(cell => cell.x < 6)
  east = everywhere.filter(cell => cell.x >= 10)
  var compared = 0
  for tick in 1..=40 {
    for _ in 0..if tick == 1 { 14 } else { 1 } {
      command =
        random_command(edit rng, if tick == 1 { west } else { everywhere }, has_falls, has_sends)
      if command is :add(_, cell, _) and a.model.land[cell] != b.model.land[cell] { continue }
      a.apply(command)
      b.apply(command)
    }

    // An ally's secret orders are seen at once, which would end the comparison.
    secret = random_command(edit rng, east, has_falls, has_sends)
    if not is_by_side_0(secret) and not is_by_ally(b, secret) { b.apply(secret) }
    a.tick()
    b.tick()

    // Scouts move before they look, so where they go mustn't depend even on this tick's looks.
    if not saw_the_same(a, b, until: tick - 1) { break }
    expect own_scouts(a) == own_scouts(b)

    if not saw_the_same(a, b, until: tick) { break }
    view = a.world.view(0)
    expect view == b.world.view(0)
    expect a.world.map(0) == b.world.map(0)
    expect all_regions(a.world) == all_regions(b.world)
    expect all_sendings(a.world) == all_sendings(b.world)
    if view.stale.size + view.lost.size > 0 { compared += 1 }
  }

  compared
}

test "nothing that a side and its allies haven't seen changes what it's told" {
  set_time_limit(120s)
  (has_falls, has_sends) = each((false, false), (true, false), (true, true))
  var compared = 0
  for seed in 0..300 { compared += play_twins(u32(seed), has_falls, has_sends) }

  // Twins that always parted at once would show nothing.
  expect compared > 500
}

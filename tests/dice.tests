// Draws random ground and commands. A seed always gives the same ones.

import fog { Cell, Ground, ScoutId, Tile }
import random { Rng }
import ./model { side_count }
import ./modeled_game { Command, Game }

// What's drawn besides new scouts, orders and alliances.
pub table Mix          | has_falls: Bool | has_sends: Bool {
  plain                | false           | false
  with_falls           | true            | false
  with_falls_and_sends | true            | true
}

// Commands name scouts whose numbers are less than this.
pub const scouts_per_side = 2

pub type Dice { rng: Rng, mix: Mix }

pub fn Dice.new(seed: Int, mix: Mix = :plain) -> Dice { Dice { rng: random.new(u32(seed)), mix } }

pub fn Dice.below(edit self, limit: Int) -> Int { @rng.below(limit) }

pub fn Dice.one_of(edit self, cells: [Cell]) -> Cell { cells[@below(cells.size)] }

pub fn Dice.tile(edit self) -> Tile {
  ground: Ground = match @below(12) {
    0 => :water
    1 | 2 => :forest
    else => :grass
  }

  Tile { height: u8(if @below(4) == 0 { @below(7) } else { @below(2) }), ground }
}

// Begins a game on rough ground, with no scouts.
pub fn Dice.game(edit self, width: u16, height: u16) -> Game {
  Game(width, height, List.filled_by(Int(width) * height, _ => @tile()))
}

// Any cell that it names is one of these.
pub fn Dice.command(edit self, cells: [Cell]) -> Command {
  id = @scout()
  if @mix.has_falls and @below(10) == 0 { return :remove(id) }
  if @mix.has_sends and @below(3) == 0 { return :send(id, @scout()) }

  (side, cell) = (u8(id.side), @one_of(cells))
  match @below(12) {
    0..=4 => :add(id, cell, u8(@below(5)))
    5..=9 => :order(id, cell)
    else => :ally(side, u8((side + 1 + @below(side_count - 1)) % side_count), @below(5) < 2)
  }
}

fn Dice.scout(edit self) -> ScoutId {
  ScoutId { side: u32(@below(side_count)), number: u32(@below(scouts_per_side)) }
}

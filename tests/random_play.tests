// Plays random games on the library and the model side by side.

import fog { Cell, Ground, Problem, ScoutId, Tile, World }
import random { Rng }
import ./games { cell_of, goal_of, raw }
import ./model { Model, side_count }

pub type Command =
  | add(ScoutId, Cell, u8)
  | remove(ScoutId)
  | order(ScoutId, Cell)
  | send(ScoutId, ScoutId)
  | ally(u8, u8, Bool)

pub data Game { world: World, model: Model, positions: Map<ScoutId, Cell> = Map() }

pub fn Game.new(width: u16, height: u16, tiles: [Tile]) -> Game {
  land =
    Map.of_pairs(List.filled_by(tiles.size, i => (Cell { x: i % width, y: i / width }, tiles[i])))
  Game { world: World.new(width, height, tiles.map(raw), side_count), model: Model { land } }
}

// Leaves out a command that the library would refuse, apart from `send`.
pub fn Game.apply(edit self, command: Command) {
  match command {
    :add(id, cell, range) => if not @positions.has(id) and @model.land[cell].ground != :water {
      @world.add_scout(id, cell, range)
      @model.ranges[id] = range
      @positions[id] = cell
    }
    :remove(id) => if @is_alive(id) {
      @world.remove_scout(id)
      @model.removed_at[id] = @model.now
    }
    :order(id, goal) => if @is_alive(id) { @world.order(id, goal) }
    :send(id, target) => @send(id, target)
    :ally(a, b, are_allied) => {
      @world.set_alliance(a, b, are_allied)
      for pair in [(Int(a), Int(b)), (Int(b), Int(a))] {
        if are_allied { @model.alliances.add(pair) } else { @model.alliances.swap_remove(pair) }
      }
    }
  }
}

// Checks that the call leaves the game just as an order to the model's cell would, or unchanged.
fn Game.send(edit self, id: ScoutId, target: ScoutId) {
  var expected = copy @world
  if @is_alive(id) and @model.goal_for(id.side, target, @positions) is some(goal) {
    expected.order(id, goal)
    @world.order_to_scout(id, target)
  } else {
    expect @world.order_to_scout(id, target) fails :no_such_scout
  }

  expect @world == expected
}

pub fn Game.is_alive(self, id: ScoutId) -> Bool {
  @positions.has(id) and not @model.removed_at.has(id)
}

// The model doesn't plan routes, so it's told where the library has moved the scouts.
pub fn Game.tick(edit self) {
  @world.tick()
  for id, edit cell in @positions {
    if not @model.removed_at.has(id) { cell = cell_of(@world, id) }
  }

  @model.tick(@positions)
}

pub fn random_tile(edit rng: Rng) -> Tile {
  ground: Ground = match rng.below(12) {
    0 => :water
    1 | 2 => :forest
    else => :grass
  }

  Tile { height: u8(if rng.below(4) == 0 { rng.below(7) } else { rng.below(2) }), ground }
}

pub fn random_command(
  edit rng: Rng,
  cells: [Cell],
  has_falls: Bool = false,
  has_sends: Bool = false,
) -> Command {
  side = u8(rng.below(side_count))
  id = ScoutId { side, number: u32(rng.below(2)) }
  if has_falls and rng.below(10) == 0 { return :remove(id) }
  if has_sends and rng.below(3) == 0 {
    return :send(id, ScoutId { side: u32(rng.below(side_count)), number: u32(rng.below(2)) })
  }

  cell = cells[rng.below(cells.size)]
  match rng.below(12) {
    0..=4 => :add(id, cell, u8(rng.below(5)))
    5..=9 => :order(id, cell)
    else => :ally(side, u8((side + 1 + rng.below(side_count - 1)) % side_count), rng.below(5) < 2)
  }
}

// Returns where side 0's living scouts are, and where they're going.
pub fn own_scouts(game: Game) -> Map<ScoutId, (Cell, Cell?)> {
  Map.of_pairs(
    game.positions
      .filter((id, _) => id.side == 0 and game.is_alive(id))
      .map((id, cell) => (id, (cell, goal_of(game.world, id))))
  )
}

// Returns where side 0 thinks that each scout could be.
pub fn all_regions(world: World) -> List<List<Cell>?> {
  List.filled_by(side_count * 2, i => region(world, ScoutId {
    side: u8(i / 2),
    number: u32(i % 2),
  }))
}

fn region(world: World, id: ScoutId) -> List<Cell>? {
  world.possible_cells(0, id) catch :never_seen { return none }
}

pub type Sending = accepted(Cell?) | refused(Problem)

// Returns what side 0 would be told if it sent each of its scouts to each scout in turn.
pub fn all_sendings(world: World) -> List<Sending> {
  ids = List.filled_by(side_count * 2, i => ScoutId { side: u32(i / 2), number: u32(i % 2) })
  var trial = copy world, sendings = List<Sending>()
  for id in ids.filter(own => own.side == 0) {
    for target in ids { sendings.push(sending(edit trial, id, target)) }
  }

  sendings
}

fn sending(edit world: World, id: ScoutId, target: ScoutId) -> Sending {
  world.order_to_scout(id, target) catch problem { return :refused(problem) }
  :accepted(goal_of(world, id))
}

// A game that's played on the library and the model side by side.

import fog { Cell, ScoutId, Tile, World }
import ./games { cell_of, goal_of, raw }
import ./model { Model, side_count }
import ./walking_model { Errand, allowed_walks, walked_by }

pub type Command =
  | add(ScoutId, Cell, u8)
  | remove(ScoutId)
  | order(ScoutId, Cell)
  | send(ScoutId, ScoutId)
  | ally(u8, u8, Bool)

pub data Game { world: World, model: Model, positions: Map<ScoutId, Cell> = Map() }

pub fn Game.new(width: u16, height: u16, tiles: [Tile]) -> Game {
  land =
    Map.of_pairs(List.filled_by(tiles.size, i => (Cell { x: i % width, y: i / width }, tiles[i])))
  Game { world: World.new(width, height, tiles.map(raw), side_count), model: Model { land } }
}

// Leaves out a command that the library would refuse, apart from `send`.
pub fn Game.apply(edit self, command: Command) {
  match command {
    :add(id, cell, range) => if not @positions.has(id) and @model.land[cell].ground != :water {
      @world.add_scout(id, cell, range)
      @model.ranges[id] = range
      @positions[id] = cell
    }
    :remove(id) => if @is_alive(id) {
      @world.remove_scout(id)
      @model.removed_at[id] = @model.now
    }
    :order(id, goal) => if @is_alive(id) { @world.order(id, goal) }
    :send(id, target) => @send(id, target)
    :ally(a, b, are_allied) => {
      @world.set_alliance(a, b, are_allied)
      for pair in [(Int(a), Int(b)), (Int(b), Int(a))] {
        if are_allied { @model.alliances.add(pair) } else { @model.alliances.swap_remove(pair) }
      }
    }
  }
}

// Checks that the call leaves the game just as an order to the model's cell would, or unchanged.
fn Game.send(edit self, id: ScoutId, target: ScoutId) {
  var expected = copy @world
  if @is_alive(id) and @model.goal_for(id.side, target, @positions) is some(goal) {
    expected.order(id, goal)
    @world.order_to_scout(id, target)
  } else {
    expect @world.order_to_scout(id, target) fails :no_such_scout
  }

  expect @world == expected
}

pub fn Game.is_alive(self, id: ScoutId) -> Bool {
  @positions.has(id) and not @model.removed_at.has(id)
}

// Returns where each living scout is, and where it's going.
pub fn Game.errands(self) -> Map<ScoutId, Errand> {
  living = @positions.filter((id, _) => @is_alive(id))
  Map.of_pairs(living.map((id, cell) => (id, Errand { cell, goal: goal_of(@world, id) })))
}

pub fn Game.dry_cells(self) -> List<Cell> {
  @model.land.filter((_, tile) => tile.ground != :water).keys()
}

// The model doesn't plan routes, so it's told where the library has moved the scouts.
pub fn Game.tick(edit self) {
  @world.tick()
  for id, edit cell in @positions {
    if not @model.removed_at.has(id) { cell = cell_of(@world, id) }
  }

  @model.tick(@positions)
}

// Plays a tick, and checks that each scout walks as the model allows.
pub fn Game.tick_and_check_walks(edit self) {
  before = @errands()
  @tick()
  maps = List.filled_by(side_count, side => walked_by(@model, side))
  for id, after in @errands() {
    expect allowed_walks(@model, maps[id.side], before[id], @model.ranges[id]).has(after)
  }
}

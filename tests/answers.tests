// What side 0 is told, for the tests that compare twin games.

import fog { Cell, Problem, ScoutId, World }
import ./dice { scouts_per_side }
import ./games { goal_of }
import ./model { side_count }
import ./modeled_game { Game }
import ./walking_model { Errand }

// Checks that side 0 gets the same answer to every question in two games. If the library gains an
// answer, add it here.
pub fn check_same_answers(a: Game, b: Game) {
  expect a.world.view(0) == b.world.view(0)
  expect a.world.map(0) == b.world.map(0)
  expect all_regions(a.world) == all_regions(b.world)
  expect all_sendings(a.world) == all_sendings(b.world)
  expect own_scouts(a) == own_scouts(b)
}

// Returns where side 0's living scouts are, and where they're going.
pub fn own_scouts(game: Game) -> Map<ScoutId, Errand> {
  game.errands().filter((id, _) => id.side == 0)
}

// Returns where side 0 thinks that each scout could be.
fn all_regions(world: World) -> List<List<Cell>?> { all_ids().map(id => region(world, id)) }

fn region(world: World, id: ScoutId) -> List<Cell>? {
  world.possible_cells(0, id) catch :never_seen { return none }
}

type Sending = accepted(Cell?) | refused(Problem)

// Returns what side 0 would be told if it sent each of its scouts to each scout in turn.
fn all_sendings(world: World) -> List<Sending> {
  ids = all_ids()
  var trial = copy world, sendings = List<Sending>()
  for id in ids.filter(own => own.side == 0) {
    for target in ids { sendings.push(sending(edit trial, id, target)) }
  }

  sendings
}

fn sending(edit world: World, id: ScoutId, target: ScoutId) -> Sending {
  world.order_to_scout(id, target) catch problem { return :refused(problem) }
  :accepted(goal_of(world, id))
}

fn all_ids() -> List<ScoutId> {
  List.filled_by(side_count * scouts_per_side, i => ScoutId {
    side: u32(i / scouts_per_side),
    number: u32(i % scouts_per_side),
  })
}

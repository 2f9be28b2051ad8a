// Lemmas about a tick.

part of sides

// A scout that has moved is a move away from where it was allowed to be.
pub proof fn moves_fit(
  sides: Sides,
  terrain: Terrain,
  before: Map<ScoutId, Scout>,
  scouts: Map<ScoutId, Scout>,
) {
  require sides.fit(terrain, before), are_placed(before, terrain, sides.known.size)
  require every id, was in before {
    scouts.get(id) is some(scout) and is_move(terrain, was.cell, scout.cell)
  }

  claim sides.fit_before_moves(terrain, scouts)

  prove every side in 0..sides.known.size {
    sides.known[side].fits_before_moves(terrain, scouts)
      and sides.firsthand[side].fits_before_moves(terrain, scouts)
  } by {
    move_fits(sides.known[side], terrain, before, scouts)
    move_fits(sides.firsthand[side], terrain, before, scouts)
  }
}

proof fn move_fits(
  memory: Memory,
  terrain: Terrain,
  before: Map<ScoutId, Scout>,
  scouts: Map<ScoutId, Scout>,
) {
  require memory.fits(terrain, before)
  require every id, was in before {
    is_land(terrain, was.cell)
      and scouts.get(id) is some(scout)
      and is_move(terrain, was.cell, scout.cell)
  }

  claim memory.fits_before_moves(terrain, scouts)
}

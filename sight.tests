import random { Rng }
import ./map/drawn { cell, draw, drawn_terrain }
import ./map/grid { Direction, Grid, neighbor }
import ./map/terrain { Ground }

fn sight_from(terrain: Terrain, from: Cell, range: u8) -> Sight {
  var sight = Sight.blind(terrain.extent)
  sight.look_around(terrain, from, range)
  sight
}

// `o` is watched, `t` shows only its ground, and `#` is hidden.
fn seen(picture: Str, from: Cell = cell(0, 0), range: u8 = 20) -> Text {
  require drawn_terrain(picture).extent.has(from)

  terrain = drawn_terrain(picture)
  sight = sight_from(terrain, from, range)
  draw(terrain.extent, c => if sight.watched.has(c) {
    "o"
  } else if sight.ground.has(c) {
    "t"
  } else {
    "#"
  })
}

expect seen("...", range: 0) == "o##"
expect seen(".~~~.") == "ooooo"

test "a hill hides what's behind it, unless that's high enough" {
  expect seen("..3...") == "ooo###"
  expect seen("..3.19") == "ooo##o"
}

test "a scout sees over a rise that's no higher than its eyes" { expect seen("..2...") == "oooooo" }

test "the brow of a hill hides its foot" {
  expect seen("999.......") == "ooo######o"
  expect seen("999.......", from: cell(2, 0)) == "oooooooooo"
}

test "trees hide what's behind them, except from high ground" {
  expect seen("..TT..") == "oot###"
  expect seen("9.TT......") == "oott##oooo"
}

test "a scout sees into a forest only from the next cell" {
  expect seen(".TT") == "oo#"
  expect seen("TTTT...", from: cell(3, 0)) == "##ooooo"
}

test "a wall can't be seen through, even at a glancing angle" {
  expect seen("..........\n9999999999\n..........").lines()[2] == "##########"
}

test "cover hides a cell only if it hides all of it" {
  picture = seen("......\n..T...\n......\n......")
  expect picture == "oooooo\nootooo\nooo###\noooo##"
}

test "on flat ground a scout sees a whole circle" {
  range = each(u8(1), 2, 3, 7, 20, 255)
  side = u16(range) * 2 + 3
  terrain =
    Grid<Tile>.filled(Extent { width: side, height: side }, Tile { height: 0, ground: :grass })
  middle = Int(range) + 1
  watched = sight_from(terrain, cell(middle, middle), range).watched
  for y in 0..Int(side) {
    for x in 0..Int(side) {
      distance = F64((x - middle).pow(2) + (y - middle).pow(2)).sqrt()
      expect watched.has(cell(x, y)) == (distance < F64(range) + 0.5)
    }
  }
}

type Coordinate = Int where 0 <= it < 9
type Height = u8 where it < 12
type Range = u8 where it < 10
type Feature = (Coordinate, Coordinate, Height, Ground)

const extent = Extent { width: 9, height: 9 }

fn terrain_with(features: [Feature]) -> Terrain {
  var terrain = Grid<Tile>.filled(extent, Tile { height: 0, ground: :grass })
  for (x, y, height, ground) in features { terrain.set(cell(x, y), Tile { height, ground }) }
  terrain
}

test "no direction is favored" (
  features: List<Feature>,
  x: Coordinate,
  y: Coordinate,
  range: Range,
) {
  sight = sight_from(terrain_with(features), cell(x, y), range)
  flipped = sight_from(terrain_with(features.map(f => (f.1, f.0, f.2, f.3))), cell(y, x), range)
  mirrored =
    sight_from(terrain_with(features.map(f => (8 - f.0, f.1, f.2, f.3))), cell(8 - x, y), range)
  picture = draw(extent, c => "{sight.ground.has(c)}")
  expect draw(extent, c => "{flipped.ground.has(cell(c.y, c.x))}") == picture
  expect draw(extent, c => "{mirrored.ground.has(cell(8 - c.x, c.y))}") == picture
}

test "ground that stays hidden casts no shadow" (
  features: List<Feature>,
  changes: List<Feature>,
  x: Coordinate,
  y: Coordinate,
) {
  var terrain = terrain_with(features)
  before = sight_from(terrain, cell(x, y), 8)
  for (changed_x, changed_y, height, ground) in changes {
    changed = cell(changed_x, changed_y)
    var other = copy terrain
    other.set(changed, Tile { height, ground })
    after = sight_from(other, cell(x, y), 8)
    if before.ground.has(changed) or after.ground.has(changed) { continue }
    expect after == before
    terrain = other
  }
}

const field = Extent { width: 21, height: 21 }

fn random_cell(edit rng: Rng) -> Cell { cell(rng.below(field.width), rng.below(field.height)) }

fn random_obstacle(edit rng: Rng) -> Tile {
  Tile { height: u8(rng.below(12)), ground: if rng.below(3) == 0 { :forest } else { :grass } }
}

// Returns ground that's flat or uneven, with scattered obstacles. A barrier crosses it at some
// slant, and another makes a ring. Each is one cell thick, so many of its cells meet only at
// corners.
fn random_field(edit rng: Rng) -> Terrain {
  (roughness, obstacles_in_100) = (rng.below(4), rng.below(20))
  (line, slant, offset) = (random_obstacle(edit rng), rng.below(41) - 20, rng.below(field.height))
  (ring, middle, radius) = (random_obstacle(edit rng), random_cell(edit rng), 2 + rng.below(8))
  is_upright = rng.below(2) == 0
  var terrain = Grid<Tile>.filled(field, Tile { height: 0, ground: :grass })
  for at in cells_of(field) {
    (along, across) = if is_upright { (at.y, at.x) } else { (at.x, at.y) }
    tile = if across == offset + (slant * along).floor_div(20) {
      line
    } else if is_in_circle(at, middle, radius)
        and Direction.all.any(way => not is_in_circle(neighbor(at, way), middle, radius)) {
      ring
    } else if rng.below(100) < obstacles_in_100 {
      random_obstacle(edit rng)
    } else {
      Tile { height: u8(rng.below(roughness + 1)), ground: :grass }
    }

    terrain.set(at, tile)
  }

  terrain
}

fn cells_of(size: Extent) -> List<Cell> {
  List.filled_by(size.area(), i => cell(i % size.width, i / size.width))
}

fn is_in_circle(at: Cell, middle: Cell, radius: Int) -> Bool {
  F64((at.x - middle.x).pow(2) + (at.y - middle.y).pow(2)).sqrt() < F64(radius) + 0.5
}

// Returns the cells on a scout's side of every barrier that's taller than `level`. Like water, it
// spreads only across the edges of cells, so it can't pass between two that touch at a corner.
fn flooded(terrain: Terrain, from: Cell, level: Int) -> Set<Cell> {
  var cells = Set.of([from]), waiting: List<Cell> = [from]
  while waiting.pop() is some(here) {
    for way in Direction.all {
      next = neighbor(here, way)
      if not terrain.extent.has(next) or cells.has(next) { continue }
      tile = terrain.at(next)
      if Int(tile.height) + (if tile.ground == :forest { 6 } else { 0 }) > level { continue }
      cells.add(next)
      waiting.push(next)
    }
  }

  cells
}

test "nothing is seen beyond a barrier that's taller than both the scout and what's there" {
  set_time_limit(120s)
  var rng = random.new(u32(each(0..300)))
  (terrain, from) = (random_field(edit rng), random_cell(edit rng))
  eyes = Int(terrain.at(from).height) + 2
  var floods = Map<Int, Set<Cell>>()
  for at in sight_from(terrain, from, u8(2 + rng.below(28))).ground.cells() {
    if is_in_circle(at, from, 1) { continue }
    tile = terrain.at(at)
    level = max(eyes, Int(tile.height) + if tile.ground == :forest { 6 } else { 2 })
    expect floods.get_or_insert_by(level, () => flooded(terrain, from, level)).has(at)
  }
}

test "range only says how far a scout sees" {
  set_time_limit(120s)
  var rng = random.new(u32(each(0..100)))
  (terrain, from) = (random_field(edit rng), random_cell(edit rng))
  farthest = sight_from(terrain, from, 255)
  for range in 0..30 {
    sight = sight_from(terrain, from, u8(range))
    expect sight.watched.cells()
      == farthest.watched.cells().filter(c => is_in_circle(c, from, range))
    expect sight.ground.cells() == farthest.ground.cells().filter(c => is_in_circle(c, from, range))
  }
}

test "changing all the hidden ground at once changes nothing, so long as it stays hidden" {
  set_time_limit(120s)
  var rng = random.new(u32(each(0..300)))
  (terrain, from) = (random_field(edit rng), random_cell(edit rng))
  before = sight_from(terrain, from, 30)
  var other = copy terrain
  for at in cells_of(field) {
    if not before.ground.has(at) { other.set(at, random_obstacle(edit rng)) }
  }

  // Whatever has risen into sight is put back.
  loop {
    risen = sight_from(other, from, 30).ground.cells().filter(at => other.at(at) != terrain.at(at))
    if risen.is_empty() { break }
    for at in risen { other.set(at, terrain.at(at)) }
  }

  expect sight_from(other, from, 30) == before
}

test "sight along a row or a column depends on no other ground" {
  var rng = random.new(u32(each(0..100)))
  (terrain, from) = (random_field(edit rng), random_cell(edit rng))
  cross = cells_of(field).filter(at => at.x == from.x or at.y == from.y)
  var other = random_field(edit rng)
  for at in cross { other.set(at, terrain.at(at)) }
  (sight, other_sight) = (sight_from(terrain, from, 20), sight_from(other, from, 20))
  expect cross.filter(at => sight.ground.has(at)) == cross.filter(at => other_sight.ground.has(at))
}

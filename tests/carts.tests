// A cart is a scout with a sight range of 0, which can't explore.

import fog { Cell, RawTile, ScoutId, World }
import random
import ../map/drawn { cell }
import ./games { blue, cell_of, goal_of, red, run, world_of }

const cart = ScoutId { side: 0, number: 99 }

// Their sight maps a U on 7 by 5 cells, which is open to the north.
const lookouts_of_u = [(0, 1), (0, 4), (3, 4), (6, 4), (6, 1)]

fn field(width: Size, height: Size) -> World {
  world_of(List.filled(height, ".".repeat(width)).join("\n"))
}

fn add_lookouts(edit world: World, places: [(Int, Int)]) {
  for (x, y) in places {
    world.add_scout(ScoutId { side: 0, number: u32(10 * x + y) }, cell(x, y), 1)
  }
}

fn send_cart(edit world: World, from: Cell, goal: Cell, sight_range: u8 = 0) {
  world.add_scout(cart, from, sight_range)
  world.tick()
  world.order(cart, goal)
}

// Returns where the cart is after some more ticks, and where it's then going.
fn cart_after(edit world: World, ticks: Int) -> (Cell, Cell?) {
  run(edit world, ticks)
  (cell_of(world, cart), goal_of(world, cart))
}

fn ticks_to_arrive(edit world: World) -> Int? {
  goal = try goal_of(world, cart)
  for ticks in 1..=50 {
    if cart_after(edit world, 1) == (goal, none) { return ticks }
  }

  none
}

test "a cart takes a mapped way that's as short as an unexplored one" {
  var world = field(5, 5)
  add_lookouts(edit world, [(0, 1), (0, 4), (3, 4)])
  send_cart(edit world, cell(0, 0), cell(4, 4))
  expect ticks_to_arrive(edit world) == 8
}

test "a cart takes a mapped way even where unexplored ground might be shorter" {
  var world = field(7, 5)
  add_lookouts(edit world, lookouts_of_u)
  send_cart(edit world, cell(1, 0), cell(5, 0))
  expect cart_after(edit world, 3).0 == cell(1, 3)
  expect cart_after(edit world, 4).0 == cell(5, 3)
  expect ticks_to_arrive(edit world) == 3
}

test "a scout that can see goes straight across unexplored ground" {
  var world = field(7, 5)
  add_lookouts(edit world, lookouts_of_u)
  send_cart(edit world, cell(1, 0), cell(5, 0), sight_range: 1)
  expect ticks_to_arrive(edit world) == 4
}

test "a cart uses an ally's map, and not a rival's" {
  are_allied = each(false, true)
  var world = field(7, 5)
  add_lookouts(edit world, lookouts_of_u)
  world.add_scout(blue, cell(3, 4), 10)
  send_cart(edit world, cell(1, 0), cell(5, 0))
  world.set_alliance(0, 1, are_allied)
  expect ticks_to_arrive(edit world) == if are_allied { 4 } else { 10 }
}

test "a cart takes a short cut that's mapped after it has set out" {
  var world = field(7, 5)
  add_lookouts(edit world, lookouts_of_u)
  world.add_scout(blue, cell(3, 4), 10)
  send_cart(edit world, cell(1, 0), cell(5, 0))
  expect cart_after(edit world, 1).0 == cell(1, 1)
  world.set_alliance(0, 1, true)
  expect ticks_to_arrive(edit world) == 5
}

test "a cart waits with its goal until a way is mapped" {
  var world = field(7, 5)
  add_lookouts(edit world, [(0, 1), (0, 4), (6, 4), (6, 1)])
  send_cart(edit world, cell(1, 0), cell(5, 0))
  expect cart_after(edit world, 5) == (cell(1, 0), cell(5, 0))
  add_lookouts(edit world, [(3, 4)])
  expect cart_after(edit world, 1) == (cell(1, 0), cell(5, 0))
  expect ticks_to_arrive(edit world) == 10
}

test "with no mapped way, a cart goes as far as it can, and gives up once there's no way at all" {
  var world = world_of("...~.")
  add_lookouts(edit world, [(1, 0)])
  send_cart(edit world, cell(0, 0), cell(4, 0))
  expect cart_after(edit world, 2) == (cell(2, 0), cell(4, 0))
  expect cart_after(edit world, 3) == (cell(2, 0), cell(4, 0))
  add_lookouts(edit world, [(4, 0)])
  expect cart_after(edit world, 2) == (cell(2, 0), none)
}

fn hills(width: u16) -> List<RawTile> {
  List.filled_by(width * width, i => {
    (x, y) = (F64(i % width), F64(i / width))
    height = (
      12.0 + 9.0 * (x / 11.0).sin() * (y / 13.0).cos() + 3.0 * ((x + y) / 4.0).sin()
    ).to_int_clamped(0, 255)
    is_forest = (x / 5.0 + 1.0).sin() * (y / 7.0).sin() > 0.6
    RawTile { height: u8(height), ground: if height < 5 { 2 } else if is_forest { 1 } else { 0 } }
  })
}

test "a cart that follows a scout over hills takes no longer than the scout did" {
  set_time_limit(120s)
  tiles = hills(64)
  dry = List
    .filled_by(tiles.size, i => cell(i % 64, i / 64))
    .filter(at => tiles[at.y * 64 + at.x].ground != 2)
  var rng = random.new(1)
  for _ in 0..300 {
    (from, goal) = (dry[rng.below(dry.size)], dry[rng.below(dry.size)])
    var world = World.new(64, 64, tiles, 1), ticks = 0
    world.add_scout(red, from, 6)
    world.tick()
    world.order(red, goal)
    while goal_of(world, red) is not none {
      world.tick()
      ticks += 1
    }

    send_cart(edit world, from, goal)
    expect cart_after(edit world, ticks) == (goal, none)
  }
}

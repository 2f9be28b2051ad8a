// Checks that steering with a held key, which gives a new order in every tick, costs little more than
// one long order, and that no order to a nearby cell costs in proportion to the map.
#include <stdio.h>
#include <stdlib.h>
#include "support.h"

enum { WIDTH = 1024, SCOUTS = 256, TICKS = 100, MOST_TIMES_AS_LONG = 3 };

// Each scout is ordered `ahead` cells to the east, once in `period` ticks. Returns the milliseconds of
// an average tick, with its orders.
static double time_march(int ahead, int period) {
  static fog_RawTile grass[WIDTH * WIDTH];
  fog_World world = new_world(WIDTH, WIDTH, grass, 1);
  for (uint32_t i = 0; i < SCOUTS; i++) add_scout(&world, red_scout(i), (fog_Cell){0, 4 * i}, 3);
  fog_World_tick(&world);

  double start = milliseconds();
  for (int tick = 0; tick < TICKS; tick++) {
    for (uint32_t i = 0; i < SCOUTS && tick % period == 0; i++) order(&world, red_scout(i), (fog_Cell){tick + ahead, 4 * i});
    fog_World_tick(&world);
  }
  double time = (milliseconds() - start) / TICKS;

  fog_View view = fog_World_view(&world, 0).ok;
  require(view.visible.size == SCOUTS, "every scout is visible");
  for (int i = 0; i < SCOUTS; i++) {
    require(view.visible.data[i].cell.x == TICKS && view.visible.data[i].cell.y == 4 * i, "a scout steps east in each tick");
  }
  fog_drop_View(&view);
  fog_drop_World(&world);
  return time;
}

static void check_held_key(void) {
  double once = QUICKEST_OF(3, time_march(TICKS, TICKS));
  double one = QUICKEST_OF(3, time_march(1, 1));
  double five = QUICKEST_OF(3, time_march(5, 1));
  printf("A tick took %.2f ms under one order, %.2f ms steered by one cell, and %.2f ms by five.\n", once, one, five);
  require(one <= MOST_TIMES_AS_LONG * once && five <= MOST_TIMES_AS_LONG * once, "steering is cheap");
}

static size_t bytes_for_tick(fog_World *world) {
  size_t before = test_heap.bytes_allocated;
  fog_World_tick(world);
  return test_heap.bytes_allocated - before;
}

// Scouts of any short range are sent up to five cells each way, among ponds and crags, and may find
// that there's no way. Memory is counted, since one order is too quick to time. A bit for each cell of
// the map would be too much.
static void check_nearby_orders(void) {
  static fog_RawTile tiles[WIDTH * WIDTH];
  for (int i = 0; i < WIDTH * WIDTH; i++) {
    tiles[i] = (fog_RawTile){.height = rand() % 16 ? 0 : 9, .ground = rand() % 16 ? fog_Ground_grass : fog_Ground_water};
  }
  fog_World world = new_world(WIDTH, WIDTH, tiles, 1);

  int orders = 0;
  for (uint32_t i = 0; i < 500; i++) {
    fog_ScoutId id = {.number = 2 * i}, lookout = {.number = 2 * i + 1};
    fog_Cell from = {rand() % WIDTH, rand() % WIDTH}, goal = {from.x + rand() % 11 - 5, from.y + rand() % 11 - 5};
    if (fog_World_add_scout(&world, &id, &from, rand() % 4).kind != fog_NothingOrProblem_ok) continue;
    fog_World_add_scout(&world, &lookout, &from, rand() % 9);
    fog_World_tick(&world);
    size_t idle = bytes_for_tick(&world);
    orders += fog_World_order(&world, &id, &goal).kind == fog_NothingOrProblem_ok;
    require(bytes_for_tick(&world) < idle + WIDTH * WIDTH / 16, "an order to a nearby cell takes little memory");
    fog_World_remove_scout(&world, &id);
    fog_World_remove_scout(&world, &lookout);
  }
  require(orders > 400, "most orders are accepted");
  fog_drop_World(&world);
}

int main(void) {
  use_test_heap();
  check_nearby_orders();
  check_held_key();
}

// Checks that steering with a held key, which gives a new order in every tick, costs little more than
// one long order, and that no order to a nearby cell costs in proportion to the map.
#include <stdio.h>
#include <stdlib.h>
#include <time.h>
#include "fog.h"

enum { WIDTH = 1024, SCOUTS = 256, TICKS = 100, MOST_TIMES_AS_LONG = 3 };

static void require(bool is_true, const char *what) {
  if (is_true) return;
  fprintf(stderr, "FAILED: %s\n", what);
  exit(1);
}

// Each scout is ordered `ahead` cells to the east, once in `period` ticks. Returns the processor time
// of the ticks.
static clock_t time_march(int ahead, int period) {
  static fog_RawTile grass[WIDTH * WIDTH];
  fog_World world = fog_World_new(WIDTH, WIDTH, (fog_RawTileSlice){grass, WIDTH * WIDTH}, 1).ok;
  for (uint32_t i = 0; i < SCOUTS; i++) fog_World_add_scout(&world, &(fog_ScoutId){.number = i}, &(fog_Cell){0, 4 * i}, 3);
  fog_World_tick(&world);

  clock_t start = clock();
  for (int tick = 0; tick < TICKS; tick++) {
    for (uint32_t i = 0; i < SCOUTS && tick % period == 0; i++) {
      fog_World_order(&world, &(fog_ScoutId){.number = i}, &(fog_Cell){tick + ahead, 4 * i});
    }
    fog_World_tick(&world);
  }
  clock_t time = clock() - start;

  fog_View view = fog_World_view(&world, 0).ok;
  require(view.visible.size == SCOUTS, "every scout is visible");
  for (int i = 0; i < SCOUTS; i++) {
    require(view.visible.data[i].cell.x == TICKS && view.visible.data[i].cell.y == 4 * i, "a scout steps east in each tick");
  }
  fog_drop_View(&view);
  fog_drop_World(&world);
  return time;
}

// Returns the least of three tries.
static double milliseconds_of_tick(int ahead, int period) {
  clock_t least = 0;
  for (int try = 0; try < 3; try++) {
    clock_t time = time_march(ahead, period);
    if (try == 0 || time < least) least = time;
  }
  return 1e3 * least / CLOCKS_PER_SEC / TICKS;
}

static void check_held_key(void) {
  double once = milliseconds_of_tick(TICKS, TICKS), one = milliseconds_of_tick(1, 1), five = milliseconds_of_tick(5, 1);
  printf("A tick took %.2f ms under one order, %.2f ms steered by one cell, and %.2f ms by five.\n", once, one, five);
  require(one <= MOST_TIMES_AS_LONG * once && five <= MOST_TIMES_AS_LONG * once, "steering is cheap");
}

static size_t bytes_allocated;

static void *allocate(size_t size) { return bytes_allocated += size, malloc(size); }
static void *allocate_zeros(size_t size) { return bytes_allocated += size, calloc(1, size); }
static void *resize(void *block, size_t size) { return bytes_allocated += size, realloc(block, size); }

static size_t bytes_for_tick(fog_World *world) {
  bytes_allocated = 0;
  fog_World_tick(world);
  return bytes_allocated;
}

// Scouts of any short range are sent up to five cells each way, among ponds and crags, and may find
// that there's no way. Memory is counted, since one order is too quick to time. A bit for each cell of
// the map would be too much.
static void check_nearby_orders(void) {
  static fog_RawTile tiles[WIDTH * WIDTH];
  for (int i = 0; i < WIDTH * WIDTH; i++) {
    tiles[i] = (fog_RawTile){.height = rand() % 16 ? 0 : 9, .ground = rand() % 16 ? fog_Ground_grass : fog_Ground_water};
  }
  fog_World world = fog_World_new(WIDTH, WIDTH, (fog_RawTileSlice){tiles, WIDTH * WIDTH}, 1).ok;

  int orders = 0;
  for (uint32_t i = 0; i < 500; i++) {
    fog_ScoutId id = {.number = 2 * i}, lookout = {.number = 2 * i + 1};
    fog_Cell from = {rand() % WIDTH, rand() % WIDTH}, goal = {from.x + rand() % 11 - 5, from.y + rand() % 11 - 5};
    if (fog_World_add_scout(&world, &id, &from, rand() % 4).kind != fog_NothingOrProblem_ok) continue;
    fog_World_add_scout(&world, &lookout, &from, rand() % 9);
    fog_World_tick(&world);
    size_t idle = bytes_for_tick(&world);
    orders += fog_World_order(&world, &id, &goal).kind == fog_NothingOrProblem_ok;
    require(bytes_for_tick(&world) < idle + WIDTH * WIDTH / 16, "an order to a nearby cell takes little memory");
    fog_World_remove_scout(&world, &id);
    fog_World_remove_scout(&world, &lookout);
  }
  require(orders > 400, "most orders are accepted");
  fog_drop_World(&world);
}

int main(void) {
  static const fog_Allocator allocator = {allocate, allocate_zeros, resize, free};
  fog_use_allocator(&allocator);
  check_nearby_orders();
  check_held_key();
}

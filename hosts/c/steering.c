// Checks that steering with a held key, which gives a new order in every tick, costs little more than
// one long order.
#include <stdio.h>
#include <stdlib.h>
#include <time.h>
#include "fog.h"

enum { WIDTH = 1024, SCOUTS = 256, TICKS = 100, MOST_TIMES_AS_LONG = 3 };

static void require(bool is_true, const char *what) {
  if (is_true) return;
  fprintf(stderr, "FAILED: %s\n", what);
  exit(1);
}

// Each scout is ordered `ahead` cells to the east, once in `period` ticks. Returns the processor time
// of the ticks.
static clock_t time_march(int ahead, int period) {
  static fog_RawTile grass[WIDTH * WIDTH];
  fog_World world = fog_World_new(WIDTH, WIDTH, (fog_RawTileSlice){grass, WIDTH * WIDTH}, 1).ok;
  for (uint32_t i = 0; i < SCOUTS; i++) fog_World_add_scout(&world, &(fog_ScoutId){.number = i}, &(fog_Cell){0, 4 * i}, 3);
  fog_World_tick(&world);

  clock_t start = clock();
  for (int tick = 0; tick < TICKS; tick++) {
    for (uint32_t i = 0; i < SCOUTS && tick % period == 0; i++) {
      fog_World_order(&world, &(fog_ScoutId){.number = i}, &(fog_Cell){tick + ahead, 4 * i});
    }
    fog_World_tick(&world);
  }
  clock_t time = clock() - start;

  fog_View view = fog_World_view(&world, 0).ok;
  require(view.visible.size == SCOUTS, "every scout is visible");
  for (int i = 0; i < SCOUTS; i++) {
    require(view.visible.data[i].cell.x == TICKS && view.visible.data[i].cell.y == 4 * i, "a scout steps east in each tick");
  }
  fog_drop_View(&view);
  fog_drop_World(&world);
  return time;
}

// Returns the least of three tries.
static double milliseconds_of_tick(int ahead, int period) {
  clock_t least = 0;
  for (int try = 0; try < 3; try++) {
    clock_t time = time_march(ahead, period);
    if (try == 0 || time < least) least = time;
  }
  return 1e3 * least / CLOCKS_PER_SEC / TICKS;
}

static void check_held_key(void) {
  double once = milliseconds_of_tick(TICKS, TICKS), one = milliseconds_of_tick(1, 1), five = milliseconds_of_tick(5, 1);
  printf("A tick took %.2f ms under one order, %.2f ms steered by one cell, and %.2f ms by five.\n", once, one, five);
  require(one <= MOST_TIMES_AS_LONG * once && five <= MOST_TIMES_AS_LONG * once, "steering is cheap");
}

int main(void) { check_held_key(); }

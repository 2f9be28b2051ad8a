// Checks that an order to a place that's cut off doesn't hold up the game, however large the map.
// It's timed against an order to take one step, so that the machine's speed doesn't matter.
#include <stdio.h>
#include <stdlib.h>
#include <string.h>
#include "support.h"

// A search of the whole map takes well over 100 times as long as a step.
enum { WIDTH = 1024, SCOUTS = 32, MOST_TIMES_AS_LONG = 20 };

static fog_RawTile tiles[WIDTH][WIDTH];

// Orders the scouts to a cell, and times the one tick in which they have to be done.
static double time_order(fog_World *world, fog_Cell goal) {
  for (uint32_t i = 0; i < SCOUTS; i++) order(world, red_scout(i), goal);
  double time = time_tick(world);
  require(!fog_World_goal(world, &(fog_ScoutId){.number = 0}).ok.is_some, "a scout arrives or gives up");
  return time;
}

static void check_order(fog_World *world, fog_Cell from, fog_Cell goal, const char *place) {
  for (uint32_t i = 0; i < SCOUTS; i++) add_scout(world, red_scout(i), from, 1);
  fog_World_tick(world);

  fog_Cell there_and_back[] = {{from.x + 1, from.y}, from};
  int steps = 0;
  double step = QUICKEST_OF(3, time_order(world, there_and_back[steps++ % 2]));
  double cut_off = QUICKEST_OF(3, time_order(world, goal));
  require(cut_off <= MOST_TIMES_AS_LONG * step, "an order to %s is quick, but took %.0f times as long as a step", place, cut_off / step);
}

static void check_island(void) {
  memset(tiles, 0, sizeof tiles);
  for (int i = 0; i < 9; i++) tiles[19 + i / 3][19 + i % 3].ground = i == 4 ? fog_Ground_grass : fog_Ground_water;
  fog_World world = new_world(WIDTH, WIDTH, &tiles[0][0], 1);
  add_scout(&world, red_scout(SCOUTS), (fog_Cell){15, 15}, 10);
  check_order(&world, (fog_Cell){15, 15}, (fog_Cell){20, 20}, "an island");
  fog_drop_World(&world);
}

enum { LEVEL = 20, WINDOW = 12 };

static bool is_on_map(int64_t x, int64_t y) { return 0 <= x && x < WIDTH && 0 <= y && y < WIDTH; }

// Returns where a window begins: at either edge of the map, or well short of its middle.
static int random_start(void) { return rand() % 2 ? rand() % (WIDTH / 4) : rand() % 2 * (WIDTH - WINDOW); }

// Makes a place of any shape from pits, plateaus and lakes, and returns a cell in it.
static fog_Cell make_place(fog_Cell corner) {
  static const fog_RawTile kinds[] = {{.height = 0}, {.height = LEVEL + 3}, {.height = LEVEL, .ground = fog_Ground_water}};
  fog_Cell inside = corner;
  for (int patches = 1 + rand() % 5; patches > 0; patches--) {
    fog_RawTile kind = kinds[rand() % 3];
    int left = rand() % WINDOW, top = rand() % WINDOW;
    int columns = 1 + rand() % (WINDOW - left), rows = 1 + rand() % (WINDOW - top);
    for (int i = 0; i < columns * rows; i++) tiles[corner.y + top + i / columns][corner.x + left + i % columns] = kind;
    inside = (fog_Cell){corner.x + left + rand() % columns, corner.y + top + rand() % rows};
  }
  return inside;
}

static void check_random_place(void) {
  for (int i = 0; i < WIDTH * WIDTH; i++) tiles[i / WIDTH][i % WIDTH] = (fog_RawTile){.height = LEVEL};
  fog_Cell corner = {random_start(), random_start()}, goal = make_place(corner);
  fog_World world = new_world(WIDTH, WIDTH, &tiles[0][0], 1);

  // Lookouts map all of the place but the middle of a lake.
  uint32_t number = SCOUTS;
  for (int64_t y = corner.y - 1; y <= corner.y + WINDOW; y++) {
    for (int64_t x = corner.x - 1; x <= corner.x + WINDOW; x++) {
      if (is_on_map(x, y) && tiles[y][x].ground != fog_Ground_water) add_scout(&world, red_scout(number++), (fog_Cell){x, y}, 1);
    }
  }

  check_order(&world, (fog_Cell){WIDTH / 2, WIDTH / 2}, goal, "a random place");
  fog_drop_World(&world);
}

int main(void) {
  for (int i = 0; i < 40; i++) check_random_place();
  check_island();
  puts("Orders to places that are cut off are quick.");
}

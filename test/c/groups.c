// Checks that a group that's sent to one cell doesn't hold up the game. It's timed against a few of its
// scouts, so that the machine's speed doesn't matter.
//
// Usage: groups MAP_WIDTH
#include <stdio.h>
#include <stdlib.h>
#include "support.h"

// Scout 0 walks up the bank of an unexplored river, and so blocks the others' routes in every tick.
static double time_crossing(int width, uint32_t scouts) {
  size_t area = (size_t)width * width;
  int river = width / 8 * 7;
  fog_RawTile *tiles = calloc(area, sizeof *tiles);
  require(tiles, "there's memory for the map");
  for (size_t y = 1; y < (size_t)width; y++) tiles[y * width + river].ground = fog_Ground_water;
  fog_World world = new_world(width, width, tiles, 1);
  free(tiles);

  fog_Cell goal = {width - 1, river};
  for (uint32_t i = 0; i < scouts; i++) {
    add_scout(&world, red_scout(i), i == 0 ? (fog_Cell){river - 1, river} : (fog_Cell){0, i}, 16);
    order(&world, red_scout(i), goal);
  }

  double start = milliseconds();
  for (uint32_t i = 0; i < scouts; i++) {
    while (fog_World_goal(&world, &(fog_ScoutId){.number = i}).ok.is_some) fog_World_tick(&world);
  }
  double time = milliseconds() - start;

  fog_View view = fog_World_view(&world, 0).ok;
  require(view.visible.size == scouts, "every scout is visible");
  for (uint32_t i = 0; i < scouts; i++) {
    require(view.visible.data[i].cell.x == goal.x && view.visible.data[i].cell.y == goal.y, "a scout arrives");
  }
  fog_drop_View(&view);
  fog_drop_World(&world);
  return time;
}

// If each scout searches by itself, 32 take about 22 times as long as two. This allows a fifth of that,
// in the best of three tries.
static void check_crossing(int width) {
  bool is_quick = false;
  for (int try = 0; try < 3 && !is_quick; try++) {
    double pair = time_crossing(width, 2), group = time_crossing(width, 32);
    printf("Two scouts crossed a river in %.1f s, and 32 in %.1f s.\n", pair / 1e3, group / 1e3);
    is_quick = group <= 4.4 * pair;
  }
  require(is_quick, "a group crosses a river quickly");
}

// Lookouts this far apart, with this range, map all of a plain.
enum { WIDTH = 256, SPACING = 32, RANGE = 46 };

// If each scout searches by itself, they take about 100 times as long as two.
enum { GROUP = 200, MOST_TIMES_AS_LONG = 20 };

// Returns where a cell is once the map has been mirrored and turned in one of eight ways.
static fog_Cell turned(int turn, int x, int y) {
  if (turn & 1) x = WIDTH - 1 - x;
  if (turn & 2) y = WIDTH - 1 - y;
  return turn & 4 ? (fog_Cell){y, x} : (fog_Cell){x, y};
}

// Sends scouts to two goals in turn, and times the next tick.
static double time_orders(fog_World *world, uint32_t scouts, const fog_Cell goals[2]) {
  for (uint32_t i = 0; i < scouts; i++) order(world, red_scout(i), goals[i % 2]);
  return time_tick(world);
}

// Two groups, whose numbers alternate, are scattered on one side of a mapped river or cliff, and sent
// to the other. It runs in any direction, and has a gap at its far end or none.
static void check_random_barrier(int range) {
  static fog_RawTile tiles[WIDTH][WIDTH];
  int turn = rand() % 8, barrier = WIDTH / 2 + rand() % (WIDTH / 3), gap = rand() % 3;
  fog_RawTile kind = rand() % 2 ? (fog_RawTile){.ground = fog_Ground_water} : (fog_RawTile){.height = 9};
  for (int i = 0; i < WIDTH * WIDTH; i++) {
    fog_Cell cell = turned(turn, i % WIDTH, i / WIDTH);
    tiles[cell.y][cell.x] = i % WIDTH == barrier && i / WIDTH >= gap ? kind : (fog_RawTile){0};
  }
  fog_World world = new_world(WIDTH, WIDTH, &tiles[0][0], 1);

  uint32_t number = GROUP;
  for (int y = SPACING / 2; y < WIDTH; y += SPACING) {
    for (int x = 0; x < barrier; x += SPACING) add_scout(&world, red_scout(number++), turned(turn, x, y), RANGE);
    for (int x = WIDTH - 1; x > barrier; x -= SPACING) add_scout(&world, red_scout(number++), turned(turn, x, y), RANGE);
  }
  fog_World_tick(&world);
  while (number-- > GROUP) remove_scout(&world, red_scout(number));

  for (uint32_t i = 0; i < GROUP; i++) add_scout(&world, red_scout(i), turned(turn, rand() % barrier, WIDTH - 1 - rand() % 64), range);
  fog_Cell goals[2];
  for (int i = 0; i < 2; i++) goals[i] = turned(turn, WIDTH - 1 - rand() % 32, WIDTH - 1 - rand() % 64);
  double two = QUICKEST_OF(3, time_orders(&world, 2, goals));
  double all = QUICKEST_OF(3, time_orders(&world, GROUP, goals));
  fog_drop_World(&world);
  require(all <= MOST_TIMES_AS_LONG * two, "%d scouts with range %d are quick, but took %.0f times as long as two", GROUP, range, all / two);
}

int main(int argc, char **argv) {
  require(argc == 2, "usage: groups MAP_WIDTH");
  int width = atoi(argv[1]);
  require(512 <= width && width <= 65535, "the width is at least 512");
  for (int i = 0; i < 24; i++) check_random_barrier(i % 2);
  check_crossing(width);
}

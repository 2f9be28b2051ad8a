// Times what a cart, which is a scout with a range of 0, adds to each tick while it has a goal.
//
// Usage: carts MAP_WIDTH
#include <stdio.h>
#include <stdlib.h>
#include "support.h"

// Lookouts this far apart, with this range, map all of a plain.
enum { CARTS = 16, TICKS = 4, SPACING = 64, RANGE = 46 };

typedef enum { OPEN, RIVER, GAP } Obstacle;

static int width;

// The plain may be cut in half, by a river that leaves only the last row, or by unexplored ground.
static fog_World mapped_plain(Obstacle obstacle) {
  size_t area = (size_t)width * width;
  fog_RawTile *tiles = calloc(area, sizeof *tiles);
  require(tiles, "there's memory for the map");
  for (size_t y = 0; obstacle == RIVER && y + 1 < (size_t)width; y++) tiles[y * width + width / 2].ground = fog_Ground_water;
  fog_World world = new_world(width, width, tiles, 1);
  free(tiles);

  uint32_t number = CARTS;
  for (int x = SPACING / 2; x < width; x += SPACING) {
    if (obstacle == GAP && x == width / 2 + SPACING / 2) continue;
    for (int y = SPACING / 2; y < width; y += SPACING) add_scout(&world, red_scout(number++), (fog_Cell){x, y}, RANGE);
  }
  return world;
}

static void time_carts(Obstacle obstacle, const char *name) {
  fog_World world = mapped_plain(obstacle);
  for (int i = 0; i < CARTS; i++) add_scout(&world, red_scout(i), (fog_Cell){width / 2 - 100, i}, 0);
  double idle = QUICKEST_OF(TICKS, time_tick(&world));

  for (int i = 0; i < CARTS; i++) order(&world, red_scout(i), (fog_Cell){width / 2 + 100, i});
  double busy = QUICKEST_OF(TICKS, time_tick(&world));

  fog_View view = fog_World_view(&world, 0).ok;
  for (int i = 0; i < CARTS; i++) {
    fog_Cell cell = view.visible.data[i].cell;
    require(cell.x - (width / 2 - 100) + cell.y - i == TICKS, "a cart takes a step in each tick");
  }
  fog_drop_View(&view);
  fog_drop_World(&world);
  printf("%s, a cart adds %.2f ms to each tick.\n", name, (busy - idle) / CARTS);
}

int main(int argc, char **argv) {
  require(argc == 2, "usage: carts MAP_WIDTH");
  width = atoi(argv[1]);
  require(0 < width && width <= 65535 && width % (4 * SPACING) == 0, "the width is a multiple of 256");
  time_carts(OPEN, "On open ground");
  time_carts(RIVER, "Going around a long river");
  time_carts(GAP, "With no mapped way between two halves");
}

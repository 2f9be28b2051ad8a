// Times a large game on rolling hills, and checks that no region loses its rival.
//
// Usage: load MAP_WIDTH SIDES SCOUTS_PER_SIDE SIGHT_RANGE TICKS
#include <math.h>
#include <stdio.h>
#include <stdlib.h>
#include "support.h"

static int width, side_count, scout_count;

static fog_Cell random_cell(void) { return (fog_Cell){.x = rand() % width, .y = rand() % width}; }

static fog_World rolling_hills(void) {
  size_t area = (size_t)width * width;
  fog_RawTile *tiles = malloc(area * sizeof *tiles);
  require(tiles, "there's memory for the map");
  for (size_t i = 0; i < area; i++) {
    double x = i % width, y = i / width;
    double height = 12 + 9 * sin(x / 11) * cos(y / 13) + 3 * sin((x + y) / 4);
    bool is_forest = sin(x / 5 + 1) * sin(y / 7) > 0.6;
    tiles[i].height = height;
    tiles[i].ground = height < 5 ? fog_Ground_water : is_forest ? fog_Ground_forest : fog_Ground_grass;
  }

  fog_World world = new_world(width, width, tiles, side_count);
  free(tiles);
  return world;
}

static void place_scout(fog_World *world, fog_ScoutId id, int range) {
  for (int tries = 0; tries < 1000; tries++) {
    fog_Cell cell = random_cell();
    if (fog_World_add_scout(world, &id, &cell, range).kind == fog_NothingOrProblem_ok) return;
  }
  require(false, "a scout finds dry land");
}

static void keep_walking(fog_World *world, fog_ScoutId id) {
  if (!fog_World_goal(world, &id).ok.is_some) order(world, id, random_cell());
}

// Every side is allied with every other for one tick, so that each has a region for every rival.
// That's the most regions that these sizes can make.
static void ally_all(fog_World *world, bool are_allied) {
  for (int a = 0; a < side_count; a++) {
    for (int b = 0; b < a; b++) fog_World_set_alliance(world, a, b, are_allied);
  }
}

static void check_region(const fog_World *world, fog_Piece truth) {
  fog_CellListOrProblem region = fog_World_possible_cells(world, 0, &truth.scout);
  require(region.kind == fog_CellListOrProblem_ok, "side 0 has seen every scout");
  bool is_inside = false;
  for (size_t i = 0; i < region.ok.size; i++) {
    is_inside |= region.ok.data[i].x == truth.cell.x && region.ok.data[i].y == truth.cell.y;
  }
  require(is_inside, "a rival is inside its region");
  fog_drop_CellList(&region.ok);
}

int main(int argc, char **argv) {
  require(argc == 6, "usage: load MAP_WIDTH SIDES SCOUTS_PER_SIDE SIGHT_RANGE TICKS");
  width = atoi(argv[1]), side_count = atoi(argv[2]), scout_count = atoi(argv[3]);
  int range = atoi(argv[4]), ticks = atoi(argv[5]);
  require(0 < width && width <= 65535 && 1 < side_count && side_count <= 255, "the sizes are in range");
  require(scout_count > 0 && 0 <= range && range <= 255 && ticks > 2, "the counts are in range");

  fog_World world = rolling_hills();
  for (int i = 0; i < side_count * scout_count; i++) {
    place_scout(&world, (fog_ScoutId){.side = i % side_count, .number = i}, range);
  }

  double total = 0, slowest = 0;
  for (int tick = 1; tick <= ticks; tick++) {
    ally_all(&world, tick == 2);
    for (int i = 0; i < side_count * scout_count; i++) {
      keep_walking(&world, (fog_ScoutId){.side = i % side_count, .number = i});
    }

    double time = time_tick(&world);
    total += time;
    slowest = fmax(slowest, time);
  }

  fog_View truth = fog_World_view(&world, 1).ok;
  for (size_t i = 0; i < truth.visible.size; i++) check_region(&world, truth.visible.data[i]);
  fog_drop_View(&truth);
  fog_drop_World(&world);
  printf("A tick took %.2f ms on average, and %.2f ms at most.\n", total / ticks, slowest);
}

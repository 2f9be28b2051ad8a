// Measures what fallen scouts add to a tick and to memory, on a plain of 256 by 256 with 8 sides. It
// fails if a side keeps a region for one that it has found, or for its own.
//
// Usage: fallen COUNT
#include <stdio.h>
#include <stdlib.h>
#include "support.h"

enum { WIDTH = 256, AREA = WIDTH * WIDTH, REGION_BYTES = AREA / 8, SIDES = 8, TICKS = 20 };

// The scouts fall in a square that one lookout can watch. A wider view would drown their cost.
enum { FIELD = 32, RANGE = 24 };

typedef enum { UNKNOWN, WATCHED, FOUND, STAGE_COUNT } Stage;
typedef struct { double milliseconds, bytes; } Cost;

// The sides take turns, so any eight scouts in a row are one of each.
static fog_ScoutId scout(int index) { return (fog_ScoutId){.side = index % SIDES, .number = index}; }

// Gives each side a scout that watches the whole field.
static void add_lookouts(fog_World *world, int first) {
  for (int i = first; i < first + SIDES; i++) add_scout(world, scout(i), (fog_Cell){FIELD / 2, FIELD / 2}, RANGE);
}

static void remove_scouts(fog_World *world, int first, int count) {
  for (int i = first; i < first + count; i++) remove_scout(world, scout(i));
}

static int falls_known(const fog_World *world) {
  int count = 0;
  for (int side = 0; side < SIDES; side++) {
    fog_View view = fog_World_view(world, side).ok;
    count += view.fallen.size;
    fog_drop_View(&view);
  }
  return count;
}

// Lets the news arrive, and then returns the least processor time of a tick, and the memory in use.
static Cost measure(fog_World *world) {
  fog_World_tick(world);
  double time = QUICKEST_OF(TICKS, time_tick(world));
  return (Cost){time, test_heap.bytes_in_use};
}

static void play(int count, Cost costs[STAGE_COUNT]) {
  static fog_RawTile tiles[AREA];
  fog_World world = new_world(WIDTH, WIDTH, tiles, SIDES);
  for (int i = 0; i < count; i++) add_scout(&world, scout(i), (fog_Cell){rand() % FIELD, rand() % FIELD}, 0);
  add_lookouts(&world, count);
  fog_World_tick(&world);

  remove_scouts(&world, 0, count + SIDES);
  costs[UNKNOWN] = measure(&world);
  require(falls_known(&world) == count + SIDES, "each side knows only of its own fallen");

  add_lookouts(&world, count + SIDES);
  costs[WATCHED] = measure(&world);
  require(falls_known(&world) == SIDES * (count + SIDES), "every side has found them all");

  remove_scouts(&world, count + SIDES, SIDES);
  costs[FOUND] = measure(&world);
  fog_drop_World(&world);
}

int main(int argc, char **argv) {
  require(argc == 2 && atoi(argv[1]) > 0, "usage: fallen COUNT");
  int count = atoi(argv[1]);
  use_test_heap();

  static const char *const names[STAGE_COUNT] = {
    [UNKNOWN] = "Seen alive by all, and known to have fallen only by their own",
    [WATCHED] = "Found by all, and still watched",
    [FOUND] = "Found by all, and out of sight",
  };
  Cost without[STAGE_COUNT], with[STAGE_COUNT];
  play(0, without);
  play(count, with);
  for (Stage stage = 0; stage < STAGE_COUNT; stage++) {
    double time = with[stage].milliseconds - without[stage].milliseconds, bytes = with[stage].bytes - without[stage].bytes;
    printf("%s, they add %.1f ms to a tick, and %.0f MB.\n", names[stage], time, bytes / 1e6);

    // A side that doesn't know keeps two regions for each, and all else takes less than one more.
    int regions = stage == UNKNOWN ? 2 * (SIDES - 1) : 0;
    require(bytes / count < (regions + 1) * REGION_BYTES, "no region is kept for a fall that a side knows for itself");
  }
}
